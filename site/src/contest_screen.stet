// Planning one contest: the entrants on one side, and the ranking that they lead to on the other.
import icons { Icon }
import router
import ../../src/contests { Contents }
import ../../src/planning
import ../../src/students
import ./contest_dates { date_text, is_past }
import ./contest_forms { EditContestDialog }
import ./delete_button { DeleteButton }
import ./entrant_picker { EntrantPicker }
import ./parts { BackLink }
import ./ranking_list { Ranking }
import ./shell { Shell }
import ./stage_bar { StageBar, StartButtons }

view ContestScreen(id: Text) at "/contests/{id}" in Shell {
  live plan = await Server.planning.plan(id)
  live namesakes = await Server.students.namesakes()
  live heading = @plan.summary.heading
  live contents = Contents {
    id,
    heading: @heading,
    stage: @plan.summary.stage,
    entrant_ids: @plan.entrant_ids,
    paper: @plan.paper,
  }

  var opened_at = Clock.now()
  var is_editing = false

  <title>{@heading.title}</title>
  <BackLink href="/contests">"All contests"</BackLink>
  <header>
    <hgroup><h1>{@heading.title}</h1><p>{date_text(@heading)}</p></hgroup>
    <div class="row">
      <button class="ghost" on.click={@is_editing = true}>"Edit"</button>
      <DeleteButton
        record={@contents}
        title={@heading.title}
        on.delete={
          await Server.contests.delete(value)
          router.replace("/contests")
        }
      />
      <a class="button primary" href="/contests/{id}/paper">
        <Icon name={icons.file_text}/>"Paper ({@plan.paper.size})"
      </a>
    </div>
  </header>
  <StageBar contest={@plan.summary}>
    match @contents.stage {
      :planned => <StartButtons contest={@contents}/>
      :running(_) | :ended | :published => <a class="button" href="/contests/{id}/results">
        "Results"
      </a>
      :held_on_paper => {}
    }
  </StageBar>
  if is_past(@heading, @opened_at) {
    <p class="alert">
      "This contest's date has passed. The ranking includes solutions that were opened since."
    </p>
  }
  <div class="planner">
    <EntrantPicker plan={@plan} namesakes={@namesakes}/>
    <Ranking plan={@plan} namesakes={@namesakes}/>
  </div>
  if @is_editing {
    <EditContestDialog contest={@plan.summary} on.close={@is_editing = false}/>
  }
}
