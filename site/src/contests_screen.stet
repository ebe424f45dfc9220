// The teachers' list of contests.
import icons { Icon }
import ../../src/contests { Summary }
import ./contest_dates { date_text, is_past }
import ./contest_forms { NewContestDialog }
import ./shell { Shell }
import ./stage_bar { StageBadge }

view ContestsScreen() at "/contests" in Shell {
  live listed = await Server.contests.list()
  live by_date =
    @listed.sorted_by(it => (it.heading.date is none, it.heading.date.map(day => "{day}") else ""))
  var opened_at = Clock.now()
  live upcoming = @by_date.filter(contest => not is_over(contest, @opened_at))
  live past = @by_date.filter(contest => is_over(contest, @opened_at)).reversed()
  var is_adding = false

  <title>"Contests"</title>
  <header>
    <hgroup>
      <h1>"Contests"</h1>
      <p>
        "Find the problems that your entrants haven't seen. Students see nothing of a contest until you start it."
      </p>
    </hgroup>
    <button class="primary" on.click={@is_adding = true}>
      <Icon name={icons.plus}/>"Plan a contest"
    </button>
  </header>
  if @upcoming.is_empty() {
    <p class="empty">"No contest is being planned."</p>
  } else {
    <ContestCards listed={@upcoming}/>
  }
  if not @past.is_empty() {
    <h2>"Past contests"</h2>
    <ContestCards listed={@past}/>
  }
  if @is_adding { <NewContestDialog on.close={@is_adding = false}/> }
}

// One that's running, or is still to be published, stays at the top whatever its date.
fn is_over(contest: Summary, now: Moment) -> Bool {
  match contest.stage {
    :planned => is_past(contest.heading, now)
    :running(_) | :ended => false
    :published | :held_on_paper => true
  }
}

view ContestCards(listed: [Summary]) {
  <div class="cards">
    for contest in listed {
      <a class="card stack contest" href="/contests/{contest.id}">
        <hgroup><h2>{contest.heading.title}</h2><p>{date_text(contest.heading)}</p></hgroup>
        <p class="row">
          <StageBadge stage={contest.stage}/>
          "{contest.entrant_count.with_noun("entrant", "entrants")} · {contest.problem_count.with_noun("problem", "problems")}"
        </p>
      </a>
    }
  </div>
}
