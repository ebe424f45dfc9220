// A contest's families, from the freshest down, each with the entrants who are exposed to it.
import icons { Icon }
import ../../share/topics
import ../../src/families { FamilyProblem }
import ../../src/papers
import ../../src/planning { Plan, RankedFamily }
import ../../src/problems
import ./parts { TopicBadge, points_text }
import ./prose { Prose }
import ./student_names { Namesakes, students_text }

pub view Ranking(plan: Plan, namesakes: Namesakes) {
  var topic_id = ""
  live choices = topics.choices(plan.ranking.map(ranked => ranked.family.details.topic))
  live is_narrowed = @choices.any(choice => choice.id == @topic_id)
  live shown = plan.ranking.filter(ranked => {
    not @is_narrowed or topics.id_of(ranked.family.details.topic) == @topic_id
  })

  <div class="stack">
    <div class="row">
      <hgroup>
        <h2>"Freshest families first"</h2>
        <p>"An entrant is fresh to a family until they open any solution in it."</p>
      </hgroup>
      <select class="end" aria-label="Topic" value={edit @topic_id}>
        <option value="">"All topics"</option>
        for choice in @choices { <option value={choice.id}>{choice.label}</option> }
      </select>
    </div>
    if plan.ranking.is_empty() {
      <p class="empty">"There are no problems to choose from yet."</p>
    } else if plan.entrant_ids.is_empty() {
      <p class="empty">"Tick the entrants, and the families will be ranked here."</p>
    } else {
      <ol>
        for ranked in @shown key ranked.family.id {
          <FamilyRow ranked={ranked} plan={plan} namesakes={namesakes}/>
        }
      </ol>
    }
  </div>
}

view FamilyRow(ranked: RankedFamily, plan: Plan, namesakes: Namesakes) {
  live family = ranked.family
  var reading_id: Text? = none

  <li class="card ranked">
    <span class="place">"{ranked.place}"</span>
    <div class="stack">
      <div class="row">
        <h3><a href="/families/{@family.id}">{@family.details.name}</a></h3>
        <TopicBadge topic={@family.details.topic}/>
        <span class="end fresh">
          <strong>"{ranked.fresh}"</strong> " of {plan.entrant_ids.size} fresh"
        </span>
      </div>
      <div class="bar" aria-hidden="true">
        <div style.width="{100 * ranked.fresh / max(1, plan.entrant_ids.size)}%"></div>
      </div>
      if ranked.exposed.is_empty() {
        <p class="who success"><Icon name={icons.sparkles}/>"No entrant has opened a solution."</p>
      } else {
        <p class="who">
          <Icon name={icons.eye} class="warning"/>
          "Seen by {students_text(ranked.exposed, namesakes)}"
        </p>
      }
      if not ranked.sat.is_empty() {
        <p class="who">
          <Icon name={icons.file_text} class="warning"/>
          "Sat in a contest by {students_text(ranked.sat, namesakes)}"
        </p>
      }
      if not ranked.unlocked.is_empty() {
        <p class="who muted">
          <Icon name={icons.lock_open}/>
          "Unlocked, but not opened, by {students_text(ranked.unlocked, namesakes)}"
        </p>
      }
      <div class="row">
        for problem in @family.problems {
          is_reading = @reading_id == problem.id
          <span class="offer">
            <Choice problem={problem} plan={plan}/>
            <button
              class="ghost small"
              aria-label="Read {problem.title}"
              aria-expanded={is_reading}
              on.click={@reading_id = if is_reading { none } else { problem.id }}
            >
              "Read"
            </button>
          </span>
        }
      </div>
      if @family.problems.first_where(it => it.id == @reading_id) is some(problem) {
        <Statement problem={problem}/>
      }
    </div>
  </li>
}

// A statement can be long, so it's only fetched to be read.
view Statement(problem: FamilyProblem) {
  live full = Server.problems.one(problem.id)

  <div class="stack reading">
    <h4>{problem.title} " " <small class="muted">"({points_text(problem.points)})"</small></h4>
    if @full is some(full) { <Prose text={full.content.statement}/> }
  </div>
}

view Choice(problem: FamilyProblem, plan: Plan) {
  live is_chosen = plan.paper.has(problem.id)

  <button
    class="small choice"
    aria-label="Put {problem.title} on the paper"
    aria-pressed={@is_chosen}
    disabled={plan.summary.stage is not :planned}
    on.click={await Server.papers.set_chosen(plan.summary.id, problem.id, not @is_chosen)}
  >
    if @is_chosen { <Icon name={icons.check}/> } else { <Icon name={icons.plus}/> }
    {problem.title}
    if not problem.is_posted { <em>"hidden"</em> }
  </button>
}
