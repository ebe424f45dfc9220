// A contest's paper, to put in order and print, with or without its solutions.
import icons { Icon }
import extra/sortable { Sortable }
import ../../src/papers { Chosen, Paper }
import ./contest_dates { date_text }
import ./parts { BackLink, WorkedSolution, points_text }
import ./prose { Prose }
import ./shell { Shell }

view PaperScreen(id: Text) at "/contests/{id}/paper" in Shell {
  live paper = await Server.papers.one(id)
  var has_solutions = false

  <title>{@paper.summary.heading.title}</title>
  <BackLink href="/contests/{id}">"Back to planning"</BackLink>
  if @paper.chosen.is_empty() {
    <p class="empty">"The paper is empty. Add problems to it from the ranking."</p>
  } else {
    <div class="with-aside desk">
      <Sheet paper={@paper} has_solutions={@has_solutions}/>
      <div class="card stack tools">
        <h2>"Order"</h2>
        if @paper.summary.stage is :planned {
          <Order paper={@paper}/>
        } else {
          <p class="muted">
            "The paper is fixed, so later edits don't change its statements or points."
          </p>
          for chosen in @paper.chosen key chosen.problem.id {
            <Ordered paper={@paper} chosen={chosen}/>
          }
        }
        <label>
          <input type="checkbox" role="switch" checked={edit @has_solutions}/>
          "Include the solutions"
        </label>
        <button class="primary" on.click={Window.print()}>
          <Icon name={icons.printer}/>"Print"
        </button>
      </div>
    </div>
  }
}

view Sheet(paper: Paper, has_solutions: Bool) {
  live heading = paper.summary.heading

  <article class="card stack paper">
    <hgroup>
      <h1>{@heading.title}</h1>
      <p>
        if @heading.date is not none { "{date_text(@heading)} · " }
        "{points_text(paper.chosen.sum(it => it.problem.content.points))} in all"
      </p>
    </hgroup>
    for i, chosen in paper.chosen key chosen.problem.id {
      content = chosen.problem.content
      <div class="stack question">
        <h2>"Problem {i + 1} " <small class="muted">"({points_text(content.points)})"</small></h2>
        <Prose text={content.statement}/>
        if has_solutions {
          <WorkedSolution answer={content.answer} working={content.working}/>
        }
      </div>
    }
  </article>
}

view Order(paper: Paper) {
  live id = paper.summary.id

  // A drag shows at once, and goes back if it can't be saved.
  live ordered = {
    var rows = copy paper.chosen
    for call in Server.papers.reorder.pending {
      from = rows.find_where(it => it.problem.id == call.args.problem_id) else continue
      moved = rows.remove(from)
      rows.insert(rows.find_where(it => it.problem.id == call.args.before_id) else rows.size, moved)
    }

    rows
  }

  <Sortable
    items={@ordered}
    id={it => it.problem.id}
    name={it => it.problem.content.title}
    label="Problems on the paper"
    on.move={Server.papers.reorder(@id, value.id, value.before)}
  >
    view row(chosen) {
      <Ordered paper={paper} chosen={chosen}/>
      <button
        class="ghost icon small"
        aria-label="Take off {chosen.problem.content.title}"
        on.click={await Server.papers.set_chosen(@id, chosen.problem.id, false)}
      >
        <Icon name={icons.x}/>
      </button>
    }
  </Sortable>
}

view Ordered(paper: Paper, chosen: Chosen) {
  <div class="ordered">
    <a href="/problems/{chosen.problem.id}">{chosen.problem.content.title}</a>
    for caution in cautions(paper, chosen) { <small class="warning">{caution}</small> }
  </div>
}

fn cautions(paper: Paper, chosen: Chosen) -> List<Text> {
  var found = List<Text>()
  if chosen.exposed_count > 0 {
    found.push("Family seen by {chosen.exposed_count.with_noun("entrant", "entrants")}")
  }

  if chosen.sat_count > 0 {
    found.push("Family sat by {chosen.sat_count.with_noun("entrant", "entrants")}")
  }

  if chosen.problem.content.is_posted { found.push("Posted for practice") }
  if paper.chosen.count(other => other.problem.family_id == chosen.problem.family_id) > 1 {
    found.push("Same family as another here")
  }

  found
}
