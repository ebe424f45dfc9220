// One contest, as its entrant sees it from the start until after it's published.
import calls
import editing { Draft }
import icons { Icon }
import ../../src/rows { AnswerOrBlank }
import ../../src/sitting { Asked, Entered, OwnResult }
import ./parts { MarkedAnswer, points_text }
import ./prose { Prose }
import ./shell { Shell }
import ./time_left { TimeLeft, is_running }

view DeskScreen(id: Text) at "/my-contests/{id}" in Shell {
  live desk = await Server.sitting.desk(id)
  live contest = @desk.contest

  <title>{@contest.title}</title>
  <div class="stack reading-column exercise">
    <h1>{@contest.title}</h1>
    if is_running(@contest) {
      <p class="clock"><Icon name={icons.timer}/><TimeLeft seconds={@contest.seconds_left}/></p>
    }
    if @desk.paper is some(paper) {
      if @desk.own_result is some(result) {
        <Totals result={result} paper={paper}/>
      } else if not is_running(@contest) {
        <p class="alert" role="status">
          "This contest has ended. Your marks will be here once a teacher has published them."
        </p>
      }
      for i, asked in paper key i {
        <article class="card stack question">
          <h2>"Problem {i + 1} " <small class="muted">"({points_text(asked.points)})"</small></h2>
          <Prose text={asked.statement}/>
          if is_running(@contest) {
            <AnswerSlip id={id} position={i} saved={asked.answer}/>
          } else if @desk.own_result is some(result) {
            <p class="given"><MarkedAnswer answer={asked.answer} is_right={result.marks[i]}/></p>
          } else {
            <p class="given">{saved_text(asked.answer)}</p>
          }
        </article>
      }
    } else {
      <NoPaper contest={@contest}/>
    }
  </div>
}

view NoPaper(contest: Entered) {
  if is_running(contest) {
    <div class="envelope unlocked">
      <Icon name={icons.file_text}/>
      <div>
        <h2>"The paper is ready"</h2>
        <p>"Once you open it, you count as having sat this contest. The time runs either way."</p>
      </div>
      <button class="primary" on.click={await Server.sitting.open_paper(contest.id)}>
        "Open the paper"
      </button>
    </div>
  } else if contest.has_sat {
    <p class="alert" role="status">
      "This paper and its results are closed while another of your contests is running."
    </p>
  } else {
    <p class="alert" role="status">"This contest has ended, and you didn't sit it."</p>
  }
}

view Totals(result: OwnResult, paper: [Asked]) {
  <dl class="stats">
    <div><dt>"Your points"</dt><dd>"{result.score} of {paper.sum(it => it.points)}"</dd></div>
    <div><dt>"Your place"</dt><dd>"{result.place} of {result.sat_count}"</dd></div>
  </dl>
  if result.practice_points > 0 {
    <p class="alert success">
      <Icon name={icons.circle_check}/>
      "This contest added {result.practice_points.with_noun("practice point", "practice points")}."
    </p>
  }
}

fn saved_text(answer: Str) -> Text {
  if answer.is_empty() { "No answer saved" } else { "Saved: {answer}" }
}

view AnswerSlip(id: Str, position: Int, saved: AnswerOrBlank) {
  var draft = Draft.of(saved)
  live number = position + 1

  <form
    class="slip"
    edits={edit @draft}
    key={position}
    on.submit={await Server.sitting.save_answer(id, position, form)}
  >
    // A phone would otherwise "correct" an answer, or give it a capital.
    <div>
      <input
        value={edit @draft}
        aria-label="Your answer to problem {@number}"
        placeholder="Your answer"
        autocomplete="off"
        autocapitalize="off"
        autocorrect="off"
        spellcheck="false"
      />
    </div>
    <button class="primary" aria-label="Save answer {@number}">"Save"</button>
    <div class="row">
      <p class="given" role="status">
        {saved_text(saved)}
        if @draft.text() != saved { " " <span class="badge warning">"Not saved yet"</span> }
      </p>
      if not saved.is_empty() {
        <button class="small" aria-label="Clear answer {@number}" on.click={@draft.set("")}>
          "Clear"
        </button>
      }
    </div>
  </form>
}
