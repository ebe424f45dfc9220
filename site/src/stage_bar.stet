// Says what stage a contest is at, and has the buttons that move it on.
import calls
import widgets/dialog
import ../../src/contests { Contents, Summary }
import ../../src/rows { Minutes, Stage }
import ../../src/stages
import ./form_dialog { FormDialog }
import ./layout { Field }
import ./time_left { TimeLeft }

pub view StageBadge(stage: Stage) {
  match stage {
    :planned => <span class="badge">"Planned"</span>
    :running(_) => <span class="badge success">"Running"</span>
    :ended => <span class="badge warning">"Ended"</span>
    :published => <span class="badge primary">"Published"</span>
    :held_on_paper => <span class="badge primary">"Held on paper"</span>
  }
}

// The children are any buttons that only one screen has.
pub view StageBar(contest: Summary, children: view()) {
  <div class="card row stage">
    <StageBadge stage={contest.stage}/>
    <p>
      match contest.stage {
        :planned => "Students see nothing of it until it starts."
        :running(_) => <Countdown id={contest.id}/>
        :ended => "Check the marks and publish them. Until then, no student sees a mark."
        :published => "The marks are fixed, and each student who sat it can see their own."
        :held_on_paper => "Its entrants count as having sat it. Students see nothing of it."
      }
    </p>
    <div class="row end">
      if contest.stage is :running(_) { <EndButton contest={contest}/> }
      children()
    </div>
  </div>
}

view Countdown(id: Str) {
  live seconds = Server.stages.seconds_left(id)

  if @seconds is some(seconds) { <TimeLeft seconds={seconds}/> }
}

view EndButton(contest: Summary) {
  <button
    on.click={
      is_sure = await dialog.confirm(
        "End “{contest.heading.title}” now?",
        detail: "Nobody will be able to open the paper or save another answer, and it can't be restarted.",
        accept: "End it",
        decline: "Keep it running",
        is_destructive: true,
      )
      if is_sure { await Server.stages.end(contest.id) }
    }
  >
    "End now"
  </button>
}

// The two ways to hold a planned contest.
pub view StartButtons(contest: Contents) {
  live decision = calls.deciding_on(contest)
  live entrants = contest.entrant_ids.size.with_noun("entrant", "entrants")
  live problems = contest.paper.size.with_noun("problem", "problems")
  var is_starting = false

  fn start(minutes: Minutes) { await Server.stages.start(@decision.seen, minutes) }

  <button
    class="ghost"
    on.click={
      is_sure = await dialog.confirm(
        "Record “{contest.heading.title}” as held on paper?",
        detail: "Its {@entrants} will count as having sat its {@problems}, for good. It can't be changed, started or deleted afterwards.",
        accept: "Record it",
      )
      if is_sure { await Server.stages.record_on_paper(@decision.seen) }
    }
  >
    "Record as held on paper"
  </button>
  <button on.click={@is_starting = true}>"Start"</button>
  if @is_starting {
    <FormDialog
      label="Start this contest"
      accept="Start it now"
      on.submit={await start(form)}
      on.close={@is_starting = false}
    >
      <h2>"Start “{contest.heading.title}”?"</h2>
      <p>
        "This fixes its paper of {@problems}, and closes practice to its {@entrants} until it ends. Nobody can be unticked afterwards."
      </p>
      <Field
        label="Minutes"
        name="minutes"
        inputmode="numeric"
        required
        autofocus
        autocomplete="off"
      />
    </FormDialog>
  }
}
