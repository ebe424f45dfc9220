// The two ways for a student to finish a problem.
import calls
import widgets/dialog
import ../../src/practice { Exercise, Question }
import ./parts { points_text }
import ./time_left { clock_text, countdown }

pub view AnswerForm(exercise: Exercise) {
  live decision = calls.deciding_on(exercise.question)
  live pause = countdown(exercise.seconds_to_wait, round: exercise.miss_count)

  <form
    class="row answer-form"
    on.submit={
      _ = await Server.practice.answer(@decision.seen, form)
      form.reset()
    }
  >
    <div>
      <input
        name="typed"
        aria-label="Your answer"
        placeholder="Your answer"
        required
        autocomplete="off"
      />
    </div>
    <button class="primary" disabled={@pause.left > 0}>"Check"</button>
    if @pause.left > 0 {
      <span class="muted" role="timer">"Try again in {clock_text(@pause.left)}"</span>
    }
  </form>
  <div role="status">
    if exercise.has_answer_changed {
      <p class="alert primary">
        "The answer has changed since your last try. An earlier try may be worth entering again."
      </p>
    } else if exercise.latest_misses.last() is some(latest) {
      <p class="alert warning">"“{latest}” isn't it. A wrong answer costs no points."</p>
    } else {
      <small class="muted">
        "A wrong answer costs no points, but after three you'll have to pause between tries."
      </small>
    }
  </div>
  <Tries
    count={exercise.miss_count}
    misses={exercise.latest_misses}
    before_change={exercise.tries_before_change}
  />
}

view Tries(count: Int, misses: [Text], before_change: [Text]) {
  live has_more = count > before_change.size + misses.size

  if count > 1 {
    <p class="row muted misses">
      <span>"{count} tries so far{if misses.is_empty() { "." } else { ":" }}"</span>
      if @has_more and before_change.is_empty() { <span>"…"</span> }
      for i, miss in misses key i { <s>{miss}</s> }
    </p>
  }
  if not before_change.is_empty() {
    <p class="row muted earlier-tries">
      <span>"From before the answer changed:"</span>
      if @has_more { <span>"…"</span> }
      for i, typed in before_change key i { <span class="badge">{typed}</span> }
    </p>
  }
}

pub view GiveUpButton(question: Question) {
  live decision = calls.deciding_on(question)

  <button
    on.click={
      is_sure = await dialog.confirm(
        "Give up {points_text(question.points)}?",
        detail: "You'll be able to open the solution, but you can never earn this problem's points.",
        accept: "Give up for good",
        decline: "Keep trying",
        is_destructive: true,
      )
      if is_sure { await Server.practice.give_up(@decision.seen) }
    }
  >
    "Give up"
  </button>
}
