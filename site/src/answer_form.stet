// The two ways for a student to finish a problem.
import calls
import widgets/dialog
import ../../src/practice { Exercise, Question }
import ./parts { points_text }

pub view AnswerForm(exercise: Exercise) {
  live decision = calls.deciding_on(exercise.question)
  var seconds_left = exercise.seconds_to_wait

  // The server sends how long is left, and not a time, since this device's clock may be wrong.
  task count_down {
    restart on exercise

    ends_at = Clock.now() + 1s * exercise.seconds_to_wait
    @seconds_left = exercise.seconds_to_wait
    while @seconds_left > 0 {
      await sleep(1s)
      @seconds_left = max(0, (ends_at - Clock.now()).ms().ceil_div(1000))
    }
  }

  <form
    class="row answer-form"
    on.submit={
      _ = await Server.practice.answer(@decision.seen, form)
      form.reset()
    }
  >
    <div>
      <input
        name="typed"
        aria-label="Your answer"
        placeholder="Your answer"
        required
        autocomplete="off"
      />
    </div>
    <button class="primary" disabled={@seconds_left > 0}>"Check"</button>
    if @seconds_left > 0 {
      <span class="muted" role="timer">
        "Try again in {@seconds_left / 60}:{(@seconds_left % 60).zero_pad(2)}"
      </span>
    }
  </form>
  <div role="status">
    if exercise.latest_misses.last() is some(latest) {
      <p class="alert warning">"“{latest}” isn't it. A wrong answer costs no points."</p>
    } else {
      <small class="muted">
        "A wrong answer costs no points, but after three you'll have to pause between tries."
      </small>
    }
  </div>
  if exercise.miss_count > 1 {
    <p class="row muted misses">
      <span>"{exercise.miss_count} tries so far:"</span>
      if exercise.miss_count > exercise.latest_misses.size { <span>"…"</span> }
      for i, miss in exercise.latest_misses key i { <s>{miss}</s> }
    </p>
  }
}

pub view GiveUpButton(question: Question) {
  live decision = calls.deciding_on(question)

  <button
    on.click={
      is_sure = await dialog.confirm(
        "Give up {points_text(question.points)}?",
        detail: "You'll be able to open the solution, but you can never earn this problem's points.",
        accept: "Give up for good",
        decline: "Keep trying",
        is_destructive: true,
      )
      if is_sure { await Server.practice.give_up(@decision.seen) }
    }
  >
    "Give up"
  </button>
}
