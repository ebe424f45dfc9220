// One problem, as a student works on it.
import icons { Icon }
import widgets/dialog
import ../../src/practice { Exercise }
import ./answer_form { AnswerForm, GiveUpButton }
import ./parts { BackLink, WorkedSolution, points_text }
import ./prose { Prose }
import ./shell { Shell }

view ExerciseScreen(id: Text) at "/practice/{id}" in Shell {
  live exercise = await Server.practice.exercise(id)

  <title>{@exercise.title}</title>
  <div class="stack reading-column exercise">
    <BackLink href="/practice">"All problems"</BackLink>
    <hgroup>
      <h1>{@exercise.title}</h1>
      <p>"{@exercise.family} · {points_text(@exercise.question.points)}"</p>
    </hgroup>
    <div class="card stack statement">
      <Prose text={@exercise.question.statement}/>
      match @exercise.progress {
        :untried | :trying => <AnswerForm exercise={@exercise}/>
        :solved(points) => {
          <p class="alert success" role="status">
            <Icon name={icons.circle_check}/>"Solved! You earned {points_text(points)}."
          </p>
        }
        :gave_up => <p class="alert" role="status">
          <Icon name={icons.flag}/>"You gave up this problem's points."
        </p>
      }
    </div>
    if @exercise.solution is some(solution) {
      <WorkedSolution answer={solution.answer} working={solution.working}/>
    } else if @exercise.progress is :untried | :trying {
      <div class="envelope">
        <Icon name={icons.lock}/>
        <div>
          <h2>"The solution is locked"</h2>
          <p>"Enter the right answer to unlock it, or give up the points."</p>
        </div>
        <GiveUpButton question={@exercise.question}/>
      </div>
    } else {
      <UnlockedSolution exercise={@exercise}/>
    }
  </div>
}

view UnlockedSolution(exercise: Exercise) {
  // There's nothing to warn of once they're exposed to the family.
  fn is_sure() -> Bool {
    if exercise.has_seen_family { return true }
    await dialog.confirm(
      "Open the solution?",
      detail: "You'll count as having seen all of “{exercise.family}”, for good. Your points won't change.",
      accept: "Open it",
      decline: "Not now",
    )
  }

  <div class="envelope unlocked">
    <Icon name={icons.lock_open}/>
    <div>
      <h2>"The solution is unlocked"</h2>
      <p>
        if exercise.has_seen_family {
          "You already count as having seen this family."
        } else {
          "If you open it, teachers will know that you've seen this family when they plan a contest."
        }
      </p>
    </div>
    <button
      class="primary"
      on.click={if await is_sure() { await Server.practice.open_solution(exercise.question.id) }}
    >
      "Open the solution"
    </button>
  </div>
}
