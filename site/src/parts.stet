// Small pieces that several screens draw.
import icons { Icon }
import ../../share/topics
import ../../src/families { FamilyProblem }
import ./prose { Prose }

pub fn points_text(points: Int) -> Text { points.with_noun("point", "points") }

// A topic has the same color wherever it's shown.
pub view TopicBadge(topic: Str) {
  <span class="badge hue-{topics.id_of(topic).bytes.sum(byte => Int(byte)) % 6 + 1}">{topic}</span>
}

pub view ProblemLinks(problems: [FamilyProblem]) {
  if problems.is_empty() { <p class="muted">"It has no problems yet."</p> }
  <ul class="problem-links">
    for problem in problems {
      <li>
        <a href="/problems/{problem.id}">{problem.title}</a>
        if not problem.is_posted { <span class="badge">"Hidden"</span> }
        <small class="muted">{points_text(problem.points)}</small>
      </li>
    }
  </ul>
}

pub view BackLink(children: view(), ...a) {
  <nav><a class="back" ...><Icon name={icons.arrow_left}/>children()</a></nav>
}

pub view WorkedSolution(answer: Str, working: Str) {
  <div class="card stack solution">
    <h2>"Solution"</h2>
    <Prose text={working}/>
    <p class="answer">"Answer: " <strong>{answer}</strong></p>
  </div>
}

pub view MarkedAnswer(answer: Str, is_right: Bool) {
  if answer.is_empty() {
    <span class="muted">"Unanswered"</span>
  } else {
    <span class="marked">
      "{answer} "
      if is_right {
        <span class="badge success">"Right"</span>
      } else {
        <span class="badge danger">"Wrong"</span>
      }
    </span>
  }
}
