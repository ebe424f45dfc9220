// Mixes a student's tries with a teacher's edits, and checks what her screen says of each try.
import test_tabs { BrowserTab, css }
import server/scenarios { kill, start, wait }
import ./helpers { add_family, answers, edit_problem, look_at, moves, small_school }
import ./main { play }

with scenarios, test_tabs

// With so few, an edit often makes an earlier try right, or puts an old answer back.
type Word = red | green | blue
type Step = miss(Word) | set_answer(Word) | also_accept(Word?) | edit_the_rest | move | restart
type Steps = List<Step> where it.size <= 14

// Each list has all of her tries, the oldest first.
data History {
  answer: Text = "45",
  also_accepted: Text = "forty-five",
  before_change: List<Text> = [],
  since_change: List<Text> = [],
}

fn History.set_answers(edit self, take answer: Text, take also_accepted: Text) {
  if answer == @answer and also_accepted == @also_accepted { return }
  self = History { answer, also_accepted, before_change: @before_change + @since_change }
}

fn last_few(tries: [Text], count: Int) -> List<Text> { tries[max(0, tries.size - count)..] }

fn History.expect_shown(self, tab: BrowserTab) {
  count = @before_change.size + @since_change.size
  expect tab.screen().contains("{count} tries so far") == (count > 1)

  wrong = last_few(@since_change, 5)
  expect tab.texts(css("s")) == if count > 1 { wrong } else { [] }
  expect tab.texts(css(".earlier-tries .badge")) == last_few(@before_change, 5 - wrong.size)
  expect tab.texts(css("p")).filter(it => it.contains("isn't it"))
    == last_few(@since_change, 1).map(it => "“{it}” isn't it. A wrong answer costs no points.")
  expect tab.screen().contains("The answer has changed since your last try.")
    == (@since_change.is_empty() and not @before_change.is_empty())
}

fn expect_agreement(steps: [Step]) {
  play(() => {
    (tess, ann, party) = small_school()
    var history = History {}
    for i, step in steps {
      match step {
        :miss(word) => {
          is_right = word.name == history.answer or word.name == history.also_accepted
          typed = if is_right { "not {word.name}" } else { Text(word.name) }
          wait(1s * look_at(ann, party).seconds_to_wait)
          expect not answers(ann, party, typed)
          history.since_change.push(typed)
        }
        :set_answer(word) => {
          edit_problem(tess, party, it => it.answer = word.name)
          history.set_answers(word.name, history.also_accepted)
        }
        :also_accept(word) => {
          edit_problem(tess, party, it => it.also_accepted = word?.name else "")
          history.set_answers(history.answer, word?.name else "")
        }
        :edit_the_rest => for is_posted in [false, true] {
          edit_problem(tess, party, it => {
            it.title += "!"
            it.statement += "?"
            it.points += 1
            it.working += "."
            it.is_posted = is_posted
          })
        }
        :move => moves(tess, party, add_family(tess, "Family {i}"))
        :restart => {
          kill()
          start([])
        }
      }

      tab = ann.open_tab("/practice/{party}")
      history.expect_shown(tab)
      tab.close()
    }
  })
}

test "whatever is edited, only the tries since the answer last changed are called wrong" (
  steps: Steps,
) {
  set_time_limit(5m)
  expect_agreement([Step.miss(:red)] + steps)
}

test "that holds if an answer is put back, and as the oldest tries drop off the screen" {
  set_time_limit(2m)
  expect_agreement([
    :set_answer(:blue), :miss(:red), :edit_the_rest, :set_answer(:blue), :set_answer(:red),
    :set_answer(:blue), :move, :edit_the_rest, :restart, :miss(:green), :miss(:red),
    :also_accept(none), :miss(:blue), :miss(:green), :miss(:red), :miss(:red), :miss(:green),
    :miss(:blue), :also_accept(:green),
  ])
}
