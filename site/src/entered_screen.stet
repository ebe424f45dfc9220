// The contests that a student has been an entrant of.
import icons { Icon }
import ../../src/sitting { Entered }
import ./shell { Shell }
import ./time_left { TimeLeft, is_running }

view EnteredScreen() at "/my-contests" in Shell {
  live mine = await Server.sitting.mine()

  <title>"Contests"</title>
  <div class="stack reading-column">
    <h1>"Contests"</h1>
    if @mine.is_empty() { <p class="empty">"You haven't been in a contest yet."</p> }
    for contest in @mine.reversed().sorted_by(it => not is_running(it)) {
      <EnteredCard contest={contest}/>
    }
  </div>
}

// This takes the place of any practice screen.
pub view PracticeClosed(reason: Str) {
  live mine = Server.sitting.mine()

  <title>"Practice is closed"</title>
  <div class="stack reading-column">
    <h1>"Practice is closed"</h1>
    <p class="alert" role="status"><Icon name={icons.lock}/>{reason}</p>
    for contest in @mine else [] if is_running(contest) { <EnteredCard contest={contest}/> }
  </div>
}

view EnteredCard(contest: Entered) {
  <a class="card stack contest" href="/my-contests/{contest.id}">
    <h2>{contest.title}</h2>
    <p>
      if is_running(contest) {
        <span class="badge success">"Running"</span> " " <TimeLeft seconds={contest.seconds_left}/>
      } else if not contest.has_sat {
        "You didn't sit it."
      } else if contest.is_published {
        "The results are out."
      } else {
        "It has ended, and the results aren't out yet."
      }
    </p>
  </a>
}
