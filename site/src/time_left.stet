// Counting down to the end of a contest, or of a pause between tries. The server sends how long is
// left, and not a time, since this device's clock may be wrong.
import ../../src/sitting { Entered }

pub fn is_running(contest: Entered) -> Bool { contest.seconds_left > 0 }

// It starts again when `seconds` changes. To start it again from the same number, change `round`.
pub helper countdown(seconds: Int, round: Int = 0) {
  pub var left = seconds

  task count_down {
    restart on seconds, round

    ends_at = Clock.now() + 1s * seconds
    @left = seconds
    while @left > 0 {
      await sleep(1s)
      @left = max(0, (ends_at - Clock.now()).ms().ceil_div(1000))
    }
  }
}

pub view TimeLeft(seconds: Int) {
  live clock = countdown(seconds)

  <span class="time-left" class.danger={@clock.left <= 60} role="timer">
    "{clock_text(@clock.left)} left"
  </span>
}

pub fn clock_text(seconds: Int) -> Text {
  (hours, minutes, rest) = (seconds / 3600, seconds / 60 % 60, (seconds % 60).zero_pad(2))
  if hours > 0 { "{hours}:{minutes.zero_pad(2)}:{rest}" } else { "{minutes}:{rest}" }
}

expect [0, 59, 3599, 3600, 18_000].map(clock_text)
  == ["0:00", "0:59", "59:59", "1:00:00", "5:00:00"]
