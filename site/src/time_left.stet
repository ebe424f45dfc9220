// A contest's countdown.

// The server sends how long is left, and not a time, since this device's clock may be wrong.
pub view TimeLeft(seconds: Int) {
  var left = seconds

  task count_down {
    restart on seconds

    ends_at = Clock.now() + 1s * seconds
    @left = seconds
    while @left > 0 {
      await sleep(1s)
      @left = max(0, (ends_at - Clock.now()).ms().ceil_div(1000))
    }
  }

  <span class="time-left" class.danger={@left <= 60} role="timer">"{clock_text(@left)} left"</span>
}

fn clock_text(seconds: Int) -> Text {
  (hours, minutes, rest) = (seconds / 3600, seconds / 60 % 60, (seconds % 60).zero_pad(2))
  if hours > 0 { "{hours}:{minutes.zero_pad(2)}:{rest}" } else { "{minutes}:{rest}" }
}

expect [0, 59, 3599, 3600, 18_000].map(clock_text)
  == ["0:00", "0:59", "59:59", "1:00:00", "5:00:00"]
