const then = Moment.epoch()

fn after_misses(count: Int) -> Misses? {
  var misses: Misses? = none
  for guess in 1..=count { misses = add_miss(misses, "{guess}", 0, then) }
  misses
}

test "pauses start at the third miss, and grow to ten minutes" {
  waits = [0, 2, 3, 4, 12, 50].map(count => seconds_to_wait(after_misses(count), then))
  expect waits == [0, 0, 60, 120, 600, 600]
}

expect seconds_to_wait(after_misses(3), then + 59.5s) == 1
expect seconds_to_wait(after_misses(3), then + 60s) == 0
expect after_misses(7) is some(misses) and misses.latest == ["3", "4", "5", "6", "7"]
