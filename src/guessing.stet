// Short answers are easy to guess at, so a student who keeps missing has to pause between tries.
import ./rows { Misses }

const misses_without_a_pause = 2
const longest_pause_minutes = 10
const misses_kept = 5

// Sets apart the tries that were marked against an older answer. None is marked again, since that
// would be a guess for free.
pub fn as_of(take misses: Misses, answer_version: Size) -> Misses {
  if misses.answer_version == answer_version { return misses }
  Misses {
    ..misses,
    answer_version,
    before_change: misses.before_change + misses.latest,
    latest: [],
  }
}

pub fn add_miss(earlier: Misses?, typed: Str, answer_version: Size, now: Moment) -> Misses {
  var misses = as_of(earlier else Misses { count: 0, latest: [], last_at: now }, answer_version)
  misses.count += 1
  misses.last_at = now
  misses.latest.push(typed)
  if misses.before_change.size + misses.latest.size > misses_kept {
    edit oldest = if misses.before_change.is_empty() { misses.latest } else { misses.before_change }
    _ = oldest.remove(0)
  }

  misses
}

// Each pause is a minute longer than the last. The seconds are rounded up.
pub fn seconds_to_wait(earlier: Misses?, now: Moment) -> Int {
  claim 0 <= result <= 600
  claim if (earlier?.count else 0) < 3 { result == 0 }

  // The third miss brings a pause of a minute, and each later one a minute more, up to ten.
  claim if earlier is some(latest) and latest.count >= 3 {
    (result == 0) == ((now - latest.last_at).ms() >= min(latest.count - 2, 10) * 60_000)
  }

  misses = earlier else return 0
  pause = (misses.count - misses_without_a_pause).clamp(0, longest_pause_minutes) * 60
  pause - ((now - misses.last_at).ms() / 1000).clamp(0, pause)
}
