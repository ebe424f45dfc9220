// A contest's date, which it may not have yet.
import locale
import ../../src/contests { Heading }

// This goes by the date where the teacher is.
pub fn is_past(heading: Heading, now: Moment) -> Bool {
  heading.date is some(day) and locale.local_date(now) is some(today) and day < today
}

pub fn date_text(heading: Heading) -> Text {
  if heading.date is some(day) { locale.date(day, style: :long) } else { "No date yet" }
}
