// The codes of the refusals that the page has a screen for.

pub const practice_closed = "practice_closed"
