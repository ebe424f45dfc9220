// Each family keeps its topic as it was typed. Those that would count as the same family name are
// one topic, so compare topics by `id_of`.
import text_search
import unicode
import ./spelling

pub data Choice { key id: Text, label: Text }

// The space keeps it from being empty for a topic of invisible characters, since a menu would take
// that for no choice.
pub fn id_of(topic: Str) -> Text { "{spelling.key(topic)} " }

// Each topic once, in order, with one of its spellings less any extra spaces.
pub fn choices(spellings: [Text]) -> List<Choice> {
  var labels = Map<Text, Text>()
  for topic in Set.of(spellings.sorted()) {
    _ = labels.get_or_insert(id_of(topic), unicode.words(topic).join(" "))
  }

  labels.map((id, label) => Choice { id, label }).sorted_by(it => it.id)
}

// What someone has typed in a search box, to try on one family or on each of its problems.
pub type Search { typed: Str, topic: Str, finds_topic: Bool }

pub fn Search.new(typed: Str, topic: Str) -> Search {
  finds_topic = typed.is_empty() or text_search.contains(spelling.key(topic), spelling.key(typed))
  Search { typed, topic, finds_topic }
}

// The topic is tried in two ways. By itself it's found in any of its spellings, such as with
// another kind of dash. It's also tried as it's written, after the names, so that a search can run
// from a name into it, as "handshakes counting" does.
pub fn Search.finds(self, names: Str) -> Bool {
  @finds_topic or text_search.contains("{names} {@topic}", @typed)
}

expect choices(["Odds,\u{a0} ends\u{a0}", "odds, ends"]).map(it => it.label) == ["Odds, ends"]
