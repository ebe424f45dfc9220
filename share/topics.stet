// Each family keeps its topic as it was typed. Those that would count as the same family name are
// one topic, so compare topics by `id_of`.
import text_search
import unicode
import ./spelling

pub data Choice { key id: Text, label: Text }

// The space keeps it from being empty for a topic of invisible characters, since a menu would take
// that for no choice.
pub fn id_of(topic: Str) -> Text { "{spelling.key(topic)} " }

// Each topic once, in order, with one of its spellings less any extra spaces.
pub fn choices(spellings: [Text]) -> List<Choice> {
  var labels = Map<Text, Text>()
  for topic in Set.of(spellings.sorted()) {
    _ = labels.get_or_insert(id_of(topic), unicode.words(topic).join(" "))
  }

  labels.map((id, label) => Choice { id, label }).sorted_by(it => it.id)
}

// Whether a search finds the topic, in any of its spellings.
pub fn is_found(topic: Str, search: Str) -> Bool {
  text_search.contains(spelling.key(topic), spelling.key(search))
}

expect choices(["Odds,\u{a0} ends\u{a0}", "odds, ends"]).map(it => it.label) == ["Odds, ends"]
