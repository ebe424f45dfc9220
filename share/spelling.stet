// Compares what people type or paste by how it reads.
import unicode

// Two texts have the same key if they differ only in capitals, invisible characters, the kind of
// dash, or the width of their spaces.
pub fn key(text: Str) -> Text {
  visible = text.chars.list().filter(c => not unicode.is_default_ignorable(c))
  plain = Text.from_chars(visible.map(c => if is_like_a_hyphen(c) { '-' } else { c }))
  unicode.words(unicode.name_key(plain)).join(" ")
}

// The range runs from the typographer's hyphen to the en dash.
fn is_like_a_hyphen(c: Char) -> Bool { c is '\u{2010}'..='\u{2013}' | '−' }
