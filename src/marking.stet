// Decides whether what a student typed is the answer that the teacher gave.
import big { Nat }
import unicode
import ../share/spelling
import ./rows { Solution }

pub fn accepts(solution: Solution, typed: Str) -> Bool { Scheme(solution).accepts(typed) }

// The marker doesn't read TeX, so it would call the plain form of such an answer wrong.
pub fn is_tex(answer: Str) -> Bool {
  bare = unicode.trim(answer)
  answer.has('\\') or (bare.starts_with("$") and bare.ends_with("$"))
}

// A problem's accepted answers, read just once so that a whole contest can be marked against them.
pub type Scheme { forms: List<Form> }

pub fn Scheme.new(solution: Solution) -> Scheme {
  Scheme { forms: [Form(solution.answer)] + solution.also_accepted.lines().map(line => Form(line)) }
}

pub fn Scheme.accepts(self, typed: Str) -> Bool {
  given = Form(typed)
  @forms.any(form => given.is_same_as(form))
}

// Capitals and spacing don't matter, and numbers are compared by their exact value.
data Form { text: Text, number: Fraction? }

fn Form.new(answer: Str) -> Form {
  key = spelling.key(answer)
  Form { text: without_spaces(key), number: read_number(key) }
}

fn Form.is_same_as(self, other: Form) -> Bool {
  if @text.is_empty() { return false }
  @text == other.text or (@number is some(x) and other.number is some(y) and x.equals(y))
}

// A space between two digits is kept, since "1 1/2" isn't "11/2".
fn without_spaces(answer: Str) -> Text {
  var joined = ""
  for word in answer.words() {
    if joined.bytes.last()?.is_digit() == true and word.bytes.first()?.is_digit() == true {
      joined.add(" ")
    }

    joined.add(word)
  }

  joined
}

// An answer such as 21! doesn't fit in an Int.
data Fraction { top: Nat, bottom: Nat, is_negative: Bool = false }

fn Fraction.equals(self, other: Fraction) -> Bool {
  @top.mul(other.bottom) == other.top.mul(@bottom)
    and (@is_negative == other.is_negative or @top.is_zero())
}

// Reads a number such as "-3/4", "0.75" or "5,040". It may have a space after its sign or beside a
// slash, but nowhere else, since "10, 100" is a list.
fn read_number(text: Str) -> Fraction? {
  if text.strip_prefix("-") is some(unsigned) {
    size = try read_unsigned(unsigned)
    return Fraction { ..size, is_negative: true }
  }

  read_unsigned(text.strip_prefix("+") else text)
}

fn read_unsigned(text: Str) -> Fraction? {
  (above, some(below)) = text.cut('/') else return read_decimal(text.trim())
  top = try read_digits(try without_thousands_commas(above.trim()))
  bottom = try read_digits(try without_thousands_commas(below.trim()))
  if bottom.is_zero() { none } else { Fraction { top, bottom } }
}

fn read_decimal(text: Str) -> Fraction? {
  (whole, after_point) = text.cut('.')
  places = after_point else ""
  Fraction {
    top: try read_digits("{try without_thousands_commas(whole)}{places}"),
    bottom: try read_digits("1{"0".repeat(places.size)}"),
  }
}

// Other commas, as in "2,3" or "0,125", may mean a list or a decimal point, so they give none.
fn without_thousands_commas(whole: Str) -> Text? {
  (first, some(rest)) = whole.cut(',') else return Text(whole)
  is_grouped = 1 <= first.size <= 3
    and not first.starts_with("0")
    and rest.split(',').list().all(group => group.size == 3)
  if is_grouped { whole.replace(",", "") } else { none }
}

fn read_digits(text: Str) -> Nat? {
  if text.bytes.all(byte => byte.is_digit()) { Nat.parse_decimal(text) } else { none }
}
