import unicode

fn is_same_answer(typed: Str, expected: Str) -> Bool { Form(typed).is_same_as(Form(expected)) }

test "other ways of writing the answer are accepted" {
  (typed, expected) = each(
    (" 42 ", "42"),
    ("042", "42"),
    ("+42", "42"),
    ("42.0", "42"),
    ("-0", "0"),
    (".5", "1/2"),
    ("2 / 4", "0.50"),
    ("−3/4", "-0.75"),
    ("5,040", "5040"),
    ("1/5,040", "1/5040"),
    ("2,432,902,008,176,640,000", "2432902008176640000"),
    ("0.500000000000000000", "1/2"),
    ("45", "45\u{200b}"),
    ("-3", "\u{2013}3"),
    ("TUESDAY", "Tuesday"),
    ("STRASSE", "Straße"),
    ("É", "e\u{301}"),
    ("x + 1", "x+1"),
    ("(2, 3)", "(2,3)"),
    ("123456789012345678901234567890", "123456789012345678901234567890"),
  )
  expect is_same_answer(typed, expected) and is_same_answer(expected, typed)
}

test "answers that only look alike are refused" {
  (typed, expected) = each(
    ("-42", "42"),
    ("--42", "42"),
    ("4 2", "42"),
    ("1 1/2", "11/2"),
    ("2²", "22"),
    ("0.333333333", "1/3"),
    ("0/0", "7"),
    ("1/0", "2/0"),
    ("2,3", "23"),
    ("10, 100", "10100"),
    ("1/2,3", "1/23"),
    ("1/", "1"),
    ("/2", "0"),
    ("0,125", "125"),
    (".", "0"),
    ("-", "0"),
    (" ", ""),
    ("123456789012345678901234567890", "123456789012345678901234567891"),
  )
  expect not is_same_answer(typed, expected) and not is_same_answer(expected, typed)
}

test "a fraction equals itself scaled up, and not its neighbor" (top: i16, below: u8, extra: u8) {
  (bottom, scale) = (Int(below) + 1, Int(extra) + 1)
  expect is_same_answer("{Int(top) * scale}/{bottom * scale}", "{top}/{bottom}")
  expect not is_same_answer("{Int(top) * scale + 1}/{bottom * scale}", "{top}/{bottom}")
}

type Style = decimal | padded | with_commas | fraction | fraction_with_commas

// Writes a number of thousandths as a student might.
fn written(thousandths: Int, style: Style) -> Text {
  (sign, size) = (if thousandths < 0 { "-" } else { "" }, thousandths.abs())
  (whole, places) = (size / 1000, (size % 1000).zero_pad(3))
  match style {
    :decimal => "{sign}{whole}.{places}"
    :padded => " {sign} 00{whole}.{places}{"0".repeat(20)} "
    :with_commas => "{sign}{whole.with_commas()}.{places}"
    :fraction => "{sign}{size * 3} / 3000"
    :fraction_with_commas => "{sign}{size.with_commas()}/1,000"
  }
}

test "however two numbers are written, they match just if they're equal" (
  value: i32,
  other: i32,
  typed_as: Style,
  saved_as: Style,
) {
  right = Int(value)
  for guess in [right, right + 1, -right, right * 10, right * 1000, Int(other)] {
    expect is_same_answer(written(guess, typed_as), written(right, saved_as)) == (guess == right)
  }
}

// These are short enough to pass for a long number's groups of digits.
type Item = Int where 0 <= it <= 999

test "a list matches itself however it's spaced, and never a single number" (
  first: Item,
  second: Item,
  third: Item?,
  style: Style,
) {
  items = [some(first), some(second), third].filter_map(item => item.map(it => "{it}"))
  run_together = items.join("").to_int() else never
  for separator in [", ", " ,", " , ", ",\u{a0}", " "] {
    list = items.join(separator)
    expect is_same_answer(list, items.join(",")) == separator.has(',')
    for number in [Int(first), Int(second), run_together] {
      expect not is_same_answer(written(number * 1000, style), list)
    }
  }
}

test is_tex {
  `$\frac{1}{2}$` => true
  `\frac{1}{2}`   => true
  `2\pi`          => true
  "$45$"          => true
  "$$45$$"        => true
  " \t$45$\u{a0}" => true
  "$"             => true
  "$5"            => false
  "5$"            => false
  "$5 or $10"     => false
  "1/2"           => false
}

// Pasted text brings these along: joiners, marks of direction, a soft hyphen and MathML's times.
const invisible = "\u{200b}\u{200d}\u{2060}\u{feff}\u{200e}\u{202c}\u{ad}\u{2062}"

test "an invisible character makes no difference, wherever it is" (value: i16, style: Style) {
  (right, wrong) = (written(value, :decimal), written(Int(value) + 1, :decimal))
  for hidden in invisible.chars {
    visible = written(value, style).chars.list()
    for at in 0..=visible.size {
      pasted = "{Text.from_chars(visible[..at])}{hidden}{Text.from_chars(visible[at..])}"
      expect is_same_answer(right, pasted) and not is_same_answer(wrong, pasted)
    }
  }
}

test "capitals make no difference, in any alphabet" {
  for code in 0..0x2_0000 {
    letter = Char.of(code) else continue
    capital = unicode.upper("{letter}")

    // Unicode pairs I with i, and not with the Turkish letter.
    if capital == "{letter}" or letter == 'ı' { continue }
    expect is_same_answer("x{letter}", "X{capital}")
  }
}

test "any two texts can be compared, in either order" (a: Text, b: Text) {
  expect is_same_answer(a, b) == is_same_answer(b, a)
}

test "each line of the other answers is accepted, unless it's blank" {
  solution = Solution { answer: "Tuesday", also_accepted: "Tue\n\nTues", working: "Count on." }
  expect accepts(solution, each("tuesday", "tue", "tues"))
  expect not accepts(solution, each("Monday", "\u{a0}"))
}
