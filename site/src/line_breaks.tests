// Shows a bar where a line may break, and angle brackets round a part that only breaks if it must.
fn breaks(source: Str) -> Text { drawn(cut_up(tex.parse(source))) }

fn drawn(part: Part) -> Text {
  match part {
    :piece(node) => spelled(node)
    :parts(_, parts) => "<{parts.map(it => drawn(it)).join("|")}>"
  }
}

fn spelled(node: Node) -> Text {
  match node {
    :letter(text) | :number(text) | :operator(text) | :words(text) => text.replace(tex.space, " ")
    :tight_comma | :braced_comma => ","
    :nothing => ""
    :row(nodes) => nodes.map(it => spelled(it)).join("")
    else => "?"
  }
}

test breaks {
  ""                            => ""
  "2x + 3 = 13"                 => "2x+3=13"
  "(x+1)(x+2)(x+3) = -5,040"    => "<(x+1)|(x+2)|(x+3)=|−5,040>"
  "1,000, 2,000, -3,000"        => "<1,000,|2,000,|−3,000>"
  "1/2,1/3,1/4,1/5"             => "<1/2,|1/3,|1/4,|1/5>"
  "y = (10a + 20b + 30c + 40d)" => "<y=|<(10a+|20b+|30c+|40d)>>"
  `1 + 2 + \dots + 999 + 1000`  => "<1+|2+|…+|999+|1000>"
  `\text{about 10 000 people}`  => "<about |10 000 |people>"
  "12345678901234567890"        => "12345678901234567890"
}

// The gaps between a formula's nodes, in order.
fn gaps(source: Str) -> List<Gap> {
  :row(nodes) = tex.parse(source) else panic("that's nested too deeply")
  with_gaps(nodes)[1..].map(it => it.gap_before)
}

test gaps {
  "1/2"        => [:in_number, :in_number]
  `5{,}040`    => [:in_number, :in_number]
  `5,\!040`    => [:by_a_sign, :in_number, :in_number]
  `10\,000`    => [:in_number, :in_number]
  `10\quad 20` => [:by_a_sign, :after_term]
  "x = -5"     => [:by_a_sign, :after_term, :in_number]
  "100,107"    => [:by_a_sign, :maybe_in_number]
  "(x)(y)"     => [:by_a_sign, :by_a_sign, :after_term, :by_a_sign, :by_a_sign]
  "(x+y"       => [:by_a_sign, :by_a_sign, :in_brackets]
  "2x"         => [:between_factors]
}

test "breaking a formula drops nothing and keeps its order" (choices: List<u8>) {
  signs = ["1", "250", "x", "+", "-", ",", ", ", "(", ")", "/", `{`, `}`, `\,`, `\text{so it is}`]
  formula = tex.parse(choices.map(it => Text(signs[Int(it) % signs.size])).join(""))
  expect drawn(cut_up(formula)).replace("<", "").replace(">", "").replace("|", "")
    == spelled(formula)
}
