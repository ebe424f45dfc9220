// Shows a bar where a line may break, and angle brackets round a part that only breaks if it must.
fn breaks(source: Str) -> Text { drawn(lay_out(tex.parse(source))) }

fn drawn(layout: Layout) -> Text {
  match layout {
    :piece(node) => spelled(node)
    :parts(_, parts) => "<{parts.map(it => drawn(it)).join("|")}>"
  }
}

fn spelled(node: Node) -> Text {
  match node {
    :letter(text) | :number(text) | :operator(text) | :words(text) => text.replace(tex.space, " ")
    :tight_comma => ","
    :row(nodes) => nodes.map(it => spelled(it)).join("")
    else => "?"
  }
}

test breaks {
  ""                            => ""
  "2x + 3 = 13"                 => "2x+3=13"
  "(x+1)(x+2)(x+3) = -5,040"    => "<(x+1)|(x+2)|(x+3)=|−5,040>"
  "1,000, 2,000, -3,000"        => "<1,000,|2,000,|−3,000>"
  "1/2,1/3,1/4,1/5"             => "<1/2,|1/3,|1/4,|1/5>"
  "y = (10a + 20b + 30c + 40d)" => "<y=|<(10a+|20b+|30c+|40d)>>"
  `1 + 2 + \dots + 999 + 1000`  => "<1+|2+|…+|999+|1000>"
  `\text{about 10 000 people}`  => "<about |10 000 |people>"
  "12345678901234567890"        => "12345678901234567890"
}

test "breaking a formula drops nothing and keeps its order" (choices: List<u8>) {
  signs = ["1", "250", "x", "+", "-", ",", ", ", "(", ")", "/", `{`, `}`, `\,`, `\text{so it is}`]
  formula = tex.parse(choices.map(it => Text(signs[Int(it) % signs.size])).join(""))
  expect drawn(lay_out(formula)).replace("<", "").replace(">", "").replace("|", "")
    == spelled(formula)
}
