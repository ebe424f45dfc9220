fn one(source: Str) -> Node {
  :row([node]) = parse(source) else panic("that isn't one node")
  node
}

expect parse("12.5 - x") == :row([:number("12.5"), :operator("−"), :letter("x")])
expect one(`\frac12`) == :fraction(:number("1"), :number("2"))
expect one(`7^{20}`) == :power(:number("7"), :row([:number("20")]))
expect one(`\sqrt[3]x`) == :root(:letter("x"), :row([:number("3")]))
expect one("a_1^2") == :both_scripts(:letter("a"), :number("1"), :number("2"))
expect one("a^2_1") == one("a_1^2")
expect one(`\le`) == :operator("≤") and one(`\pi`) == :letter("π")
expect one(`\text{\$5}`) == :words("$5")
expect one(`\mystery`) == :unknown(`\mystery`)
expect parse(`10,\!000`) == :row([:number("10"), :operator(","), :nothing, :number("000")])
expect parse(`10{,}000`) == :row([:number("10"), :braced_comma, :number("000")])
expect one(`{}`) is :nothing and one(`\left.`) is :nothing and one(`\quad`) == :words(quad)
expect parse("\{".repeat(5_000)) is :unknown(_)

test "a half-typed formula is still read" (length: u8) {
  source = `\frac{\sqrt[3]{x_1^2}}{\text{a b}} \pmod{7} \, \}`
  expect parse(source.first_bytes(length)) is :row(_)
}

// The signs that a reader sees, apart from spaces and what's marked as unknown.
fn signs(source: Str) -> Text {
  :row(nodes) = parse(source) else panic("that's nested too deeply")
  nodes.map(node => if node is :operator(sign) { sign } else { "" }).join("")
}

test "a backslash before a sign draws what TeX would, or else no sign" {
  for code in 32..127 {
    c = Char.of(code) else never
    in_tex = if `{}$%&#_`.contains("{c}") { "{c}" } else if c == '|' { "‖" } else { "" }
    expect signs("2\\{c} 3") == in_tex
  }
}

expect signs("5~m") == "" and signs(`\left. x \right|`) == "|"
expect one(`\\`) == :unknown(`\\`)
