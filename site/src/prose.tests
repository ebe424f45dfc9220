expect paragraphs("One\nline\n\n\n\nTwo\n") == ["One\nline", "Two"]
expect spans("Find $x^2$.") == [:plain("Find "), :inline("x^2"), :plain(".")]
expect spans("So $$x = 1$$\nholds") == [:plain("So "), :display("x = 1"), :plain("holds")]
expect spans("It's $5 or $10.") == [:plain("It's $5 or $10.")]
expect spans("Pay $5 for $n$") == [:plain("Pay $5 for "), :inline("n"), :plain("")]
expect spans(`\$x\$`) == [:plain("$x$")]
expect spans("$$x") == [:plain("$$x")]
expect spans(`It costs $\$5$.`) == [:plain("It costs "), :inline(`\$5`), :plain(".")]
expect spans(`Pay \$5/$n$ each.`) == [:plain("Pay $5/"), :inline("n"), :plain(" each.")]
expect spans("$$\nx = 1\n$$") == [:plain(""), :display("\nx = 1\n"), :plain("")]

expect spans("Find the $n$th term, where $2n$ is even ($n > 1$).") == [
  :plain("Find the "), :inline("n"), :plain("th term, where "), :inline("2n"),
  :plain(" is even ("), :inline("n > 1"), :plain(")."),
]

table Piece | source: Str {
  letter    | "x"
  digit     | "5"
  sum       | " + 1"
  dollar    | `\$`
  backslash | `\\`
  accented  | `\é`
  command   | `\pi`
}

test "a formula ends at its closing dollars, whatever is in it" (first: Piece, rest: List<Piece>) {
  source = "{first.source}{rest.map(piece => Text(piece.source)).join("")}"
  expect spans("If ${source}$, then $${source}$$.")
    == [:plain("If "), :inline(source), :plain(", then "), :display(source), :plain(".")]
}
