expect paragraphs("One\nline\n\n\n\nTwo\n") == ["One\nline", "Two"]
expect spans("Find $x^2$.") == [:plain("Find "), :inline("x^2"), :plain(".")]
expect spans("So $$x = 1$$\nholds") == [:plain("So "), :display("x = 1"), :plain("holds")]
expect spans("It's $5 or $10.") == [:plain("It's $5 or $10.")]
expect spans("Pay $5 for $n$") == [:plain("Pay $5 for "), :inline("n"), :plain("")]
expect spans(`\$x\$`) == [:plain("$x$")]
expect spans("$$x") == [:plain("$$x")]
expect spans(`It costs $\$5$.`) == [:plain("It costs "), :inline(`\$5`), :plain(".")]
expect spans(`Pay \$5/$n$ each.`) == [:plain("Pay $5/"), :inline("n"), :plain(" each.")]
expect spans("$$\nx = 1\n$$") == [:plain(""), :display("\nx = 1\n"), :plain("")]

expect spans("Find the $n$th term, where $2n$ is even ($n > 1$).") == [
  :plain("Find the "), :inline("n"), :plain("th term, where "), :inline("2n"),
  :plain(" is even ("), :inline("n > 1"), :plain(")."),
]

// This is the limit that README.md gives.
expect spans("$5/$n$") == [:plain(""), :inline("5/"), :plain("n$")]

table Piece | source: Str {
  letter    | "x"
  digit     | "5"
  sum       | " + 1"
  dollar    | `\$`
  backslash | `\\`
  accented  | `\é`
  command   | `\pi`
}

test "a formula ends at its closing dollars, whatever is in it" (first: Piece, rest: List<Piece>) {
  source = "{first.source}{rest.map(piece => Text(piece.source)).join("")}"
  expect spans("If ${source}$, then $${source}$$.")
    == [:plain("If "), :inline(source), :plain(", then "), :display(source), :plain(".")]
}

type Written = word | price | escaped_price | formula | formula_from_a_digit | own_line

// What may come before a dollar that opens a formula.
table Lead       | text: Str {
  space          | ", "
  no_break_space | "\u{a0}"
  tab            | "\t"
  line_break     | ".\n"
  bracket        | " ("
}

test "any mix of prices and formulas is read as it was meant" (parts: List<(Lead, Written)>) {
  var typed = "", meant = List<Span>(), words = ""
  for (lead, written) in parts {
    (source, span): (Str, Span) = match written {
      :word => ("each", :plain("each"))
      :price => ("$5", :plain("$5"))
      :escaped_price => (`\$n`, :plain("$n"))
      :formula => ("$f(n)$", :inline("f(n)"))
      :formula_from_a_digit => ("$2n$", :inline("2n"))
      :own_line => ("$$x = 1$$", :display("x = 1"))
    }

    typed.add("{lead.text}{source}")
    words.add(lead.text)
    if span is :plain(more) {
      words.add(more)
    } else {
      meant.extend([:plain(replace(edit words, "")), span])
    }
  }

  expect spans(typed) == meant + [:plain(words)]
}
