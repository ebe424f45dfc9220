// Shows what a teacher has written. A blank line starts a paragraph, and math goes between dollars.
import ./line_breaks { Part }
import ./tex { Node }

type Span = plain(Text) | inline(Text) | display(Text)

pub view Prose(text: Str) {
  <div class="prose">
    for i, paragraph in paragraphs(text) key i {
      <p>
        for j, span in spans(paragraph) key j {
          match span {
            :plain(words) => "{words}"
            :inline(source) => <Math source={source} is_display={false}/>
            :display(source) => <Math source={source} is_display={true}/>
          }
        }
      </p>
    }
  </div>
}

view Math(source: Str, is_display: Bool) {
  live whole = line_breaks.cut_up(tex.parse(source))

  match @whole {
    :piece(node) => <math display={if is_display { "block" }}>
      <Formula node={node}/>
    </math>
    :parts(cut_at, parts) => {
      <span
        class="parts"
        class.own-line={is_display}
        class.flowing={cut_at is :after_term | :in_brackets}
      >
        <Parts parts={parts}/>
      </span>
    }
  }
}

view Parts(parts: [Part]) {
  for i, part in parts key i {
    match part {
      :piece(node) => <math><Formula node={node}/></math>
      :parts(_, smaller) => <span class="parts"><Parts parts={smaller}/></span>
    }
  }
}

view Formula(node: Node) {
  match node {
    :letter(letter) => <mi>{letter}</mi>
    :number(digits) => <mn>{digits}</mn>
    :operator(sign) => <mo stretchy="false">{sign}</mo>
    :tight_comma => <mo stretchy="false">","</mo>
    :braced_comma => <mrow><mo stretchy="false">","</mo></mrow>
    :nothing => <mrow></mrow>
    :function(name) => <mi class="function">{name}</mi>
    :words(words) => <mtext>{words}</mtext>
    :unknown(source) => <mtext class="danger">{source}</mtext>
    :row(nodes) => <mrow>
      for i, item in nodes key i { <Formula node={item}/> }
    </mrow>
    :fraction(top, bottom) => <mfrac><Formula node={top}/><Formula node={bottom}/></mfrac>
    :square_root(radicand) => <msqrt><Formula node={radicand}/></msqrt>
    :root(radicand, index) => <mroot><Formula node={radicand}/><Formula node={index}/></mroot>
    :power(base, exponent) => <msup><Formula node={base}/><Formula node={exponent}/></msup>
    :subscript(base, index) => <msub><Formula node={base}/><Formula node={index}/></msub>
    :both_scripts(base, index, exponent) => {
      <msubsup><Formula node={base}/><Formula node={index}/><Formula node={exponent}/></msubsup>
    }
    :binomial(top, bottom) => {
      <mrow>
        <mo>"("</mo>
        <mfrac linethickness="0"><Formula node={top}/><Formula node={bottom}/></mfrac>
        <mo>")"</mo>
      </mrow>
    }
  }
}

fn paragraphs(text: Str) -> List<Text> {
  text.split_text("\n\n").list().filter(it => not it.is_blank()).map(it => Text(it.trim()))
}

fn spans(paragraph: Str) -> List<Span> {
  var found = List<Span>(), words = "", rest = paragraph
  while rest.cut('$') is (before, some(after)) {
    if before.strip_suffix("\\") is some(unescaped) {
      words.add("{unescaped}$")
      rest = after
    } else if formula_at(after) is some((formula, following)) {
      found.push(:plain("{words}{before}"))
      found.push(formula)
      (words, rest) = ("", following)
    } else {
      words.add("{before}$")
      rest = after
    }
  }

  found.push(:plain("{words}{rest}"))
  found
}

// Takes what follows a dollar sign, and returns the formula that it opens and what follows that. A
// single dollar only opens one if the next dollar can close it, so "$5 and $10" are prices.
fn formula_at(text: Str) -> (Span, Str)? {
  if text.strip_prefix("$") is some(inside) {
    (source, following) = try cut_unescaped(inside, "$$")
    return (:display(source), following.strip_prefix("\n") else following)
  }

  (source, following) = try cut_unescaped(text, "$")
  if can_close(source, following) { (:inline(source), following) } else { none }
}

// Takes the text on each side of a dollar.
fn can_close(before: Str, after: Str) -> Bool {
  last = before.chars.list().last() else return false
  not last.is_space() and last != '(' and after.bytes.first()?.is_digit() != true
}

// Returns what's before and after the first `closer` that a backslash doesn't escape.
fn cut_unescaped(text: Str, closer: Str) -> (Str, Str)? {
  from text

  var at = 0
  while at < text.size {
    if text.bytes[at..].starts_with(closer) { return (text[..at], text[at + closer.size..]) }
    at += if text[at] == '\\' { 2 } else { 1 }
  }

  none
}
