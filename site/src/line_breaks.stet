// A browser won't break a formula across lines, so a long one is cut into pieces that it can wrap.
import ./tex { Node }

// A part is only broken if it's wider than a whole line, so the best gaps are used first.
pub type Part = piece(Node) | parts(cut_at: Gap, parts: List<Part>)

// The places where a line could break, from the best to the worst.
pub type Gap = after_term | in_brackets | between_factors | maybe_in_number | by_a_sign | in_number

// This many characters fit across a phone, so they're never broken.
const short_length = 12

pub fn cut_up(formula: Node) -> Part { cut(with_gaps(opened(formula))) }

data Item { gap_before: Gap, node: Node }

fn cut(items: [Item]) -> Part {
  if items.size == 1 or items.sum(it => length(it.node)) <= short_length {
    return :piece(:row(items.map(it => it.node)))
  }

  best = items[1..].min_by(it => Int(it.gap_before))?.gap_before else never
  var parts = List<Part>(), start = 0
  for end in 1..=items.size {
    if end == items.size or items[end].gap_before == best {
      parts.push(cut(items[start..end]))
      start = end
    }
  }

  :parts(best, parts)
}

// Takes a long group or a long run of words apart, so that it can be broken inside.
fn opened(node: Node) -> List<Node> {
  if length(node) <= short_length { return [node] }
  match node {
    :row(nodes) => nodes.flat_map(it => opened(it))
    :words(words) => {
      spaced: List<Node> =
        words.split_text(tex.space).list().flat_map(word => [:words(tex.space), :words(word)])
      spaced[1..]
    }
    else => [node]
  }
}

// Roughly how many characters wide it is.
fn length(node: Node) -> Int {
  match node {
    :letter(text) | :number(text) | :operator(text) => text.char_count()
    :function(text) | :words(text) | :unknown(text) => text.char_count()
    :tight_comma | :braced_comma => 1
    :nothing => 0
    :row(nodes) => nodes.sum(it => length(it))
    :fraction(top, bottom) => max(length(top), length(bottom))
    :binomial(top, bottom) => 2 + max(length(top), length(bottom))
    :square_root(radicand) => 1 + length(radicand)
    :root(base, script) | :power(base, script) | :subscript(base, script) =>
      length(base) + length(script)
    :both_scripts(base, index, exponent) => length(base) + max(length(index), length(exponent))
  }
}

// What a node means for a break beside it. A link joins the parts of a number, as in 1/2, 5{,}040
// or 5,\!040.
type Kind = digits | opener | closer | sign | comma | tight_comma | space | link | other

fn kind_of(node: Node) -> Kind {
  match node {
    :number(_) => :digits
    :operator(sign) => kind_of_sign(sign)
    :tight_comma => :tight_comma
    :braced_comma | :nothing => :link
    :words(words) if words == tex.quad => :comma  // It's too wide to be in a number.
    :words(words) if words.is_blank() => :space
    :words(words) if words.bytes.all(byte => byte.is_digit()) => :digits
    :power(base, _) | :subscript(base, _) | :both_scripts(base, _, _) => kind_of(base)
    else => :other
  }
}

table kind_of_sign(sign: Str) -> Kind {
  "(" or "[" or `{` or "⌊" or "⌈" => :opener
  ")" or "]" or `}` or "⌋" or "⌉" => :closer
  "," or ";"                      => :comma
  "/"                             => :link
  "|" or "‖" or "!" or "%" or "$" => :other
  "…" or "⋯"                      => :other
  else                            => :sign
}

fn with_gaps(nodes: [Node]) -> List<Item> {
  var items = List<Item>(), earlier = Kind.opener, left = Kind.opener, depth = 0
  for node in nodes {
    right = kind_of(node)
    gap = gap_between(earlier, left, right)
    items.push(Item {
      gap_before: if gap is :after_term and depth > 0 { :in_brackets } else { gap },
      node,
    })

    if right is :opener { depth += 1 }
    if right is :closer and depth > 0 { depth -= 1 }
    (earlier, left) = (left, right)
  }

  items
}

// `earlier` comes before `left`. It tells a negative number from a subtraction.
fn gap_between(earlier: Kind, left: Kind, right: Kind) -> Gap {
  // The first row that fits wins. Each example has a bar at the gap.
  match (earlier, left, right) {
    // A link holds on to both sides, and a space to what it follows: 1|/|2 and 10|\,000.
    (_, :link, _) | (_, _, :link | :space) => :in_number

    // Groups of digits are one number: 10 |000 and 10\,|000.
    (_, :digits, :digits) | (:digits, :space, :digits) => :in_number

    // A sign with no term before it belongs to the next: = -|5 and (-|x).
    (:opener | :sign | :comma, :sign, :digits | :other) => :in_number

    // 100,|107 may be one number or two.
    (:digits, :tight_comma, :digits) => :maybe_in_number

    // A line shouldn't end with an opening bracket, or start with a closing one or a comma: (|x|).
    (_, :opener, _) | (_, _, :closer | :comma | :tight_comma) => :by_a_sign

    // These are where a reader expects a break: x +| y, 1,| 2 and (x+1)|(x+2).
    (_, :sign | :comma | :tight_comma | :space, _) | (_, :closer, :opener) => :after_term

    // A sign is better at the end of a line than at the start of the next: x |+ y.
    (_, _, :sign) => :by_a_sign

    // Anything else is a product: 2|x|y.
    else => :between_factors
  }
}
