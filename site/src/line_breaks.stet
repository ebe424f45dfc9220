// A browser won't break a formula across lines, so a long one is cut into pieces that it can wrap.
import ./tex { Node }

// A part is only broken if it's wider than a whole line, so the best gaps are used first.
pub type Layout = piece(Node) | parts(cut_at: Gap, parts: List<Layout>)

// The places where a line could break, from the best to the worst.
pub type Gap = after_term | in_brackets | between_factors | maybe_in_number | by_a_sign | in_number

// This many characters fit across a phone, so they're never broken.
const short_length = 12

pub fn lay_out(formula: Node) -> Layout { cut(with_gaps(opened(formula))) }

data Item { gap_before: Gap, node: Node }

fn cut(items: [Item]) -> Layout {
  if items.size == 1 or items.sum(it => length(it.node)) <= short_length {
    return :piece(:row(items.map(it => it.node)))
  }

  best = items[1..].min_by(it => Int(it.gap_before))?.gap_before else never
  var parts = List<Layout>(), start = 0
  for end in 1..=items.size {
    if end == items.size or items[end].gap_before == best {
      parts.push(cut(items[start..end]))
      start = end
    }
  }

  :parts(best, parts)
}

// Takes a long group or a long run of words apart, so that it can be broken inside.
fn opened(node: Node) -> List<Node> {
  if length(node) <= short_length { return [node] }
  match node {
    :row(nodes) => nodes.flat_map(it => opened(it))
    :words(words) => {
      spaced: List<Node> =
        words.split_text(tex.space).list().flat_map(word => [:words(tex.space), :words(word)])
      spaced[1..]
    }
    else => [node]
  }
}

// Roughly how many characters wide it is.
fn length(node: Node) -> Int {
  match node {
    :letter(text) | :number(text) | :operator(text) => text.char_count()
    :function(text) | :words(text) | :unknown(text) => text.char_count()
    :tight_comma => 1
    :row(nodes) => nodes.sum(it => length(it))
    :fraction(top, bottom) => max(length(top), length(bottom))
    :binomial(top, bottom) => 2 + max(length(top), length(bottom))
    :square_root(radicand) => 1 + length(radicand)
    :root(base, script) | :power(base, script) | :subscript(base, script) =>
      length(base) + length(script)
    :both_scripts(base, index, exponent) => length(base) + max(length(index), length(exponent))
  }
}

// A link joins the parts of a number, as in 1/2, 5{,}040 or 5,\!040.
type Role = digits | opener | closer | sign | comma | tight_comma | space | link | other

fn role_of(node: Node) -> Role {
  match node {
    :number(_) => :digits
    :operator(sign) => role_of_sign(sign)
    :tight_comma => :tight_comma
    :row([]) | :row([:operator(",")]) => :link
    :words("\u{2003}") => :comma  // A \quad is too wide to be in a number.
    :words(words) if words.is_blank() => :space
    :words(words) if words.bytes.all(byte => byte.is_digit()) => :digits
    :power(base, _) | :subscript(base, _) | :both_scripts(base, _, _) => role_of(base)
    else => :other
  }
}

table role_of_sign(sign: Str) -> Role {
  "(" or "[" or `{` or "⌊" or "⌈" => :opener
  ")" or "]" or `}` or "⌋" or "⌉" => :closer
  "," or ";"                      => :comma
  "/"                             => :link
  "|" or "‖" or "!" or "%" or "$" => :other
  "…" or "⋯"                      => :other
  else                            => :sign
}

fn with_gaps(nodes: [Node]) -> List<Item> {
  var items = List<Item>(), earlier = Role.opener, left = Role.opener, depth = 0
  for node in nodes {
    right = role_of(node)
    gap = gap_between(earlier, left, right)
    items.push(Item {
      gap_before: if gap is :after_term and depth > 0 { :in_brackets } else { gap },
      node,
    })

    if right is :opener { depth += 1 }
    if right is :closer and depth > 0 { depth -= 1 }
    (earlier, left) = (left, right)
  }

  items
}

// `earlier` comes before `left`. It tells a negative number from a subtraction.
fn gap_between(earlier: Role, left: Role, right: Role) -> Gap {
  match (earlier, left, right) {
    (_, :link, _) | (_, _, :link | :space) => :in_number
    (_, :digits, :digits) | (:digits, :space, :digits) => :in_number
    (:opener | :sign | :comma, :sign, :digits | :other) => :in_number
    (:digits, :tight_comma, :digits) => :maybe_in_number
    (_, :opener, _) | (_, _, :closer | :comma | :tight_comma) => :by_a_sign
    (_, :sign | :comma | :tight_comma | :space, _) | (_, :closer, :opener) => :after_term
    (_, _, :sign) => :by_a_sign
    else => :between_factors
  }
}
