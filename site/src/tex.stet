// Reads the part of TeX's math that school problems use. Whatever it doesn't know is kept as it was
// typed, so that a teacher can see it in the preview.
import unicode

// prose.stet draws these, and line_breaks.stet goes by them to choose where a formula may break. So
// reading something as another case can move a line break, even if it looks the same.
pub type Node =
  | letter(Text)
  | number(Text)
  | operator(Text)
  | tight_comma   // It has a digit straight after it, so it may be inside a number.
  | braced_comma  // Written {,}, as TeX has it inside a number.
  | nothing       // Written \!, {} or \left., or an argument that's missing.
  | function(Text)
  | words(Text)
  | unknown(Text)
  | row(List<Node>)
  | fraction(Node, Node)
  | binomial(Node, Node)
  | square_root(Node)
  | root(radicand: Node, index: Node)
  | power(base: Node, exponent: Node)
  | subscript(base: Node, index: Node)
  | both_scripts(base: Node, index: Node, exponent: Node)

pub fn parse(source: Str) -> Node {
  var reader = Reader { chars: source.chars.list() }
  reader.read_row(none) catch _ { :unknown(source) }  // It's nested too deeply.
}

type Reader { chars: List<Char>, at: Size = 0 }

fn Reader.peek(self) -> Char? { @chars.get(@at) }

fn Reader.read_while(edit self, wanted: fn(Char) -> Bool) -> Text {
  var run = ""
  while @peek() is some(c) and wanted(c) {
    run.push_char(c)
    @at += 1
  }

  run
}

// Moves past any spaces, and then past `wanted` if it's next. None stands for the end.
fn Reader.skip(edit self, wanted: Char?) -> Bool {
  _ = @read_while(c => c.is_space())
  if @peek() != wanted { return false }
  if wanted is not none { @at += 1 }
  true
}

fn Reader.read_row(edit self, closer: Char?) -> Node {
  var nodes = List<Node>()
  while not @skip(closer) and not @skip(none) { nodes.push(@read_with_scripts()) }
  :row(nodes)
}

fn Reader.read_with_scripts(edit self) -> Node {
  digits = @read_while(c => c.is_digit() or c == '.')
  base: Node = if digits.is_empty() { @read_atom() } else { :number(digits) }
  if @skip('_') {
    index = @read_atom()
    if @skip('^') { :both_scripts(base, index, @read_atom()) } else { :subscript(base, index) }
  } else if @skip('^') {
    exponent = @read_atom()
    if @skip('_') { :both_scripts(base, @read_atom(), exponent) } else { :power(base, exponent) }
  } else {
    base
  }
}

// Reads one character, one command, or a group in braces.
fn Reader.read_atom(edit self) -> Node {
  max_depth 40

  if @skip(none) { return :nothing }
  c = @peek() else return :nothing
  @at += 1
  match c {
    '{' => @read_group()
    '\\' => @read_command()
    '-' => :operator("−")
    '~' => :words(space)
    ',' if @peek()?.is_digit() == true => :tight_comma
    '0'..='9' => :number("{c}")
    else => if unicode.is_letter(c) { :letter("{c}") } else { :operator("{c}") }
  }
}

fn Reader.read_group(edit self) -> Node {
  match @read_row('}') {
    :row([]) => :nothing
    :row([:operator(",")]) => :braced_comma
    group => group
  }
}

fn Reader.read_command(edit self) -> Node {
  name = @read_while(c => c is 'a'..='z' | 'A'..='Z')
  match name {
    "" => @read_escaped()
    "frac" | "dfrac" | "tfrac" => :fraction(@read_atom(), @read_atom())
    "binom" => :binomial(@read_atom(), @read_atom())
    "sqrt" => @read_root()
    "text" | "mathrm" => @read_words()
    "pmod" => :row([:words("\u{a0}(mod\u{a0}"), @read_atom(), :words(")")])
    "left" | "right" => if @skip('.') { :nothing } else { @read_atom() }
    "quad" => :words(quad)
    "sin" | "cos" | "tan" | "log" | "ln" | "gcd" | "lcm" | "min" | "max" | "lim" => :function(name)
    else => symbol(name)
  }
}

fn Reader.read_escaped(edit self) -> Node {
  c = @peek() else return :unknown("\\")
  @at += 1
  match c {
    '{' | '}' | '$' | '%' | '&' | '#' | '_' => :operator("{c}")
    '|' => :operator("‖")
    ' ' | ',' | ':' | '>' | ';' => :words("\u{2009}")
    '!' => :nothing  // It only narrows a gap.
    else => :unknown("\\{c}")
  }
}

fn Reader.read_root(edit self) -> Node {
  if not @skip('[') { return :square_root(@read_atom()) }
  index = @read_row(']')
  :root(@read_atom(), index)
}

// A browser drops ordinary spaces from the ends of words in a formula.
pub const space = "\u{a0}"

// The wide space that \quad gives. A line may break after it, as after a comma.
pub const quad = "\u{2003}"

fn Reader.read_words(edit self) -> Node {
  if not @skip('{') { return @read_atom() }
  words = @read_while(c => c != '}')
  _ = @skip('}')
  :words(words.replace(" ", space).replace(`\$`, "$"))
}

const letters = """
  alpha=α beta=β gamma=γ delta=δ epsilon=ε theta=θ lambda=λ mu=μ pi=π rho=ρ sigma=σ tau=τ phi=φ
  omega=ω Delta=Δ Sigma=Σ Omega=Ω infty=∞ angle=∠ triangle=△
  """

const operators = """
  times=× cdot=⋅ div=÷ pm=± le=≤ leq=≤ ge=≥ geq=≥ ne=≠ neq=≠ approx=≈ equiv=≡ sim=∼ cong=≅ mid=∣
  to=→ implies=⇒ iff=⇔ in=∈ subset=⊂ cup=∪ cap=∩ perp=⊥ parallel=∥ circ=∘ sum=∑ prod=∏ int=∫
  dots=… ldots=… cdots=⋯ lfloor=⌊ rfloor=⌋ lceil=⌈ rceil=⌉ bmod=mod
  """

fn symbol(name: Str) -> Node {
  if look_up(letters, name) is some(letter) { return :letter(letter) }
  if look_up(operators, name) is some(operator) { return :operator(operator) }
  :unknown("\\{name}")
}

fn look_up(entries: Str, name: Str) -> Text? {
  for entry in entries.words() {
    (key, sign) = entry.cut('=')
    if key == name { return Text(try sign) }
  }

  none
}
