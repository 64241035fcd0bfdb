// Reads one side of a comparison, such as "slope AB", "4^2 + 3^2" or "(2, 4)".
import scan { Scanner }
import ./checking { Quantity }
import ./figures { Figure, Segment, segment_between }
import ./fractions { Fraction, Position, Slope }
import ./lengths { Rounded, Surd }
import ./read_working {
  Working, eat_square, is_at_barred_square, is_at_root, misplaced_root, read_lone_root,
  read_working, refuse_root,
}
import ./refusals { Refusal }
import ./scanning { capitals, eat }

pub type Term =
  | measure(Quantity, Segment)
  | sum_of_squares(Segment, Segment)
  | product_of_slopes(Segment, Segment)
  | number(Fraction)
  | undefined
  | position(Position)
  | length(Segment)
  | surd(Surd)

// A term, with how it was written. Only working `comes_to` something, and not a plain number.
pub data Part {
  term: Term,
  comes_to: Text? = none,
  as_rounded: Rounded? = none,
  is_over_zero: Bool = false,
}

pub fn read_part(edit scanner: Scanner, figure: Figure) -> Part {
  if read_named_term(edit scanner, figure) is some(term) {
    refuse_root(scanner)
    return Part { term }
  }

  if read_lone_root(edit scanner) is some(root) {
    value = root.value() else fail divided_by_zero()
    return Part { term: :surd(value), comes_to: if root.is_plain() { none } else { "{value}" } }
  }

  if eat_position_start(edit scanner) { return read_position(edit scanner) }
  working = read_working(edit scanner)
  if working.value() is some(number) {
    return Part {
      term: :number(number),
      comes_to: shown_if_worked([working], number),
      as_rounded: working.as_rounded(),
    }
  }

  if not working.is_over_zero() { fail divided_by_zero() }
  Part {
    term: :undefined,
    comes_to: shown_if_worked([working], Slope.undefined),
    is_over_zero: true,
  }
}

fn shown_if_worked<T: Shown>(pieces: [Working], value: T) -> Text? {
  if pieces.all(piece => piece.is_plain()) { none } else { "{value}" }
}

pub fn divided_by_zero() -> Refusal {
  Refusal("nothing can be divided by 0: a vertical slope is written \"undefined\"")
}

// Reads a term that begins with a word or a segment, or returns none if it's of another form.
fn read_named_term(edit scanner: Scanner, figure: Figure) -> Term? {
  if eat(edit scanner, "undefined") { return :undefined }
  if eat_noun(edit scanner, "midpoint") {
    return :measure(:midpoint, read_operand(edit scanner, figure))
  }

  if eat_noun(edit scanner, "slope") {
    first = read_operand(edit scanner, figure)
    refuse_root(scanner)
    if not scanner.eat_token("*") { return :measure(:slope, first) }
    if not eat_noun(edit scanner, "slope") { fail Refusal("expected another slope after *") }
    return :product_of_slopes(first, read_operand(edit scanner, figure))
  }

  if read_length(edit scanner, figure) is some(segment) {
    if scanner.eat_token("+") { fail other_sum(scanner.rest, figure) }
    return :length(segment)
  }

  if scanner.skip_to_token() is some('A'..='Z') or is_at_barred_square(scanner) {
    first = read_square(edit scanner, figure)
    refuse_root(scanner)
    if not scanner.eat_token("+") { return :measure(:squared_length, first) }
    return :sum_of_squares(first, read_square(edit scanner, figure))
  }

  none
}

fn other_sum(rest: Str, figure: Figure) -> Refusal {
  // It's the roots that are at fault in "AB + BC = √5 + √20 = AC".
  if rest.contains("√") or rest.contains("sqrt") { return misplaced_root() }
  example = "{figure.name_of(:ab)} + {figure.name_of(:bc)} = {figure.name_of(:ac)}"
  Refusal("lengths are only added to show that three points are in a row, as in {example}")
}

// Reads AB, |AB| or "the length of AB", or returns none if something else is next, such as AB^2.
pub fn read_length(edit scanner: Scanner, figure: Figure) -> Segment? {
  if scanner.skip_to_token() is some('A'..='Z') {
    var ahead = scanner
    bare = read_segment(edit ahead, figure)
    if ahead.eat_token("^") { return none }
    scanner = ahead
    return bare
  }

  if is_at_barred_square(scanner) { return none }
  has_bars = scanner.eat_token("|")
  if not has_bars and not eat_noun(edit scanner, "length") { return none }
  segment = if has_bars {
    read_segment(edit scanner, figure)
  } else {
    read_operand(edit scanner, figure)
  }

  if has_bars and not scanner.eat_token("|") {
    fail Refusal("a length needs a bar on each side, as in |{figure.letters[..2]}|")
  }

  if scanner.eat_token("^") { fail not_a_square(figure) }
  segment
}

// Reads what follows "slope", "midpoint" or "length": AB, of AB or (AB).
fn read_operand(edit scanner: Scanner, figure: Figure) -> Segment {
  _ = eat(edit scanner, "of")
  is_bracketed = scanner.eat_token("(")
  segment = read_segment(edit scanner, figure)
  if is_bracketed and not scanner.eat_token(")") { fail Refusal("a bracket isn't closed") }
  segment
}

// Reads AB^2 or |AB|^2.
fn read_square(edit scanner: Scanner, figure: Figure) -> Segment {
  has_bars = is_at_barred_square(scanner) and scanner.eat_token("|")
  segment = read_segment(edit scanner, figure)
  if has_bars { _ = scanner.eat_token("|") }
  if not eat_square(edit scanner) { fail not_a_square(figure) }
  segment
}

fn not_a_square(figure: Figure) -> Refusal {
  Refusal("write lengths squared, as in {figure.letters[..2]}^2 = 25")
}

pub fn read_segment(edit scanner: Scanner, figure: Figure) -> Segment {
  [one, other] = scanner.eat_word(capitals).bytes
    else fail Refusal("expected a segment such as {figure.letters[..2]}")

  from = figure.vertex_named(one) else fail Refusal("there's no point {Char(one)}")
  to = figure.vertex_named(other) else fail Refusal("there's no point {Char(other)}")
  segment_between(from, to) else fail Refusal("a segment joins two different points")
}

// Eats the bracket that opens "(1 + 1, 4)", or a slip such as "(2 4)", but not that of "(1 + 1)/2".
fn eat_position_start(edit scanner: Scanner) -> Bool {
  var ahead = copy scanner
  if not ahead.eat_token("(") or is_at_root(ahead) { return false }
  first = read_working(edit ahead)
  is_position = ahead.eat_token(",") or (first.is_plain() and not ahead.eat_token(")"))
  is_position and scanner.eat_token("(")
}

// The opening bracket has been read.
fn read_position(edit scanner: Scanner) -> Part {
  across = read_working(edit scanner)
  x = across.value() else fail divided_by_zero()
  if scanner.eat_token(",") {
    up = read_working(edit scanner)
    y = up.value() else fail divided_by_zero()
    if scanner.eat_token(")") {
      position = Position { x, y }
      return Part { term: :position(position), comes_to: shown_if_worked([across, up], position) }
    }
  }

  fail Refusal("only a midpoint goes in brackets, as in (3, -1/2)")
}

// Eats the word, and any "the" before it.
fn eat_noun(edit scanner: Scanner, word: Str) -> Bool {
  var ahead = scanner
  _ = eat(edit ahead, "the")
  if not eat(edit ahead, word) { return false }
  scanner = ahead
  true
}
