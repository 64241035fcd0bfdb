// Reads a number that may show its working, such as "(8 - 3)/(4 - 2)", and works it out exactly.
import big { Integer }
import scan { Scanner }
import system
import ./fractions { Fraction }
import ./lengths { Rounded, Surd }
import ./refusals { Refusal }
import ./scanning { capitals, digits, small_letters }

// Brackets count too. With no square inside a square, this limits both how deep the working goes
// and how much longer its value can be than its text.
const max_signs = 100

const number_starts = ascii_set("0123456789.-(")
const decimal_chars = ascii_set("0123456789.")

// After a root, any of these would make it part of something larger, as in "√2 AB".
const continuations =
  ascii_set_where(c => c is '+' | '-' | '*' | '/' | '^' | '(' | '|' | '0'..='9' | 'A'..='Z')

pub table Operator | symbol: Str {
  plus             | "+"
  minus            | "-"
  times            | "*"
  over             | "/"
}

pub type Working =
  | decimal(Fraction)
  | negated(Working)
  | squared(Working)
  | bracketed(Working)
  | joined(Working, Operator, Working)
  | squared_root(Root)

// A root such as 4√5. Neither part is negative.
pub type Root { multiplier: Fraction, under: Working }

// Stops before the first thing that can't be more working. The text must already be normalized.
pub fn read_working(edit scanner: Scanner) -> Working {
  var signs = 0
  read_sum(edit scanner, edit signs)
}

// Reads a root that's the whole of a value, or returns none if something else is next.
pub fn read_lone_root(edit scanner: Scanner) -> Root? {
  if not is_at_root(scanner) { return none }
  var signs = 0
  root = read_root(edit scanner, edit signs)
  if is_at_root(scanner) or (scanner.skip_to_token() is some(next) and continuations.has(next)) {
    fail misplaced_root()
  }

  root
}

fn read_sum(edit scanner: Scanner, edit signs: Int) -> Working {
  var sum = read_product(edit scanner, edit signs)
  while read_operator(edit scanner, [:plus, :minus], edit signs) is some(operator) {
    sum = :joined(sum, operator, read_product(edit scanner, edit signs))
  }

  sum
}

fn read_product(edit scanner: Scanner, edit signs: Int) -> Working {
  var product = read_factor(edit scanner, edit signs)
  while read_operator(edit scanner, [:times, :over], edit signs) is some(operator) {
    product = :joined(product, operator, read_factor(edit scanner, edit signs))
  }

  product
}

fn read_factor(edit scanner: Scanner, edit signs: Int) -> Working {
  if scanner.eat_token("-") {
    count_sign(edit signs)
    return :negated(read_factor(edit scanner, edit signs))
  }

  var factor = read_base(edit scanner, edit signs)
  while eat_square(edit scanner) {
    count_sign(edit signs)
    if factor.has_square() { fail too_involved() }
    factor = :squared(factor)
  }

  refuse_root(scanner)
  factor
}

fn read_base(edit scanner: Scanner, edit signs: Int) -> Working {
  refuse_root(scanner)
  if not scanner.eat_token("(") { return :decimal(read_decimal(edit scanner)) }
  count_sign(edit signs)
  if not is_at_root(scanner) { return :bracketed(read_to_bracket(edit scanner, edit signs)) }
  root = read_root(edit scanner, edit signs)
  if not scanner.eat_token(")") { fail misplaced_root() }
  count_sign(edit signs)
  if not eat_square(edit scanner) { fail misplaced_root() }
  count_sign(edit signs)
  if root.under.has_square() { fail too_involved() }
  :squared_root(root)
}

// Reads what's in a bracket that has been opened, and closes it.
fn read_to_bracket(edit scanner: Scanner, edit signs: Int) -> Working {
  inner = read_sum(edit scanner, edit signs)
  if not scanner.eat_token(")") {
    fail Refusal("a bracket isn't closed, or what's in it can't be read")
  }

  count_sign(edit signs)
  inner
}

fn read_root(edit scanner: Scanner, edit signs: Int) -> Root {
  var multiplier = Fraction.whole(Integer.from_int(1))
  if scanner.skip_to_token() is some(next) and decimal_chars.has(next) {
    multiplier = read_decimal(edit scanner)
    if scanner.eat_token("*") { count_sign(edit signs) }
  }

  needs_brackets = not scanner.eat_token("√")
  if needs_brackets and not scanner.eat_token("sqrt") { fail misplaced_root() }
  count_sign(edit signs)
  under = read_under_root(edit scanner, needs_brackets, edit signs)
  if under.unreduced() is some(amount) and amount.numerator.negative {
    fail Refusal("a negative number has no square root")
  }

  Root { multiplier, under }
}

fn read_under_root(edit scanner: Scanner, needs_brackets: Bool, edit signs: Int) -> Working {
  is_bracketed = scanner.eat_token("(")
  refuse_root(scanner)
  if scanner.skip_to_token() is some('A'..='Z') or is_at_barred_square(scanner) {
    fail Refusal("only numbers go under a root")
  }

  if is_bracketed {
    count_sign(edit signs)
    return read_to_bracket(edit scanner, edit signs)
  }

  if needs_brackets { fail Refusal("sqrt needs brackets, as in sqrt(25)") }
  if not scanner.eat_token("-") { return :decimal(read_decimal(edit scanner)) }
  count_sign(edit signs)
  :negated(:decimal(read_decimal(edit scanner)))
}

// Whether a root is next, with or without a number that multiplies it.
pub fn is_at_root(scanner: Scanner) -> Bool {
  var ahead = copy scanner
  if not ahead.eat_word(decimal_chars).is_empty() { _ = ahead.eat_token("*") }
  ahead.eat_token("√") or ahead.eat_keyword("sqrt", small_letters)
}

// Fails if a root is next, even after an operator.
pub fn refuse_root(scanner: Scanner) {
  var ahead = copy scanner
  if ahead.skip_to_token() is some('+' | '-' | '*' | '/') { _ = ahead.next() }
  if is_at_root(ahead) { fail misplaced_root() }
}

pub fn misplaced_root() -> Refusal {
  Refusal("a root must stand alone as a length, or be bracketed and squared")
}

// A decimal means exactly what it says, so 0.333 isn't 1/3.
fn read_decimal(edit scanner: Scanner) -> Fraction {
  whole = scanner.eat_word(digits)
  places = if scanner.eat(".") { scanner.eat_while(digits) } else { "" }
  scaled = Integer.parse_decimal("{whole}{places}", system.no_limit)
    else fail Refusal("expected a slope, a midpoint, a squared length or a number")

  Fraction { numerator: scaled, denominator: Integer.from_int(10).pow(places.size) }
}

// The working in "2 * AB^2" ends before its sign, but a fraction has to have a bottom.
fn read_operator(edit scanner: Scanner, choices: [Operator], edit signs: Int) -> Operator? {
  var ahead = scanner
  operator = try choices.first_where(choice => ahead.eat_token(choice.symbol))
  has_number = ahead.skip_to_token() is some(next) and number_starts.has(next)
  if not has_number and operator is not :over { return none }
  scanner = ahead
  count_sign(edit signs)
  operator
}

// Any other power is left unread.
pub fn eat_square(edit scanner: Scanner) -> Bool {
  var ahead = scanner
  if not ahead.eat_token("^") or ahead.eat_word(digits) != "2" { return false }
  scanner = ahead
  true
}

// Whether a squared length such as |AB|^2 is next.
pub fn is_at_barred_square(scanner: Scanner) -> Bool {
  var ahead = copy scanner
  ahead.eat_token("|")
    and not ahead.eat_word(capitals).is_empty()
    and ahead.eat_token("|")
    and eat_square(edit ahead)
}

fn count_sign(edit signs: Int) {
  if signs >= max_signs { fail too_involved() }
  signs += 1
}

fn too_involved() -> Refusal { Refusal("that working is too involved to check") }

fn Working.has_square(self) -> Bool {
  match self {
    :decimal(_) => false
    :squared(_) | :squared_root(_) => true
    :negated(inner) | :bracketed(inner) => inner.has_square()
    :joined(left, _, right) => left.has_square() or right.has_square()
  }
}

// Whether it's only a number or a fraction, such as -1.5 or 6/-4.
pub fn Working.is_plain(self) -> Bool {
  if self is :joined(above, :over, below) {
    above.is_decimal() and below.is_decimal()
  } else {
    @is_decimal()
  }
}

fn Working.is_decimal(self) -> Bool { self is :decimal(_) | :negated(:decimal(_)) }

// Returns a whole number or decimal with the places that were written, and none for anything else.
pub fn Working.as_rounded(self) -> Rounded? {
  if @is_decimal() { Rounded { decimal: try @unreduced() } } else { none }
}

// Whether the whole of it is an amount that isn't 0, divided by 0.
pub fn Working.is_over_zero(self) -> Bool {
  match self {
    :bracketed(inner) => inner.is_over_zero()
    :joined(above, :over, below) => (above.unreduced(), below.unreduced())
        is (some(top), some(bottom))
      and not top.numerator.is_zero()
      and bottom.numerator.is_zero()
    else => false
  }
}

// Returns what it comes to, in lowest terms, or none if anything in it is divided by 0. Reducing a
// long fraction is slow, so that's only done once.
pub fn Working.value(self) -> Fraction? { (try @unreduced()).reduced() }

fn Working.unreduced(self) -> Fraction? {
  match self {
    :decimal(number) => number
    :negated(inner) => (try inner.unreduced()).negated()
    :squared(inner) => inner.unreduced().map(base => base.times(base))
    :bracketed(inner) => inner.unreduced()
    :joined(left, operator, right) => operator.applied(try left.unreduced(), try right.unreduced())
    :squared_root(root) => root.square()
  }
}

pub fn Root.is_plain(self) -> Bool { @under.is_plain() }

// Returns none if anything under it is divided by 0.
pub fn Root.value(self) -> Surd? { Surd { signed_square: (try @square()).reduced() } }

fn Root.square(self) -> Fraction? { @multiplier.times(@multiplier).times(try @under.unreduced()) }

fn Operator.applied(self, left: Fraction, right: Fraction) -> Fraction? {
  match self {
    :plus => left.plus(right)
    :minus => left.plus(right.negated())
    :times => left.times(right)
    :over => left.times(try right.inverted())
  }
}
