// Reads terms and the signs between them, such as "AB^2 = 4^2 + 3^2 = 25".
import scan { Scanner }
import ./figures { Figure }
import ./lengths { Rounded }
import ./read_terms { Part, divided_by_zero, read_part }
import ./read_working { read_working, refuse_root }
import ./scanning { Unreadable, eat }
import ./statements { Order }

pub data Comparison { order: Order, is_so: Bool = true }

pub const equals = Comparison { order: :equal }
pub const differs = Comparison { order: :equal, is_so: false }

// It has just one part only if that's a length with its `rounded` value. A product's chain of = may
// end with != and a part that's `denied`, which is -1.
pub data Chain { parts: List<Part>, comparison: Comparison, rounded: Rounded?, denied: Part? }

pub fn read_chain(line: Str, figure: Figure) -> Chain {
  claim if succeeds {
    result.parts.size == 2
      or (result.parts.size > 2 and result.comparison == equals)
      or (result.parts.size == 1 and result.rounded is not none)
  }

  var scanner = scan.new(line), rounded: Rounded? = none
  var parts: List<Part> = [read_part(edit scanner, figure)], comparisons = List<Comparison>()
  {
    while comparisons.is_empty() or scanner.skip_to_token() is not none {
      if scanner.eat_token("≈") {
        rounded = read_rounded(edit scanner)
        break
      }

      congruence = read_congruence(edit scanner)
      comparisons.push(congruence else read_comparison(edit scanner))
      parts.push(read_part(edit scanner, figure))
      if congruence is not none and parts.last_items(2).any(part => part.term is not :length(_)) {
        fail Unreadable("only two segments can be congruent, so write = or != here")
      }
    }
  } catch e {
    check_over_zero(parts)  // That's the first fault in "slope BC = 5/0 = infinity".
    fail e
  }

  check_over_zero(parts)
  var denied: Part? = none
  if ends_by_denying_minus_one(parts, comparisons) {
    denied = parts.pop()
    _ = comparisons.pop()
  }

  if comparisons.size > 1 and comparisons.any(comparison => comparison != equals) {
    fail Unreadable("only = can be chained, so give !=, < or > a line of its own")
  }

  comparison = if comparisons.is_empty() { equals } else { comparisons[0] }
  if rounded is not none
      and (comparison != equals or parts.all(part => part.term is not :length(_) | :surd(_))) {
    fail misplaced_rounding()
  }

  Chain { parts, comparison, rounded, denied }
}

// Whether it's a chain such as "slope AB * slope BC = 3/10 != -1".
fn ends_by_denying_minus_one(parts: [Part], comparisons: [Comparison]) -> Bool {
  comparisons.size > 1
    and comparisons[0] == equals
    and comparisons.last() == differs
    and parts.any(part => part.term is :product_of_slopes(_, _))
    and parts.last()?.term is some(:number(value))
    and value.is_minus_one()
}

// Reads the rest of the line after ≈.
fn read_rounded(edit scanner: Scanner) -> Rounded {
  refuse_root(scanner)
  if scanner.skip_to_token() is some('0'..='9' | '.' | '-')
      and read_working(edit scanner).as_rounded() is some(rounded)
      and scanner.skip_to_token() is none {
    return rounded
  }

  fail misplaced_rounding()
}

fn misplaced_rounding() -> Unreadable {
  Unreadable(
    "≈ only goes after a length or its chain of =, with a whole number or decimal to end the line"
  )
}

// An amount over 0 stands for undefined only in a slope's chain that also says "undefined".
fn check_over_zero(parts: [Part]) {
  is_allowed = parts.any(part => part.term is :measure(:slope, _))
    and parts.any(part => part.term is :undefined and not part.is_over_zero)
  if not is_allowed and parts.any(part => part.is_over_zero) { fail divided_by_zero() }
}

// Reads ≅, "is congruent to" or "is not congruent to", or returns none if something else is next.
fn read_congruence(edit scanner: Scanner) -> Comparison? {
  if scanner.eat_token("≅") { return equals }
  var ahead = scanner
  if not eat(edit ahead, "is") { return none }
  is_denied = eat(edit ahead, "not")
  if not eat(edit ahead, "congruent") or not eat(edit ahead, "to") { return none }
  scanner = ahead
  Comparison { order: :equal, is_so: not is_denied }
}

fn read_comparison(edit scanner: Scanner) -> Comparison {
  if eat(edit scanner, "is") {
    return Comparison { order: :equal, is_so: not eat(edit scanner, "not") }
  }

  for order in Order.all {
    if scanner.eat_token(order.denial) { return Comparison { order, is_so: false } }
  }

  for order in Order.all {
    if scanner.eat_token(order.symbol) { return Comparison { order } }
  }

  fail Unreadable("expected one claim that compares with =, !=, < or >")
}
