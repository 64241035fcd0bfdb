// Reads terms and the signs between them, such as "AB^2 = 4^2 + 3^2 = 25".
import scan { Scanner }
import ./figures { Figure }
import ./lengths { Rounded }
import ./read_terms { Part, divided_by_zero, read_part }
import ./read_working { read_working, refuse_root }
import ./refusals { Refusal }
import ./scanning { eat }
import ./statements { Order }

pub data Comparison { order: Order, is_so: Bool = true }

pub const equals = Comparison { order: :equal }
const differs = Comparison { order: :equal, is_so: false }

// A last link that differs from the chain of = before it.
pub type Ending =
  | rounded(Rounded)                // as in "AC = √80 ≈ 8.94"
  | not_minus_one(comes_to: Text?)  // as in "slope AB * slope BC = 3/10 != -1"

// One comparison stands between every two parts. The ending isn't among those.
pub data Chain { parts: List<Part>, comparison: Comparison, ending: Ending? }

pub fn Chain.has_length(self) -> Bool { @parts.any(part => part.term is :length(_)) }

pub fn Chain.has_root(self) -> Bool { @parts.any(part => part.term is :surd(_)) }

pub fn read_chain(line: Str, figure: Figure) -> Chain {
  claim if succeeds {
    result.parts.size == 2
      or (result.parts.size > 2 and result.comparison == equals)
      or (result.parts.size == 1 and result.ending is some(:rounded(_)))
  }

  var scanner = scan.new(line)
  var parts: List<Part> = [read_part(edit scanner, figure)], comparisons = List<Comparison>()
  ending = read_links(edit scanner, edit parts, edit comparisons, figure) catch e {
    check_over_zero(parts)  // That's the first fault in "slope BC = 5/0 = infinity".
    fail e
  }

  check_over_zero(parts)
  if comparisons.size > 1 and comparisons.any(comparison => comparison != equals) {
    fail Refusal("only = can be chained, so give !=, < or > a line of its own")
  }

  chain = Chain { parts, comparison: comparisons.first() else equals, ending }
  if chain.ending is some(:rounded(_)) and not chain.can_be_rounded() { fail misplaced_rounding() }
  chain
}

fn Chain.can_be_rounded(self) -> Bool { @comparison == equals and (@has_length() or @has_root()) }

// Adds each further comparison and part to those that have been read, and returns any ending.
fn read_links(
  edit scanner: Scanner,
  edit parts: List<Part>,
  edit comparisons: List<Comparison>,
  figure: Figure,
) -> Ending? {
  claim parts.size - comparisons.size == (old parts).size - (old comparisons).size
  claim if succeeds { not comparisons.is_empty() or result is some(:rounded(_)) }

  var ending: Ending? = none
  while comparisons.is_empty() or scanner.skip_to_token() is not none {
    // In "!= -1 ≈ -1", it's the ≈ that ends the line, and that the student is told about.
    if scanner.eat_token("≈") { return :rounded(read_rounded(edit scanner)) }

    congruence = read_congruence(edit scanner)
    comparison = congruence else read_comparison(edit scanner)
    part = read_part(edit scanner, figure)
    if congruence is none
        and denies_minus_one(comparison, part)
        and is_after_last_part(scanner)
        and is_product_chain(parts, comparisons) {
      ending = :not_minus_one(part.comes_to)
      continue
    }

    comparisons.push(comparison)
    parts.push(part)
    if congruence is not none and parts.last_items(2).any(side => side.term is not :length(_)) {
      fail Refusal("only two segments can be congruent, so write = or != here")
    }
  }

  ending
}

fn denies_minus_one(comparison: Comparison, part: Part) -> Bool {
  comparison == differs and part.term is :number(value) and value.is_minus_one()
}

fn is_after_last_part(scanner: Scanner) -> Bool {
  var ahead = copy scanner
  ahead.skip_to_token() is none or ahead.eat_token("≈")
}

fn is_product_chain(parts: [Part], comparisons: [Comparison]) -> Bool {
  comparisons.first() == equals and parts.any(part => part.term is :product_of_slopes(_, _))
}

// Reads the rest of the line after ≈.
fn read_rounded(edit scanner: Scanner) -> Rounded {
  refuse_root(scanner)
  if scanner.skip_to_token() is some('0'..='9' | '.' | '-')
      and read_working(edit scanner).as_rounded() is some(rounded)
      and scanner.skip_to_token() is none {
    return rounded
  }

  fail misplaced_rounding()
}

fn misplaced_rounding() -> Refusal {
  Refusal(
    "≈ only goes after a length or its chain of =, with a whole number or decimal to end the line"
  )
}

// An amount over 0 stands for undefined only in a slope's chain that also says "undefined".
fn check_over_zero(parts: [Part]) {
  is_allowed = parts.any(part => part.term is :measure(:slope, _))
    and parts.any(part => part.term is :undefined and not part.is_over_zero)
  if not is_allowed and parts.any(part => part.is_over_zero) { fail divided_by_zero() }
}

// Reads ≅, "is congruent to" or "is not congruent to", or returns none if something else is next.
fn read_congruence(edit scanner: Scanner) -> Comparison? {
  if scanner.eat_token("≅") { return equals }
  var ahead = scanner
  if not eat(edit ahead, "is") { return none }
  is_denied = eat(edit ahead, "not")
  if not eat(edit ahead, "congruent") or not eat(edit ahead, "to") { return none }
  scanner = ahead
  Comparison { order: :equal, is_so: not is_denied }
}

fn read_comparison(edit scanner: Scanner) -> Comparison {
  if eat(edit scanner, "is") {
    return Comparison { order: :equal, is_so: not eat(edit scanner, "not") }
  }

  for order in Order.all {
    if scanner.eat_token(order.denial) { return Comparison { order, is_so: false } }
  }

  for order in Order.all {
    if scanner.eat_token(order.symbol) { return Comparison { order } }
  }

  fail Refusal("expected one claim that compares with =, !=, < or >")
}
