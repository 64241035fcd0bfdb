// Reads one of a student's steps, such as "slope AB = slope CD = 3/4", as what it states.
part proofs/terms

import big { Integer }
import scan { Scanner }
import ./calculations { Link }
import ./figures { Figure, Segment, corner_between, segment_between }
import ./fractions { Fraction }
import ./lengths { Rounded, Surd }
import ./meaning { Drawing, all_hold, fact_holds, holds, is_in_order }
import ./read_terms { Part, Term, divided_by_zero, read_length, read_part, read_segment }
import ./read_working { misplaced_root, read_working, refuse_root }
import ./scanning { Unreadable, capitals, eat }
import ./statements { Fact, Order, Relation, Statement, add_up, are_measurements, related, sum }

data Comparison { order: Order, is_so: Bool = true }

const equals = Comparison { order: :equal }
const differs = Comparison { order: :equal, is_so: false }

// It has just one part only if that's a length with its `rounded` value. A product's chain of = may
// end with != and a part that's `denied`, which is -1.
data Chain { parts: List<Part>, comparison: Comparison, rounded: Rounded?, denied: Part? }

// How a step first makes a statement, which may explain why it's false.
pub type Origin =
  | working(comes_to: Text)
  | decimal(if_rounded: Statement)  // what it would say with ≈ in place of its =

pub type Origins = Map<Statement, Origin>

// The step is true if all that's stated is.
pub data Step { stated: List<Statement>, origins: Origins = Map(), is_about_lengths: Bool = false }

// The line must already be normalized.
pub fn read_step(line: Str, figure: Figure) -> Step {
  claim if succeeds { are_measurements(result.stated) }

  var scanner = scan.new(line)
  if read_relation(edit scanner, figure) is some(statement) {
    if scanner.skip_to_token() is not none { fail Unreadable("write one claim on each line") }
    return Step { stated: [statement] }
  }

  if read_added_lengths(line, figure) is some(statement) {
    return Step { stated: [statement], is_about_lengths: true }
  }

  Chain { parts, comparison, rounded, denied } = read_chain(line, figure)
  is_about_lengths = parts.any(part => part.term is :length(_))
  if not is_about_lengths and parts.any(part => part.term is :surd(_)) { fail misplaced_root() }
  terms = parts.map(part => if is_about_lengths { as_length(part.term) } else { copy part.term })
  subject = terms[subject_of(terms)]
  var stated = if terms.size == 1 { List<Statement>() } else { link_terms(terms, comparison) }
  if rounding(subject, rounded) is some(statement) { stated.push(statement) }
  var origins = origins_in(parts, terms, comparison)
  if denied is some(part) {
    denial = linked([subject, part.term], 1, 0, differs)
    if part.comes_to is some(value) { origins[denial] = :working(value) }
    stated.push(denial)
  }

  Step { stated, origins, is_about_lengths }
}

// Reads a line such as "20 + 5 = 25", or returns none if it's of another form.
pub fn read_calculation(line: Str, figure: Figure) -> List<Link>? {
  if line.find_in(capitals) is not none { return none }
  Chain { parts, comparison, .. } = read_chain(line, figure)
  Comparison { order, is_so } = comparison
  if parts.size < 2 or (order != :equal and not is_so) { return none }
  var links = List<Link>()
  for at in 1..parts.size {
    (:number(left), :number(right)) = (parts[at - 1].term, parts[at].term) else return none
    links.push(Link { left, order, right, is_so })
  }

  links
}

fn rounding(subject: Term, value: Rounded?) -> Statement? {
  :length(segment) = subject else return none
  Statement { fact: :rounded_length(segment, try value) }
}

// Returns the term in a form that can be compared with a length.
fn as_length(term: Term) -> Term {
  match term {
    :length(_) | :surd(_) => term
    :number(number) => :surd(Surd.equal_to(number))
    :measure(:squared_length, _) | :sum_of_squares(_, _) =>
      fail Unreadable("a length can't be compared with a squared length, so square both or neither")
    else => fail different_kinds()
  }
}

fn different_kinds() -> Unreadable {
  Unreadable("those are different kinds of thing, so they can't be compared")
}

fn origins_in(parts: [Part], terms: [Term], comparison: Comparison) -> Origins {
  var origins = Origins(), made = Set<Statement>()
  subject = subject_of(terms)
  if terms[subject] is not :length(_) and parts.all(part => part.comes_to is none) {
    return origins
  }

  for at, part in parts {
    if at == subject { continue }
    statement = linked(terms, at, subject, comparison)
    if made.has(statement) { continue }
    follows_equals = at > 0 and comparison == equals
    if part.comes_to is some(value) {
      origins[statement] = :working(value)
    } else if follows_equals and rounding(terms[subject], part.as_rounded) is some(if_rounded) {
      origins[statement] = :decimal(if_rounded)
    }

    made.add(statement)
  }

  origins
}

fn read_chain(line: Str, figure: Figure) -> Chain {
  claim if succeeds {
    result.parts.size == 2
      or (result.parts.size > 2 and result.comparison == equals)
      or (result.parts.size == 1 and result.rounded is not none)
  }

  var scanner = scan.new(line), rounded: Rounded? = none
  var parts: List<Part> = [read_part(edit scanner, figure)], comparisons = List<Comparison>()
  {
    while comparisons.is_empty() or scanner.skip_to_token() is not none {
      if scanner.eat_token("≈") {
        rounded = read_rounded(edit scanner)
        break
      }

      congruence = read_congruence(edit scanner)
      comparisons.push(congruence else read_comparison(edit scanner))
      parts.push(read_part(edit scanner, figure))
      if congruence is not none and parts.last_items(2).any(part => part.term is not :length(_)) {
        fail Unreadable("only two segments can be congruent, so write = or != here")
      }
    }
  } catch e {
    check_over_zero(parts)  // That's the first fault in "slope BC = 5/0 = infinity".
    fail e
  }

  check_over_zero(parts)
  var denied: Part? = none
  if ends_by_denying_minus_one(parts, comparisons) {
    denied = parts.pop()
    _ = comparisons.pop()
  }

  if comparisons.size > 1 and comparisons.any(comparison => comparison != equals) {
    fail Unreadable("only = can be chained, so give !=, < or > a line of its own")
  }

  comparison = if comparisons.is_empty() { equals } else { comparisons[0] }
  if rounded is not none
      and (comparison != equals or parts.all(part => part.term is not :length(_) | :surd(_))) {
    fail misplaced_rounding()
  }

  Chain { parts, comparison, rounded, denied }
}

// Whether it's a chain such as "slope AB * slope BC = 3/10 != -1".
fn ends_by_denying_minus_one(parts: [Part], comparisons: [Comparison]) -> Bool {
  comparisons.size > 1
    and comparisons[0] == equals
    and comparisons.last() == differs
    and parts.any(part => part.term is :product_of_slopes(_, _))
    and parts.last()?.term is some(:number(value))
    and value.is_minus_one()
}

// Reads the rest of the line after ≈.
fn read_rounded(edit scanner: Scanner) -> Rounded {
  refuse_root(scanner)
  if scanner.skip_to_token() is some('0'..='9' | '.' | '-')
      and read_working(edit scanner).as_rounded() is some(rounded)
      and scanner.skip_to_token() is none {
    return rounded
  }

  fail misplaced_rounding()
}

fn misplaced_rounding() -> Unreadable {
  Unreadable(
    "≈ only goes after a length or its chain of =, with a whole number or decimal to end the line"
  )
}

// An amount over 0 stands for undefined only in a slope's chain that also says "undefined".
fn check_over_zero(parts: [Part]) {
  is_allowed = parts.any(part => part.term is :measure(:slope, _))
    and parts.any(part => part.term is :undefined and not part.is_over_zero)
  if not is_allowed and parts.any(part => part.is_over_zero) { fail divided_by_zero() }
}

// Reads a step such as "AB is not parallel to CD", or returns none if it's of another form.
fn read_relation(edit scanner: Scanner, figure: Figure) -> Statement? {
  if scanner.skip_to_token() is not some('A'..='Z') { return none }
  first = read_segment(edit scanner, figure)
  _ = eat(edit scanner, "is") or eat(edit scanner, "does")
  is_denied = eat(edit scanner, "not")
  relation: Relation = if scanner.eat_token("||") or eat(edit scanner, "parallel") {
    :parallel
  } else if eat(edit scanner, "perpendicular") {
    :perpendicular
  } else if eat(edit scanner, "crosses") or eat(edit scanner, "cross") {
    :crossing
  } else {
    return none
  }

  _ = eat(edit scanner, "to")
  statement = related(relation, first, read_segment(edit scanner, figure))
  if is_denied { statement.denied() } else { statement }
}

// Reads a step such as "AB + BC = AC", either way round, or returns none if it's of another form.
fn read_added_lengths(line: Str, figure: Figure) -> Statement? {
  var scanner = scan.new(line)
  left = try read_addends(edit scanner, figure)
  if not scanner.eat_token("=") and not eat(edit scanner, "is") { return none }
  right = try read_addends(edit scanner, figure)
  if scanner.skip_to_token() is not none { return none }
  (added, total) = if left.size == 1 { (right, left) } else { (left, right) }
  ([first, second], [third]) = (added, total) else return none
  corner = try corner_between(first, second)
  if segment_between(corner[0], corner[2]) == third { add_up(first, second, third) } else { none }
}

fn read_addends(edit scanner: Scanner, figure: Figure) -> List<Segment>? {
  var addends: List<Segment> = [try read_length(edit scanner, figure)]
  while scanner.eat_token("+") { addends.push(try read_length(edit scanner, figure)) }
  addends
}

// Reads ≅, "is congruent to" or "is not congruent to", or returns none if something else is next.
fn read_congruence(edit scanner: Scanner) -> Comparison? {
  if scanner.eat_token("≅") { return equals }
  var ahead = scanner
  if not eat(edit ahead, "is") { return none }
  is_denied = eat(edit ahead, "not")
  if not eat(edit ahead, "congruent") or not eat(edit ahead, "to") { return none }
  scanner = ahead
  Comparison { order: :equal, is_so: not is_denied }
}

fn read_comparison(edit scanner: Scanner) -> Comparison {
  if eat(edit scanner, "is") {
    return Comparison { order: :equal, is_so: not eat(edit scanner, "not") }
  }

  for order in Order.all {
    if scanner.eat_token(order.denial) { return Comparison { order, is_so: false } }
  }

  for order in Order.all {
    if scanner.eat_token(order.symbol) { return Comparison { order } }
  }

  fail Unreadable("expected one claim that compares with =, !=, < or >")
}

// Compares each term with the first that's about the figure. In a chain of equals signs, that says
// the same as comparing each with the next.
fn link_terms(terms: [Term], comparison: Comparison) -> List<Statement> {
  proved require terms.size == 2 or (terms.size > 2 and comparison == equals)

  claim if succeeds { are_measurements(result) }

  // The statements say no more than the line does, and no less, of any points at all.
  claim every drawing: Drawing {
    if succeeds and every term in terms { has_directions(term, drawing) } {
      all_hold(result, drawing) == chain_holds(terms, comparison, drawing)
    }
  }

  subject = subject_of(terms)
  var stated = List<Statement>()
  for at in 0..terms.size {
    invariant every drawing: Drawing {
      if every term in terms { has_directions(term, drawing) }
          and value_of(terms[subject], drawing) is not :nonsense {
        all_hold(stated, drawing) == every done in 0..at {
          done == subject or link_holds(terms, done, subject, comparison, drawing)
        }
      }
    }

    if at != subject { stated.push(linked(terms, at, subject, comparison)) }
  }

  prove every drawing: Drawing {
    star_holds(terms, subject, comparison, drawing) == chain_holds(terms, comparison, drawing)
  } by {
    star_is_chain(terms, subject, comparison, drawing)
  }

  prove every drawing: Drawing {
    if value_of(terms[subject], drawing) is :nonsense {
      not chain_holds(terms, comparison, drawing)
    }
  }

  // A vertical segment has no slope to multiply, even if it's perpendicular to the other.
  if terms[subject] is :product_of_slopes(first, second) {
    // That neither is vertical counts as a reason only if the product is compared with just -1.
    is_reason = stated.all(statement => statement.fact is not :product(_, _, _))
    return [not_vertical(first, is_reason), not_vertical(second, is_reason)] + stated
  }

  stated
}

fn not_vertical(segment: Segment, is_reason: Bool) -> Statement {
  if is_reason {
    return Statement { fact: :slope(segment, :undefined), is_so: false }
  }

  Statement { fact: :not_vertical(segment) }
}

fn subject_of(terms: [Term]) -> Size {
  terms.find_where(term => term is :measure(_, _) | :length(_))
    else terms.find_where(term => term is :product_of_slopes(_, _) | :sum_of_squares(_, _))
    else fail Unreadable("compare with a slope, a midpoint or a squared length")
}

fn linked(terms: [Term], at: Size, subject: Size, comparison: Comparison) -> Statement {
  require at < terms.size, subject < terms.size, at != subject
  claim if succeeds { result.fact is not :shape(_) }
  claim every drawing: Drawing {
    if succeeds
        and has_directions(terms[at], drawing)
        and has_directions(terms[subject], drawing)
        and value_of(terms[subject], drawing) is not :nonsense {
      holds(result, drawing) == link_holds(terms, at, subject, comparison, drawing)
    }
  }

  order = if at < subject { comparison.order } else { comparison.order.reversed() }
  fact = compared(terms[at], order, terms[subject])
  if fact is :shorter(_, _) and not comparison.is_so {
    fail Unreadable("two lengths, or two squared lengths, are compared with =, !=, < or >")
  }

  Statement { fact, is_so: comparison.is_so }
}

fn compared(term: Term, order: Order, subject: Term) -> Fact {
  claim every drawing: Drawing {
    (left, right) = (value_of(term, drawing), value_of(subject, drawing))
    if succeeds
        and has_directions(term, drawing)
        and has_directions(subject, drawing)
        and right is not :nonsense {
      left is not :nonsense and fact_holds(result, drawing) == are_in_order(left, order, right)
    }
  }

  if (term, subject) is (:sum_of_squares(first, second), :measure(:squared_length, third)) {
    return sum(first, second, order, third).fact
  }

  if order != :equal {
    return match (term, subject) {
      (:length(first), :length(second))
        | (:measure(:squared_length, first), :measure(:squared_length, second)) => if order
            is :less {
              :shorter(first, second)
            } else {
              :shorter(second, first)
            }
      (_, :length(_)) => fail Unreadable("a length is compared with a value by = or !=")
      else => fail Unreadable("< and > compare a sum of two squared lengths with a third")
    }
  }

  match (subject, term) {
    (:measure(:slope, segment), :number(ratio)) => :slope(segment, :defined(ratio))
    (:measure(:slope, segment), :undefined) => :slope(segment, :undefined)
    (:measure(:midpoint, segment), :position(position)) => :midpoint(segment, position)
    (:measure(:squared_length, segment), :number(value)) => :squared_length(segment, whole(value))
    (:sum_of_squares(first, second), :number(value)) => :total(first, second, whole(value))
    (:sum_of_squares(_, _), _) =>
      fail Unreadable("a sum is compared with a number or with one squared length")
    (:measure(quantity, first), :measure(other, second)) if quantity == other => {
      related(quantity.when_equal, first, second).fact
    }
    (:product_of_slopes(first, second), :number(value)) if value.is_minus_one() => {
      related(:perpendicular, first, second).fact
    }
    (:product_of_slopes(first, second), :number(value)) => :product(first, second, value)
    (:product_of_slopes(_, _), _) =>
      fail Unreadable("a product of slopes is compared with a number")
    (:length(first), :length(second)) => related(:same_length, first, second).fact
    (:length(segment), :surd(value)) if value.whole_square() is some(square) =>
      :squared_length(segment, square)
    (:length(segment), :surd(value)) => :length(segment, value)
    else => fail different_kinds()
  }
}

fn whole(squared_length: Fraction) -> Integer {
  squared_length.to_integer() else fail Unreadable("a squared length here is always a whole number")
}
