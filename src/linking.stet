// Turns a chain of terms into the statements that it makes about the figure.
part proofs/terms

import big { Integer }
import ./figures { Segment }
import ./fractions { Fraction }
import ./lengths { Surd }
import ./meaning { Drawing, all_hold, fact_holds, holds, is_in_order }
import ./products { have_slopes, product_equal_to }
import ./read_chains { Chain, Comparison, Ending, equals }
import ./read_terms { Term }
import ./read_working { misplaced_root }
import ./refusals { Refusal }
import ./statements {
  Fact, Order, Statement, are_measurements, perpendicular, related, sum_against_square,
}

// Returns the chain's terms, in forms that can be compared with one another.
pub fn terms_of(chain: Chain) -> List<Term> {
  if chain.has_length() { return chain.parts.map(part => as_length(part.term)) }
  if chain.has_root() { fail misplaced_root() }
  chain.parts.map(part => copy part.term)
}

// Returns the term in a form that can be compared with a length.
fn as_length(term: Term) -> Term {
  match term {
    :length(_) | :surd(_) => term
    :number(number) => :surd(Surd.equal_to(number))
    :measure(:squared_length, _) | :sum_of_squares(_, _) =>
      fail Refusal("a length can't be compared with a squared length, so square both or neither")
    else => fail different_kinds()
  }
}

fn different_kinds() -> Refusal {
  Refusal("those are different kinds of thing, so they can't be compared")
}

// Compares each term with the first that's about the figure. In a chain of equals signs, that says
// the same as comparing each with the next.
pub fn link_terms(terms: [Term], comparison: Comparison) -> List<Statement> {
  proved require terms.size == 2 or (terms.size > 2 and comparison == equals)

  claim if succeeds { are_measurements(result) }

  // The statements say no more than the line does, and no less, of any points at all.
  claim every drawing: Drawing {
    if succeeds and every term in terms { has_directions(term, drawing) } {
      all_hold(result, drawing) == chain_holds(terms, comparison, drawing)
    }
  }

  subject = subject_of(terms)
  var stated = List<Statement>()
  for at in 0..terms.size {
    invariant every drawing: Drawing {
      if every term in terms { has_directions(term, drawing) }
          and value_of(terms[subject], drawing) is not :nonsense {
        all_hold(stated, drawing) == every done in 0..at {
          done == subject or link_holds(terms, done, subject, comparison, drawing)
        }
      }
    }

    if at != subject { stated.push(linked(terms, at, subject, comparison)) }
  }

  prove every drawing: Drawing {
    star_holds(terms, subject, comparison, drawing) == chain_holds(terms, comparison, drawing)
  } by {
    star_is_chain(terms, subject, comparison, drawing)
  }

  prove every drawing: Drawing {
    if value_of(terms[subject], drawing) is :nonsense {
      not chain_holds(terms, comparison, drawing)
    }
  }

  if terms[subject] is :product_of_slopes(first, second) {
    return have_slopes(first, second) + stated
  }

  stated
}

// Returns what a chain's ending says of its subject.
pub fn link_ending(subject: Term, ending: Ending) -> Statement {
  match (subject, ending) {
    (:length(segment), :rounded(value)) => Statement { fact: :rounded_length(segment, value) }
    (:product_of_slopes(first, second), :not_minus_one(_)) => perpendicular(first, second).denied()
    else => fail different_kinds()
  }
}

// Returns the place of the term that the others are compared with.
pub fn subject_of(terms: [Term]) -> Size {
  terms.find_where(term => term is :measure(_, _) | :length(_))
    else terms.find_where(term => term is :product_of_slopes(_, _) | :sum_of_squares(_, _))
    else fail no_subject()
}

pub fn no_subject() -> Refusal {
  Refusal("compare with a slope, a midpoint or a squared length")
}

pub fn linked(terms: [Term], at: Size, subject: Size, comparison: Comparison) -> Statement {
  require at < terms.size, subject < terms.size, at != subject
  claim if succeeds { result.fact is not :shape(_) }
  claim every drawing: Drawing {
    if succeeds
        and has_directions(terms[at], drawing)
        and has_directions(terms[subject], drawing)
        and value_of(terms[subject], drawing) is not :nonsense {
      holds(result, drawing) == link_holds(terms, at, subject, comparison, drawing)
    }
  }

  order = if at < subject { comparison.order } else { comparison.order.reversed() }
  fact = compared(terms[at], order, terms[subject])
  if fact is :shorter(_, _) and not comparison.is_so {
    fail Refusal("two lengths, or two squared lengths, are compared with =, !=, < or >")
  }

  Statement { fact, is_so: comparison.is_so }
}

fn compared(term: Term, order: Order, subject: Term) -> Fact {
  claim every drawing: Drawing {
    (left, right) = (value_of(term, drawing), value_of(subject, drawing))
    if succeeds
        and has_directions(term, drawing)
        and has_directions(subject, drawing)
        and right is not :nonsense {
      left is not :nonsense and fact_holds(result, drawing) == are_in_order(left, order, right)
    }
  }

  if (term, subject) is (:sum_of_squares(first, second), :measure(:squared_length, third)) {
    return sum_against_square(first, second, order, third).fact
  }

  if order != :equal {
    return match (term, subject) {
      (:length(first), :length(second))
        | (:measure(:squared_length, first), :measure(:squared_length, second)) => if order
            is :less {
              :shorter(first, second)
            } else {
              :shorter(second, first)
            }
      (_, :length(_)) => fail Refusal("a length is compared with a value by = or !=")
      else => fail Refusal("< and > compare a sum of two squared lengths with a third")
    }
  }

  match (subject, term) {
    (:measure(:slope, segment), :number(ratio)) => :slope(segment, :defined(ratio))
    (:measure(:slope, segment), :undefined) => :slope(segment, :undefined)
    (:measure(:midpoint, segment), :position(position)) => :midpoint(segment, position)
    (:measure(:squared_length, segment), :number(value)) => :squared_length(segment, whole(value))
    (:sum_of_squares(first, second), :number(value)) => :sum_of_squares(first, second, whole(value))
    (:sum_of_squares(_, _), _) =>
      fail Refusal("a sum is compared with a number or with one squared length")
    (:measure(quantity, first), :measure(other, second)) if quantity == other => {
      related(quantity.when_equal, first, second).fact
    }
    (:product_of_slopes(first, second), :number(value)) => product_equal_to(first, second, value)
    (:product_of_slopes(_, _), _) => fail Refusal("a product of slopes is compared with a number")
    (:length(first), :length(second)) => related(:same_length, first, second).fact
    (:length(segment), :surd(value)) if value.whole_square() is some(square) =>
      :squared_length(segment, square)
    (:length(segment), :surd(value)) => :length(segment, value)
    else => fail different_kinds()
  }
}

fn whole(squared_length: Fraction) -> Integer {
  squared_length.to_integer() else fail Refusal("a squared length here is always a whole number")
}
