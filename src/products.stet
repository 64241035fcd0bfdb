// What a line about a product of slopes states, and how much of that it proves.
//
// A vertical segment has no slope to multiply, even if it's perpendicular to the other. So every
// such line also states that neither segment is vertical, and is wrong if one is. That's a reason
// only if the product is compared with -1 alone, which is the textbook's test for a right angle
// between two lines that have slopes. Teachers are told that another number proves no more than
// "they aren't perpendicular" does, so there it's only presumed.
//
//     The product    What the line proves
//     = -1           They're perpendicular, and neither is vertical.
//     != -1          They aren't perpendicular, and neither is vertical.
//     = 2            They aren't perpendicular.
//     = 2 != -1      The same.
//     != 2           Nothing.
//
// The difference can change a mark, since "BC isn't vertical" and "slope AB = 0" rule out a right
// angle at B.
import ./figures { Segment }
import ./fractions { Fraction }
import ./read_terms { Term }
import ./statements { Fact, Statement, is_not_vertical, not_vertical, perpendicular }

pub fn product_equal_to(first: Segment, second: Segment, value: Fraction) -> Fact {
  if value.is_minus_one() {
    perpendicular(first, second).fact
  } else {
    :product(first, second, value)
  }
}

pub fn have_slopes(first: Segment, second: Segment) -> List<Statement> {
  [not_vertical(first), not_vertical(second)]
}

// Returns what a chain states without proving it. The subject is one of its terms.
pub fn presumed_by(subject: Term, terms: [Term]) -> List<Statement> {
  claim every statement in result { is_not_vertical(statement) }

  :product_of_slopes(first, second) = subject else return []
  is_right_angle_test = terms.all(term => term is not :number(value) or value.is_minus_one())
  if is_right_angle_test { [] } else { have_slopes(first, second) }
}
