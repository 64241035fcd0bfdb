import big { Integer }
import ./checking { Quantity, measure }
import ./figures { Segment }
import ./fractions { Position, divide }
import ./read_conclusions { read_conclusion }
import ./read_points { read_figure }
import ./read_steps { read_step }
import ./samples { shapes_of }
import ./statements { Fact, Order, Relation, is_a, related, sum_against_square }
import ./theorems { rules_of }

test "whatever a proof can say reads back as the same statement" {
  figure = read_figure(each("P(0,0) Q(5,0) R(3,3) S(0,2)", "X(0,0) Y(0,-1) Z(3,5)"))
  var stated = rules_of(figure.family()).map(rule => rule.then)
  for segment in figure.family().segments() {
    for quantity in Quantity.all { stated.push(measure(quantity, segment, figure)) }
  }

  // No theorem denies that one length is shorter than another, and a student can't either.
  deniable = stated.filter(statement => statement.fact is not :shorter(_, _))
  for statement in stated + deniable.map(statement => statement.denied()) {
    line = worded(statement, figure)
    read = if statement.fact is :shape(_) {
      read_conclusion(line, figure)
    } else {
      read_step(line, figure).stated
    }

    expect read == [statement]
  }
}

test "every statement with no value in it reads back, whether or not a proof could say it" {
  figure = read_figure("D(0,0) X(5,0) A(3,3) C(0,2)")
  for first in Segment.all {
    for second in Segment.all {
      var stated = Relation.all.map(relation => related(relation, first, second))
      for third in Segment.all {
        stated += Order.all.map(order => sum_against_square(first, second, order, third))
      }

      for statement in stated + stated.map(statement => statement.denied()) {
        expect read_step(worded(statement, figure), figure).stated == [statement]
      }
    }
  }
}

test "every value reads back" (
  first: Segment,
  second: Segment,
  top: Int,
  bottom: Int,
  is_so: Bool,
) {
  figure = read_figure("D(0,0) X(5,0) A(3,3) C(0,2)")
  (above, below) = (Integer.from_int(top), Integer.from_int(bottom))
  ratio = divide(above, below) else return
  other = divide(below.add_int(1), below) else return
  facts: List<Fact> = [
    :slope(first, :defined(ratio)),
    :squared_length(first, above),
    :sum_of_squares(first, second, above),
    :midpoint(first, Position { x: ratio, y: other }),
  ]
  for statement in facts.map(fact => Statement { fact, is_so }) {
    expect read_step(worded(statement, figure), figure).stated == [statement]
  }
}

test "a length is printed as it was written" {
  figure = read_figure("0,0 4,0 0,3")
  line =
    each("AB = 5/2", "AB != -5", "AB = √(3/2)", "AB + BC = AC", "AB ≈ 7", "AB ≈ 7.10", "AB ≈ -0.05")
  expect all_worded(read_step(line, figure).stated, figure) == line
}

test "every conclusion reads back" {
  figure = read_figure(each("D(0,0) X(5,0) A(3,3) C(0,2)", "X(0,0) Y(0,-1) Z(3,5)"))
  family = figure.family()
  var stated = shapes_of(family).map(shape => is_a(shape))
  for first in family.segments() {
    for second in family.segments() {
      if first != second and first.shares_an_end_with(second) {
        stated.push(related(:parallel, first, second))
      }
    }
  }

  for statement in stated + stated.map(statement => statement.denied()) {
    expect read_conclusion(worded_as_conclusion(statement, figure), figure) == [statement]
  }
}

expect listed(["x"]) == "x"
expect listed(["x", "y", "z"]) == "x, y and z"
