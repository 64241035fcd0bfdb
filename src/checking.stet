// Measures a figure, and decides whether a statement about it is true.
import big { Integer }
import ./figures { Figure, Segment }
import ./fractions { midpoint_of, slope_of }
import ./lengths { lengths_add_up }
import ./meaning { all_hold, drawing_of, fact_holds, holds, relation_holds }
import ./plane { midpoints_match, segments_cross }
import ./statements { Fact, Relation, Statement, is_a, order_of, related }

pub fn is_true(statement: Statement, figure: Figure) -> Bool {
  claim result == holds(statement, drawing_of(figure))

  is_fact(statement.fact, figure) == statement.is_so
}

// Returns the statement if it's true, and otherwise its denial.
pub fn as_it_is(statement: Statement, figure: Figure) -> Statement {
  claim holds(result, drawing_of(figure)) and result.fact == statement.fact

  statement.only_if(is_true(statement, figure))
}

fn is_fact(fact: Fact, figure: Figure) -> Bool {
  claim result == fact_holds(fact, drawing_of(figure))

  match fact {
    :slope(segment, slope) => slope.is_slope_of(figure.vector(segment))
    :product(first, second, value) =>
      value.is_product_of_slopes(figure.vector(first), figure.vector(second))
    :squared_length(segment, value) => figure.vector(segment).squared_length().compare(value) == 0
    :length(segment, value) => value.is_root_of(figure.vector(segment).squared_length())
    :rounded_length(segment, value) => value.is_root_of(figure.vector(segment).squared_length())
    :midpoint(segment, position) =>
      position.is_midpoint_of(figure.point(segment.from), figure.point(segment.to))
    :sum_of_squares(first, second, value) => total_of(first, second, figure).compare(value) == 0
    :related(relation, first, second) => are_related(relation, first, second, figure)
    :shorter(first, second) => figure.vector(first).is_shorter_than(figure.vector(second))
    :sum_against_square(first, second, order, third) =>
      order_of(total_of(first, second, figure), figure.vector(third).squared_length()) == order
    :sum_of_lengths(first, second, third) => lengths_add_up(
      figure.vector(first).squared_length(),
      figure.vector(second).squared_length(),
      figure.vector(third).squared_length(),
    )
    :shape(shape) => figure.kind() is some(kind) and kind.is_kind_of(shape)
  }
}

fn total_of(first: Segment, second: Segment, figure: Figure) -> Integer {
  figure.vector(first).squared_length().add(figure.vector(second).squared_length())
}

fn are_related(relation: Relation, first: Segment, second: Segment, figure: Figure) -> Bool {
  claim result == relation_holds(relation, first, second, drawing_of(figure))

  (u, v) = (figure.vector(first), figure.vector(second))
  (p, q) = (figure.point(first.from), figure.point(first.to))
  (r, s) = (figure.point(second.from), figure.point(second.to))
  match relation {
    :parallel => u.is_parallel_to(v)
    :perpendicular => u.is_perpendicular_to(v)
    :same_length => u.is_as_long_as(v)
    :same_midpoint => midpoints_match(p, q, r, s)
    :crossing => segments_cross(p, q, r, s)
  }
}

// The three things that a student works out about a segment.
pub table Quantity | when_equal: Relation {
  slope            | :parallel
  squared_length   | :same_length
  midpoint         | :same_midpoint
}

// Whether the statement says what this quantity is, for this segment.
pub spec fn gives(statement: Statement, quantity: Quantity, segment: Segment) -> Bool {
  statement.is_so and match statement.fact {
    :slope(measured, _) => quantity is :slope and measured == segment
    :squared_length(measured, _) => quantity is :squared_length and measured == segment
    :midpoint(measured, _) => quantity is :midpoint and measured == segment
    else => false
  }
}

// Returns the true statement of a quantity's value.
pub fn measure(quantity: Quantity, segment: Segment, figure: Figure) -> Statement {
  claim gives(result, quantity, segment)
  claim holds(result, drawing_of(figure))

  fact: Fact = match quantity {
    :slope => :slope(segment, slope_of(figure.vector(segment)))
    :squared_length => :squared_length(segment, figure.vector(segment).squared_length())
    :midpoint =>
      :midpoint(segment, midpoint_of(figure.point(segment.from), figure.point(segment.to)))
  }

  Statement { fact }
}

pub fn measure_all(quantity: Quantity, segments: [Segment], figure: Figure) -> List<Statement> {
  claim all_hold(result, drawing_of(figure))
  claim result.size == segments.size
  claim every at, segment in segments { gives(result[at], quantity, segment) }

  segments.map(segment => measure(quantity, segment, figure))
}

pub spec fn is_crossing(statement: Statement, figure: Figure) -> Bool {
  figure.family() is :quadrilaterals
    and (statement == related(:crossing, :ab, :cd) or statement == related(:crossing, :bc, :da))
    and holds(statement, drawing_of(figure))
}

// Returns a statement for each pair of sides that cross.
pub fn crossings(figure: Figure) -> List<Statement> {
  claim every statement: Statement { result.has(statement) == is_crossing(statement, figure) }
  claim all_hold(result, drawing_of(figure))

  if figure.family() is :triangles { return [] }
  [related(:crossing, :ab, :cd), related(:crossing, :bc, :da)].filter(
    crossing => is_true(crossing, figure)
  )
}

// What anyone may assume: that the outline is a triangle or a quadrilateral, if it is one.
pub spec fn is_given(statement: Statement, figure: Figure) -> Bool {
  statement == is_a(figure.family().shape) and holds(statement, drawing_of(figure))
}

pub fn givens(figure: Figure) -> List<Statement> {
  claim all_hold(result, drawing_of(figure))
  claim every statement: Statement { result.has(statement) == is_given(statement, figure) }

  if figure.kind() is none { [] } else { [is_a(figure.family().shape)] }
}
