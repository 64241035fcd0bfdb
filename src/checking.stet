// Measures a figure, and decides whether a statement about it is true.
import ./figures { Figure, Segment }
import ./fractions { Position, midpoint_of, slope_of }
import ./plane { segments_cross }
import ./statements { Fact, Relation, Statement, is_a, order_of, related }

pub fn is_true(statement: Statement, figure: Figure) -> Bool {
  is_fact(statement.fact, figure) == statement.is_so
}

fn is_fact(fact: Fact, figure: Figure) -> Bool {
  match fact {
    :slope(segment, slope) => figure.vector(segment).is_parallel_to(slope.direction())
    :squared_length(segment, value) => figure.vector(segment).squared_length().compare(value) == 0
    :midpoint(segment, position) => is_midpoint(position, segment, figure)
    :related(relation, first, second) => are_related(relation, first, second, figure)
    :sum(first, second, order, third) => {
      sum = figure.vector(first).squared_length().add(figure.vector(second).squared_length())
      order_of(sum, figure.vector(third).squared_length()) == order
    }
    :shape(shape) => figure.kind() is some(kind) and kind.is_kind_of(shape)
  }
}

fn is_midpoint(position: Position, segment: Segment, figure: Figure) -> Bool {
  position.equals(midpoint_of(figure.point(segment.from), figure.point(segment.to)))
}

fn are_related(relation: Relation, first: Segment, second: Segment, figure: Figure) -> Bool {
  (p, q) = (figure.point(first.from), figure.point(first.to))
  (r, s) = (figure.point(second.from), figure.point(second.to))
  match relation {
    :parallel => p.to(q).is_parallel_to(r.to(s))
    :perpendicular => p.to(q).is_perpendicular_to(r.to(s))
    :same_length => p.to(q).is_as_long_as(r.to(s))
    :same_midpoint => midpoint_of(p, q).equals(midpoint_of(r, s))
    :crossing => segments_cross(p, q, r, s)
  }
}

// The three things that a student works out about a segment.
pub table Quantity | when_equal: Relation {
  slope            | :parallel
  squared_length   | :same_length
  midpoint         | :same_midpoint
}

// Returns the true statement of a quantity's value.
pub fn measure(quantity: Quantity, segment: Segment, figure: Figure) -> Statement {
  fact: Fact = match quantity {
    :slope => :slope(segment, slope_of(figure.vector(segment)))
    :squared_length => :squared_length(segment, figure.vector(segment).squared_length())
    :midpoint =>
      :midpoint(segment, midpoint_of(figure.point(segment.from), figure.point(segment.to)))
  }

  Statement { fact }
}

pub fn measure_all(quantity: Quantity, segments: [Segment], figure: Figure) -> List<Statement> {
  segments.map(segment => measure(quantity, segment, figure))
}

// Returns a statement for each pair of sides that cross.
pub fn crossings(figure: Figure) -> List<Statement> {
  if figure.family() is :triangles { return [] }
  [related(:crossing, :ab, :cd), related(:crossing, :bc, :da)].filter(
    crossing => is_true(crossing, figure)
  )
}

// What anyone may assume: that the outline is a triangle or a quadrilateral, if it is one.
pub fn givens(figure: Figure) -> List<Statement> {
  if figure.kind() is none { [] } else { [is_a(figure.family().shape)] }
}
