// Lettering the same outline another way changes nothing that can be said about it. Joining the
// same points in another order changes only which shape they make.
part of rules

// The same points, with the letters moved.
spec fn redrawn(drawing: Drawing, relabeling: Relabeling) -> Drawing {
  Drawing { family, a, b, c, d } = drawing
  match (family, relabeling) {
    (_, :flip) => Drawing { family, a: c, b, c: a, d }
    (_, :swap) => Drawing { family, a: b, b: a, c, d }
    (:triangles, :turn) => Drawing { family, a: b, b: c, c: a, d }
    (:quadrilaterals, :turn) => Drawing { family, a: b, b: c, c: d, d: a }
  }
}

// Whether the two segments have the same ends, in either order.
spec fn coincide(segment: Segment, drawing: Drawing, twin: Segment, other: Drawing) -> Bool {
  (p, q) = (drawing.at(segment.from), drawing.at(segment.to))
  (r, s) = (other.at(twin.from), other.at(twin.to))
  (p == r and q == s) or (p == s and q == r)
}

proof fn reversal_changes_nothing(p: Pair, q: Pair, r: Pair, s: Pair) {
  claim dot(q.to(p), q.to(p)) == dot(p.to(q), p.to(q))
  claim cross(q.to(p), r.to(s)) == -cross(p.to(q), r.to(s))
  claim cross(p.to(q), s.to(r)) == -cross(p.to(q), r.to(s))
  claim dot(q.to(p), r.to(s)) == -dot(p.to(q), r.to(s))
  claim dot(p.to(q), s.to(r)) == -dot(p.to(q), r.to(s))
  claim area(q, p, r) == -area(p, q, r), area(q, p, s) == -area(p, q, s)
}

proof fn same_values(segment: Segment, drawing: Drawing, twin: Segment, other: Drawing) {
  require coincide(segment, drawing, twin, other)
  claim drawing.squared_length(segment) == other.squared_length(twin)
  claim every slope: Slope {
    fact_holds(:slope(segment, slope), drawing) == fact_holds(:slope(twin, slope), other)
  }

  claim every position: Position {
    fact_holds(:midpoint(segment, position), drawing)
      == fact_holds(:midpoint(twin, position), other)
  }
}

proof fn same_relations(
  relation: Relation,
  first: Segment,
  second: Segment,
  drawing: Drawing,
  first_twin: Segment,
  second_twin: Segment,
  other: Drawing,
) {
  require coincide(first, drawing, first_twin, other), coincide(second, drawing, second_twin, other)
  claim relation_holds(relation, first, second, drawing)
    == relation_holds(relation, first_twin, second_twin, other)

  (p, q) = (drawing.at(first.from), drawing.at(first.to))
  (r, s) = (drawing.at(second.from), drawing.at(second.to))
  reversal_changes_nothing(p, q, r, s)
  reversal_changes_nothing(r, s, p, q)
}

proof fn same_triangle(shape: Shape, a: Pair, b: Pair, c: Pair) {
  claim triangle_is(shape, a, b, c) == triangle_is(shape, b, c, a)
  claim triangle_is(shape, a, b, c) == triangle_is(shape, c, b, a)
}

proof fn same_quadrilateral(shape: Shape, a: Pair, b: Pair, c: Pair, d: Pair) {
  claim quadrilateral_is(shape, a, b, c, d) == quadrilateral_is(shape, b, c, d, a)
  claim quadrilateral_is(shape, a, b, c, d) == quadrilateral_is(shape, c, b, a, d)
}

proof fn same_meaning(statement: Statement, drawing: Drawing, relabeling: Relabeling) {
  require relabeling is not :swap or statement.fact is not :shape(_)
  claim holds(relabeled(statement, drawing.family, relabeling), drawing)
    == holds(statement, redrawn(drawing, relabeling))

  other = redrawn(drawing, relabeling)
  prove every segment: Segment {
    coincide(image(drawing.family, relabeling, segment), drawing, segment, other)
  }

  match statement.fact {
    :slope(segment, _)
      | :squared_length(segment, _)
      | :length(segment, _)
      | :rounded_length(segment, _)
      | :midpoint(segment, _) =>
        same_values(image(drawing.family, relabeling, segment), drawing, segment, other)
    :related(relation, first, second) => same_relations(
      relation,
      image(drawing.family, relabeling, first),
      image(drawing.family, relabeling, second),
      drawing,
      first,
      second,
      other,
    )
    :sum_of_squares(first, second, _) | :product(first, second, _) | :shorter(first, second) => {
      same_values(image(drawing.family, relabeling, first), drawing, first, other)
    }
    :sum_against_square(first, second, _, third) | :sum_of_lengths(first, second, third) => {
      same_values(image(drawing.family, relabeling, first), drawing, first, other)
      same_values(image(drawing.family, relabeling, second), drawing, second, other)
      same_values(image(drawing.family, relabeling, third), drawing, third, other)
    }
    :shape(shape) => {
      same_triangle(shape, drawing.a, drawing.b, drawing.c)
      same_quadrilateral(shape, drawing.a, drawing.b, drawing.c, drawing.d)
    }
  }
}
