// Euclid's facts, restated for every drawing, which is the form that a rule's proof needs.
import /src/figures { Segment, Vertex }
import /src/fractions { Fraction, Position, Slope }
import /src/geometry {
  Pair, area, cross, crosses, dot, is_quadrilateral, lies_between, quadrilateral_is, share_midpoint,
  sharpness, squared_distance,
}
import /src/meaning { Drawing, fact_holds, has_slope, is_quotient, relation_holds }
import /src/shapes { Shape }
import ./euclid { are_sides_parallel }

pub spec fn corner_facts(a: Pair, b: Pair, c: Pair) -> Bool {
  (area(a, b, c) == 0) == (cross(a.to(b), a.to(c)) == 0)
    and sharpness(a, b, c) == -dot(a.to(b), b.to(c))
    and sharpness(b, c, a) == dot(b.to(c), a.to(c))
    and sharpness(c, a, b) == dot(a.to(b), a.to(c))
    and squared_distance(c, a) == squared_distance(a, c)
    and squared_distance(a, b) + squared_distance(b, c) - squared_distance(a, c)
      == 2 * sharpness(a, b, c)
    and squared_distance(b, c) + squared_distance(a, c) - squared_distance(a, b)
      == 2 * sharpness(b, c, a)
    and squared_distance(a, c) + squared_distance(a, b) - squared_distance(b, c)
      == 2 * sharpness(c, a, b)
    and squared_distance(a, b) >= 0
    and squared_distance(b, c) >= 0
    and squared_distance(a, c) >= 0
    and (squared_distance(a, b) == 0) == (a == b)
    and (squared_distance(b, c) == 0) == (b == c)
    and (squared_distance(a, c) == 0) == (a == c)
}

pub proof fn corners() {
  claim every drawing: Drawing { corner_facts(drawing.a, drawing.b, drawing.c) } by {
    euclid.length_is_positive(drawing.a.to(drawing.b))
    euclid.length_is_positive(drawing.b.to(drawing.c))
    euclid.length_is_positive(drawing.a.to(drawing.c))
  }
}

spec fn joins(segment: Segment, one: Vertex, other: Vertex) -> Bool {
  (segment.from, segment.to) == (one, other) or (segment.from, segment.to) == (other, one)
}

// For any three of the points, PQ + QR = PR exactly when Q lies on the segment PR.
pub proof fn adding_up_is_lying_between(
  drawing: Drawing,
  p: Vertex,
  q: Vertex,
  r: Vertex,
  pq: Segment,
  qr: Segment,
  pr: Segment,
) {
  require joins(pq, p, q), joins(qr, q, r), joins(pr, p, r)
  claim fact_holds(:sum_of_lengths(pq, qr, pr), drawing)
    == lies_between(drawing.at(p), drawing.at(q), drawing.at(r))

  euclid.segment_addition(drawing.at(p), drawing.at(q), drawing.at(r))
}

pub proof fn lengths_that_add_up() {
  claim every drawing: Drawing {
    if fact_holds(:sum_of_lengths(:ab, :bc, :ac), drawing) {
      area(drawing.a, drawing.b, drawing.c) == 0
    }
  } by {
    euclid.segment_addition(drawing.a, drawing.b, drawing.c)
  }
}

pub spec fn parallelogram_facts(a: Pair, b: Pair, c: Pair, d: Pair) -> Bool {
  parallelogram = quadrilateral_is(:parallelogram, a, b, c, d)
  (ab, bc) = (squared_distance(a, b), squared_distance(b, c))
  (cd, da) = (squared_distance(c, d), squared_distance(d, a))
  right_angle = dot(a.to(b), b.to(c)) == 0
  if is_quadrilateral(a, b, c, d) {
    parallelogram == share_midpoint(a, c, b, d)
      and parallelogram == (ab == cd and bc == da)
      and parallelogram == (ab == cd and are_sides_parallel(a, b, c, d))
      and quadrilateral_is(:rectangle, a, b, c, d) == (parallelogram and right_angle)
      and quadrilateral_is(:rectangle, a, b, c, d)
        == (parallelogram and squared_distance(a, c) == squared_distance(b, d))
      and quadrilateral_is(:rhombus, a, b, c, d) == (parallelogram and ab == bc)
      and quadrilateral_is(:rhombus, a, b, c, d) == (parallelogram and dot(a.to(c), b.to(d)) == 0)
  } else {
    true
  }
}

proof fn one_parallelogram(a: Pair, b: Pair, c: Pair, d: Pair) {
  claim parallelogram_facts(a, b, c, d)

  if not is_quadrilateral(a, b, c, d) { return }
  euclid.bisecting_diagonals(a, b, c, d)
  euclid.special_parallelograms(a, b, c, d)
  if squared_distance(a, b) == squared_distance(c, d) {
    if squared_distance(b, c) == squared_distance(d, a) { euclid.opposite_sides_equal(a, b, c, d) }
    if are_sides_parallel(a, b, c, d) { euclid.parallel_and_equal(a, b, c, d) }
  }
}

pub proof fn parallelograms() {
  claim every drawing: Drawing {
    parallelogram_facts(drawing.a, drawing.b, drawing.c, drawing.d)
  } by {
    one_parallelogram(drawing.a, drawing.b, drawing.c, drawing.d)
  }
}

pub spec fn trapezoid_facts(a: Pair, b: Pair, c: Pair, d: Pair) -> Bool {
  trapezoid = quadrilateral_is(:trapezoid, a, b, c, d)
  isosceles = quadrilateral_is(:isosceles_trapezoid, a, b, c, d)
  right = quadrilateral_is(:right_trapezoid, a, b, c, d)
  (right_a, right_b) = (dot(a.to(b), d.to(a)) == 0, dot(a.to(b), b.to(c)) == 0)
  isosceles == (trapezoid and squared_distance(a, c) == squared_distance(b, d))
    and not (isosceles and right)
    and right_b == (sharpness(a, b, c) == 0)
    and (not (right and are_sides_parallel(a, b, c, d)) or right_a or right_b)
}

proof fn one_trapezoid(a: Pair, b: Pair, c: Pair, d: Pair) {
  claim trapezoid_facts(a, b, c, d)

  if not quadrilateral_is(:trapezoid, a, b, c, d) { return }
  euclid.kinds_of_quadrilateral(a, b, c, d)
  if are_sides_parallel(a, b, c, d) {
    euclid.trapezoid_legs(a, b, c, d)
    euclid.angles_between_parallels(a, b, c, d)
  } else {
    euclid.trapezoid_legs(b, c, d, a)
  }
}

pub proof fn trapezoids() {
  claim every drawing: Drawing { trapezoid_facts(drawing.a, drawing.b, drawing.c, drawing.d) } by {
    one_trapezoid(drawing.a, drawing.b, drawing.c, drawing.d)
  }
}

pub spec fn unknown_base_facts(a: Pair, b: Pair, c: Pair, d: Pair) -> Bool {
  trapezoid = quadrilateral_is(:trapezoid, a, b, c, d)
  (ab, bc) = (squared_distance(a, b), squared_distance(b, c))
  (cd, da) = (squared_distance(c, d), squared_distance(d, a))
  (right_b, right_d) = (dot(a.to(b), b.to(c)) == 0, dot(c.to(d), d.to(a)) == 0)
  not trapezoid
    or (not (ab == cd and are_sides_parallel(a, b, c, d))
      and not (bc == da and are_sides_parallel(b, c, d, a))
      and not (ab == bc and cd == da)
      and not (right_b and right_d)
      and quadrilateral_is(:right_trapezoid, a, b, c, d) == (right_b or right_d))
}

proof fn one_with_unknown_bases(a: Pair, b: Pair, c: Pair, d: Pair) {
  claim unknown_base_facts(a, b, c, d)

  if not quadrilateral_is(:trapezoid, a, b, c, d) { return }
  euclid.kinds_of_quadrilateral(a, b, c, d)
  one_parallelogram(a, b, c, d)
  one_parallelogram(b, c, d, a)

  if sharpness(a, b, c) == 0 and sharpness(c, d, a) == 0 {
    euclid.opposite_right_angles(a, b, c, d)
  }
}

pub proof fn unknown_bases() {
  claim every drawing: Drawing {
    unknown_base_facts(drawing.a, drawing.b, drawing.c, drawing.d)
  } by {
    one_with_unknown_bases(drawing.a, drawing.b, drawing.c, drawing.d)
  }
}

pub spec fn congruence_facts(a: Pair, b: Pair, c: Pair, d: Pair) -> Bool {
  (ab, bc) = (squared_distance(a, b), squared_distance(b, c))
  (cd, da) = (squared_distance(c, d), squared_distance(d, a))
  both_right = dot(a.to(b), b.to(c)) == 0 and dot(c.to(d), d.to(a)) == 0
  equal_diagonals =
    is_quadrilateral(a, b, c, d) and squared_distance(a, c) == squared_distance(b, d)
  (not both_right or ab + bc == cd + da)
    and (not (equal_diagonals and ab == cd) or are_sides_parallel(b, c, d, a))
    and (not (equal_diagonals and both_right) or share_midpoint(a, c, b, d))
}

proof fn one_pair_of_halves(a: Pair, b: Pair, c: Pair, d: Pair) {
  claim congruence_facts(a, b, c, d)

  both_right = dot(a.to(b), b.to(c)) == 0 and dot(c.to(d), d.to(a)) == 0

  if not is_quadrilateral(a, b, c, d) or squared_distance(a, c) != squared_distance(b, d) { return }
  if squared_distance(a, b) == squared_distance(c, d) {
    euclid.equal_legs_and_diagonals(a, b, c, d)
  }

  if both_right { euclid.two_diameters(a, b, c, d) }
}

pub proof fn congruent_halves() {
  claim every drawing: Drawing { congruence_facts(drawing.a, drawing.b, drawing.c, drawing.d) } by {
    one_pair_of_halves(drawing.a, drawing.b, drawing.c, drawing.d)
  }
}

pub proof fn convex_outlines() {
  claim every drawing: Drawing {
    Drawing { a, b, c, d, .. } = drawing
    if is_quadrilateral(a, b, c, d) and are_sides_parallel(a, b, c, d) { crosses(a, c, b, d) }
  } by {
    euclid.diagonals_cross(drawing.a, drawing.b, drawing.c, drawing.d)
  }

  claim every drawing: Drawing {
    Drawing { a, b, c, d, .. } = drawing
    if quadrilateral_is(:rhombus, a, b, c, d) { are_sides_parallel(a, b, c, d) }
  } by {
    euclid.special_parallelograms(drawing.a, drawing.b, drawing.c, drawing.d)
  }
}

pub proof fn crossed_outlines() {
  claim every drawing: Drawing {
    Drawing { a, b, c, d, .. } = drawing
    if is_quadrilateral(a, b, c, d) {
      cross(a.to(c), b.to(d)) != 0 and not share_midpoint(a, b, c, d)
    }
  } by {
    euclid.parallel_diagonals(drawing.a, drawing.b, drawing.c, drawing.d)
  }
}

pub spec fn kite_facts(a: Pair, b: Pair, c: Pair, d: Pair) -> Bool {
  2 * dot(a.to(c), b.to(d))
      == squared_distance(b, c)
        - squared_distance(a, b)
        + squared_distance(d, a)
        - squared_distance(c, d)
    and not (quadrilateral_is(:kite, a, b, c, d) and are_sides_parallel(a, b, c, d))
    and not (quadrilateral_is(:kite, a, b, c, d) and quadrilateral_is(:trapezoid, a, b, c, d))
}

pub proof fn kites() {
  claim every drawing: Drawing { kite_facts(drawing.a, drawing.b, drawing.c, drawing.d) } by {
    euclid.kinds_of_quadrilateral(drawing.a, drawing.b, drawing.c, drawing.d)
  }
}

pub proof fn special_case(shape: Shape, parent: Shape) {
  require shape.parents.has(parent)
  claim every drawing: Drawing {
    if fact_holds(:shape(shape), drawing) { fact_holds(:shape(parent), drawing) }
  } by {
    euclid.special_parallelograms(drawing.a, drawing.b, drawing.c, drawing.d)
    if area(drawing.a, drawing.b, drawing.c) != 0 {
      euclid.angles_of_triangle(drawing.a, drawing.b, drawing.c)
    }
  }
}

pub proof fn three_lines(first: Segment, middle: Segment, last: Segment) {
  claim every drawing: Drawing {
    (u, v, w) = (drawing.along(first), drawing.along(middle), drawing.along(last))
    if not u.is_zero() and not v.is_zero() and not w.is_zero() { line_facts(u, v, w) }
  } by {
    one_set_of_lines(drawing.along(first), drawing.along(middle), drawing.along(last))
  }
}

pub spec fn line_facts(u: Pair, v: Pair, w: Pair) -> Bool {
  (not (cross(u, v) == 0 and cross(v, w) == 0) or cross(u, w) == 0)
    and (not (dot(u, v) == 0 and dot(v, w) == 0) or cross(u, w) == 0)
    and (not (dot(u, v) == 0 and cross(v, w) == 0) or dot(u, w) == 0)
}

proof fn one_set_of_lines(u: Pair, v: Pair, w: Pair) {
  claim if not u.is_zero() and not v.is_zero() and not w.is_zero() { line_facts(u, v, w) }

  if u.is_zero() or v.is_zero() or w.is_zero() { return }
  if dot(u, v) == 0 { euclid.perpendiculars_swap(v, u, w) }
  if cross(v, w) == 0 { euclid.parallels_agree(v, w, u) }
}

// Two segments are parallel or perpendicular exactly when their slopes' directions are.
pub proof fn two_slopes(first: Segment, m: Slope, second: Segment, n: Slope) {
  claim every drawing: Drawing {
    if has_slope(drawing.along(first), m) and has_slope(drawing.along(second), n) {
      relation_holds(:parallel, first, second, drawing) == (cross(m.exact(), n.exact()) == 0)
        and relation_holds(:perpendicular, first, second, drawing)
          == (dot(m.exact(), n.exact()) == 0)
    }
  } by {
    (u, v) = (drawing.along(first), drawing.along(second))
    slope_gives_direction(u, m)
    euclid.parallels_agree(u, m.exact(), v)
    euclid.parallels_agree(v, n.exact(), m.exact())
  }
}

proof fn slope_gives_direction(along: Pair, slope: Slope) {
  claim not slope.exact().is_zero()
  claim has_slope(along, slope) == (not along.is_zero() and cross(along, slope.exact()) == 0)
}

pub proof fn shared_slope(first: Segment, second: Segment, slope: Slope) {
  claim every drawing: Drawing {
    if has_slope(drawing.along(first), slope)
        and relation_holds(:parallel, first, second, drawing) {
      has_slope(drawing.along(second), slope)
    }
  }
}

pub proof fn turned_slope(first: Segment, m: Slope, second: Segment, n: Slope) {
  require has_slope(Pair { x: -m.exact().y, y: m.exact().x }, n)
  claim every drawing: Drawing {
    if has_slope(drawing.along(first), m)
        and relation_holds(:perpendicular, first, second, drawing) {
      has_slope(drawing.along(second), n)
    }
  } by {
    (u, v) = (drawing.along(first), drawing.along(second))
    euclid.parallels_agree(u, m.exact(), v)
  }
}

pub proof fn multiplied_slopes(first: Segment, second: Segment, value: Fraction) {
  claim every drawing: Drawing {
    if fact_holds(:product(first, second, value), drawing) {
      relation_holds(:perpendicular, first, second, drawing) == is_quotient(value, -1, 1)
    }
  } by {
    (u, v) = (drawing.along(first), drawing.along(second))
    (above, below) = (value.numerator.value(), value.denominator.value())
    euclid.zero_together(below, dot(u, v), u.x * v.x, above + below)
  }
}

pub proof fn two_midpoints(first: Segment, p: Position, second: Segment, q: Position) {
  claim every drawing: Drawing {
    if fact_holds(:midpoint(first, p), drawing) and fact_holds(:midpoint(second, q), drawing) {
      relation_holds(:same_midpoint, first, second, drawing)
        == (are_equal(p.x, q.x) and are_equal(p.y, q.y))
    }
  } by {
    (a, b) = (drawing.at(first.from), drawing.at(first.to))
    (c, d) = (drawing.at(second.from), drawing.at(second.to))
    two_halves(p.x, a.x + b.x, q.x, c.x + d.x)
    two_halves(p.y, a.y + b.y, q.y, c.y + d.y)
  }
}

pub spec fn are_equal(p: Fraction, q: Fraction) -> Bool {
  is_quotient(p, q.numerator.value(), q.denominator.value())
}

proof fn two_halves(p: Fraction, m: Int, q: Fraction, n: Int) {
  require is_quotient(p, m, 2), is_quotient(q, n, 2)
  claim (m == n) == are_equal(p, q)

  (below_p, below_q) = (p.denominator.value(), q.denominator.value())
  gap = p.numerator.value() * below_q - q.numerator.value() * below_p
  euclid.zero_together(2, gap, below_p * below_q, m - n)
}

pub proof fn two_lines(first: Segment, second: Segment) {
  claim every drawing: Drawing {
    not (relation_holds(:parallel, first, second, drawing)
      and relation_holds(:perpendicular, first, second, drawing))
  }
}
