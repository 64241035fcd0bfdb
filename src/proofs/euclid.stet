// The geometry that the proofs rest on, worked out from the definitions.
import /src/geometry {
  Pair, area, cross, crosses, dot, is_quadrilateral, lies_between, quadrilateral_is, roots_add_up,
  share_midpoint, sharpness, squared_distance,
}

pub proof fn length_is_positive(u: Pair) {
  claim dot(u, u) >= 0
  claim (dot(u, u) == 0) == u.is_zero()
}

pub proof fn zero_together(k: Int, m: Int, l: Int, n: Int) {
  require k != 0, l != 0, k * m == l * n
  claim (m == 0) == (n == 0)
}

// The formulas for the sine and cosine of a difference of angles, with nothing divided.
proof fn angle_between(u: Pair, v: Pair, w: Pair) {
  claim dot(u, u) * cross(v, w) == dot(u, v) * cross(u, w) - cross(u, v) * dot(u, w)
  claim dot(u, u) * dot(v, w) == dot(u, v) * dot(u, w) + cross(u, v) * cross(u, w)
}

pub proof fn never_both(u: Pair, v: Pair) {
  require not u.is_zero(), not v.is_zero()
  claim cross(u, v) != 0 or dot(u, v) != 0
}

// Parallel vectors are parallel to the same things, and perpendicular to the same things.
pub proof fn parallels_agree(u: Pair, v: Pair, w: Pair) {
  require not u.is_zero(), not v.is_zero(), cross(u, v) == 0
  claim (cross(u, w) == 0) == (cross(v, w) == 0)
  claim (dot(u, w) == 0) == (dot(v, w) == 0)

  never_both(u, v)
  angle_between(u, v, w)
}

pub proof fn perpendiculars_swap(u: Pair, v: Pair, w: Pair) {
  require not u.is_zero(), not v.is_zero(), dot(u, v) == 0
  claim (dot(u, w) == 0) == (cross(v, w) == 0)

  never_both(u, v)
  angle_between(u, v, w)
}

pub proof fn equal_squares(m: Int, n: Int) {
  require m * m == n * n
  claim m == n or m == -n
}

// By Heron's formula, three sides fix a triangle's area.
proof fn congruent_areas(a: Pair, b: Pair, c: Pair, p: Pair, q: Pair, r: Pair) {
  require squared_distance(a, b) == squared_distance(p, q)
  require squared_distance(b, c) == squared_distance(q, r)
  require squared_distance(c, a) == squared_distance(r, p)
  claim area(a, b, c) == area(p, q, r) or area(a, b, c) == -area(p, q, r)

  prove sharpness(a, b, c) == sharpness(p, q, r)

  heron(a, b, c)

  // So the two areas have the same square.
  heron(p, q, r)
}

proof fn heron(a: Pair, b: Pair, c: Pair) {
  claim area(a, b, c) * area(a, b, c)
    == squared_distance(a, b) * squared_distance(b, c) - sharpness(a, b, c) * sharpness(a, b, c)
}

// AB + BC = AC exactly when B lies on the segment AC.
pub proof fn segment_addition(a: Pair, b: Pair, c: Pair) {
  claim roots_add_up(squared_distance(a, b), squared_distance(b, c), squared_distance(a, c))
    == lies_between(a, b, c)

  prove squared_distance(a, b) + squared_distance(b, c) - squared_distance(a, c)
    == 2 * sharpness(a, b, c)

  heron(a, b, c)
}

// The law of cosines, in a form that shows that at most one angle is right or obtuse.
pub proof fn angles_of_triangle(a: Pair, b: Pair, c: Pair) {
  require area(a, b, c) != 0
  claim sharpness(c, a, b) + sharpness(a, b, c) == squared_distance(a, b)
  claim sharpness(a, b, c) + sharpness(b, c, a) == squared_distance(b, c)
  claim sharpness(b, c, a) + sharpness(c, a, b) == squared_distance(c, a)
  claim squared_distance(a, b) > 0, squared_distance(b, c) > 0, squared_distance(c, a) > 0

  length_is_positive(a.to(b))
  length_is_positive(c.to(a))
}

pub spec fn are_sides_parallel(a: Pair, b: Pair, c: Pair, d: Pair) -> Bool {
  cross(a.to(b), c.to(d)) == 0
}

// Whether sides are parallel, and whether they cross, both depend only on four triangles' areas.
pub proof fn corner_areas(a: Pair, b: Pair, c: Pair, d: Pair) {
  claim area(d, a, b) + area(b, c, d) == area(a, b, c) + area(c, d, a)
  claim are_sides_parallel(a, b, c, d) == (area(d, a, b) == area(a, b, c))
  claim are_sides_parallel(b, c, d, a) == (area(a, b, c) == area(b, c, d))
  claim area(a, b, d) == area(d, a, b), area(c, d, b) == area(b, c, d)
  claim area(b, c, a) == area(a, b, c), area(d, a, c) == area(c, d, a)
}

// It's a parallelogram exactly when its diagonals bisect each other.
pub proof fn bisecting_diagonals(a: Pair, b: Pair, c: Pair, d: Pair) {
  require is_quadrilateral(a, b, c, d)
  claim (are_sides_parallel(a, b, c, d) and are_sides_parallel(b, c, d, a))
    == share_midpoint(a, c, b, d)

  gap = Pair { x: a.x + c.x - b.x - d.x, y: a.y + c.y - b.y - d.y }
  if are_sides_parallel(a, b, c, d) and are_sides_parallel(b, c, d, a) and not gap.is_zero() {
    parallels_agree(gap, a.to(b), b.to(c))
  }
}

pub proof fn opposite_sides_equal(a: Pair, b: Pair, c: Pair, d: Pair) {
  require is_quadrilateral(a, b, c, d)
  require squared_distance(a, b) == squared_distance(c, d),
    squared_distance(b, c) == squared_distance(d, a)
  claim are_sides_parallel(a, b, c, d), are_sides_parallel(b, c, d, a)

  congruent_areas(a, b, c, c, d, a)
  congruent_areas(b, c, d, d, a, b)
  corner_areas(a, b, c, d)
}

proof fn same_or_opposite(u: Pair, v: Pair) {
  require cross(u, v) == 0, dot(u, u) == dot(v, v)
  claim u == v or (u.x == -v.x and u.y == -v.y)

  prove dot(u, v) * dot(u, v) + cross(u, v) * cross(u, v) == dot(u, u) * dot(v, v)

  equal_squares(dot(u, v), dot(u, u))
}

// Opposite sides that ran the same way, for the same length, would make the other two cross.
proof fn opposite_sides_differ(a: Pair, b: Pair, c: Pair, d: Pair) {
  require is_quadrilateral(a, b, c, d)
  claim a.to(b) != c.to(d)

  corner_areas(a, b, c, d)

  // The outline would turn one way at b and the other way at c.
  prove if a.to(b) == c.to(d) { area(b, c, d) == -area(a, b, c) }
}

pub proof fn parallel_and_equal(a: Pair, b: Pair, c: Pair, d: Pair) {
  require is_quadrilateral(a, b, c, d)
  require are_sides_parallel(a, b, c, d), squared_distance(a, b) == squared_distance(c, d)
  claim share_midpoint(a, c, b, d)

  same_or_opposite(a.to(b), c.to(d))
  opposite_sides_differ(a, b, c, d)
}

// A trapezoid has equal legs exactly when it has equal diagonals, and then it has no right angle.
pub proof fn trapezoid_legs(a: Pair, b: Pair, c: Pair, d: Pair) {
  require is_quadrilateral(a, b, c, d)
  require are_sides_parallel(a, b, c, d), not are_sides_parallel(b, c, d, a)
  claim (squared_distance(b, c) == squared_distance(d, a))
    == (squared_distance(a, c) == squared_distance(b, d))
  claim if squared_distance(b, c) == squared_distance(d, a) {
    sharpness(a, b, c) != 0 and sharpness(d, a, b) != 0
  }

  // Each of those equalities says that the sum of the legs is perpendicular to the bases.
  legs = Pair { x: c.x - b.x + d.x - a.x, y: c.y - b.y + d.y - a.y }
  base_sum = Pair { x: c.x - d.x + b.x - a.x, y: c.y - d.y + b.y - a.y }
  base_gap = a.to(b).to(d.to(c))
  opposite_sides_differ(a, b, c, d)
  parallels_agree(a.to(b), base_sum, legs)
  parallels_agree(a.to(b), base_gap, legs)

  // What the legs differ by.
  prove squared_distance(b, c) - squared_distance(d, a) == dot(base_gap, legs)

  // The same, for the diagonals.
  prove squared_distance(a, c) - squared_distance(b, d) == dot(base_sum, legs)
  if sharpness(a, b, c) == 0 { perpendiculars_swap(a.to(b), b.to(c), d.to(a)) }
}

// If ab is parallel to cd, the right angles come in pairs, at b and c or at d and a.
pub proof fn angles_between_parallels(a: Pair, b: Pair, c: Pair, d: Pair) {
  require is_quadrilateral(a, b, c, d), are_sides_parallel(a, b, c, d)
  claim (sharpness(a, b, c) == 0) == (sharpness(b, c, d) == 0)
  claim (sharpness(c, d, a) == 0) == (sharpness(d, a, b) == 0)

  parallels_agree(a.to(b), c.to(d), b.to(c))
  parallels_agree(a.to(b), c.to(d), d.to(a))
}

// Two pairs of equal adjacent sides and any parallel sides make a parallelogram.
pub proof fn kite_sides(a: Pair, b: Pair, c: Pair, d: Pair) {
  require is_quadrilateral(a, b, c, d)
  require squared_distance(a, b) == squared_distance(b, c),
    squared_distance(c, d) == squared_distance(d, a)
  claim are_sides_parallel(a, b, c, d) == are_sides_parallel(b, c, d, a)

  congruent_areas(d, a, b, d, c, b)
  corner_areas(a, b, c, d)
}

// With right angles at b and d, one pair of sides is parallel only if the other is.
pub proof fn opposite_right_angles(a: Pair, b: Pair, c: Pair, d: Pair) {
  require is_quadrilateral(a, b, c, d), sharpness(a, b, c) == 0, sharpness(c, d, a) == 0
  claim are_sides_parallel(a, b, c, d) == are_sides_parallel(b, c, d, a)

  perpendiculars_swap(b.to(c), a.to(b), c.to(d))
  perpendiculars_swap(c.to(d), d.to(a), b.to(c))
}

// The triangles on each of the other two sides are congruent, and so are equally tall.
pub proof fn equal_legs_and_diagonals(a: Pair, b: Pair, c: Pair, d: Pair) {
  require is_quadrilateral(a, b, c, d)
  require squared_distance(a, b) == squared_distance(c, d),
    squared_distance(a, c) == squared_distance(b, d)
  claim are_sides_parallel(b, c, d, a)

  congruent_areas(a, b, c, d, c, b)
  congruent_areas(d, a, b, a, d, c)
  corner_areas(a, b, c, d)
  prove area(d, c, b) == -area(b, c, d) and area(a, d, c) == -area(c, d, a)
}

// Right angles at b and d put both on the circle whose diameter is ac. A chord that's as long as
// that passes through the center.
pub proof fn two_diameters(a: Pair, b: Pair, c: Pair, d: Pair) {
  require dot(a.to(b), b.to(c)) == 0, dot(c.to(d), d.to(a)) == 0
  require squared_distance(a, c) == squared_distance(b, d)
  claim share_midpoint(a, c, b, d)

  gap = Pair { x: a.x + c.x - b.x - d.x, y: a.y + c.y - b.y - d.y }

  // The gap between the two midpoints has no length.
  prove dot(gap, gap)
    == squared_distance(a, c)
      - squared_distance(b, d)
      - 2 * dot(a.to(b), b.to(c))
      - 2 * dot(c.to(d), d.to(a))
  length_is_positive(gap)
}

pub proof fn diagonals_cross(a: Pair, b: Pair, c: Pair, d: Pair) {
  claim if is_quadrilateral(a, b, c, d) and are_sides_parallel(a, b, c, d) { crosses(a, c, b, d) }

  corner_areas(a, b, c, d)
  prove area(a, c, b) == -area(a, b, c) and area(a, c, d) == area(c, d, a)
  prove area(b, d, a) == area(d, a, b) and area(b, d, c) == -area(b, c, d)
}

// If the diagonals are parallel, the outline turns opposite ways at opposite corners, and so
// crosses itself. They are parallel if two opposite sides share a midpoint.
pub proof fn parallel_diagonals(a: Pair, b: Pair, c: Pair, d: Pair) {
  claim if cross(a.to(c), b.to(d)) == 0 { not is_quadrilateral(a, b, c, d) }
  claim if share_midpoint(a, b, c, d) { cross(a.to(c), b.to(d)) == 0 }

  corner_areas(a, b, c, d)

  // The diagonals' cross product is twice the area that the outline goes round.
  prove cross(a.to(c), b.to(d)) == area(a, b, c) + area(c, d, a)
}

pub proof fn starts_anywhere(a: Pair, b: Pair, c: Pair, d: Pair) {
  claim is_quadrilateral(a, b, c, d) == is_quadrilateral(b, c, d, a)
  claim are_sides_parallel(a, b, c, d) == are_sides_parallel(c, d, a, b)
}

pub proof fn parallelogram_facts(a: Pair, b: Pair, c: Pair, d: Pair) {
  require share_midpoint(a, c, b, d)
  claim squared_distance(a, b) == squared_distance(c, d)
  claim squared_distance(b, c) == squared_distance(d, a)
  claim (squared_distance(a, c) == squared_distance(b, d)) == (sharpness(a, b, c) == 0)
  claim (dot(a.to(c), b.to(d)) == 0) == (squared_distance(a, b) == squared_distance(b, c))
}

// Rectangles and rhombuses are defined by their angles and sides alone, but are parallelograms.
pub proof fn special_parallelograms(a: Pair, b: Pair, c: Pair, d: Pair) {
  spec parallelogram = quadrilateral_is(:parallelogram, a, b, c, d)
  claim quadrilateral_is(:rectangle, a, b, c, d) == (parallelogram and sharpness(a, b, c) == 0)
  claim quadrilateral_is(:rhombus, a, b, c, d)
    == (parallelogram and squared_distance(a, b) == squared_distance(b, c))

  if not is_quadrilateral(a, b, c, d) { return }
  bisecting_diagonals(a, b, c, d)

  if quadrilateral_is(:rhombus, a, b, c, d) { opposite_sides_equal(a, b, c, d) }
  if quadrilateral_is(:rectangle, a, b, c, d) {
    perpendiculars_swap(b.to(c), a.to(b), c.to(d))
    perpendiculars_swap(a.to(b), b.to(c), d.to(a))
  }
}

// Any three points that aren't in a row are three corners of a parallelogram.
pub proof fn fourth_corner(a: Pair, b: Pair, c: Pair, d: Pair) {
  require area(a, b, c) != 0, a.to(d) == b.to(c)
  claim quadrilateral_is(:parallelogram, a, b, c, d)

  // The outline turns at c and at a just as it does at b.
  prove area(b, c, d) == area(a, b, c) and area(d, a, b) == area(a, b, c)
}

pub proof fn kite_has_no_parallel_sides(a: Pair, b: Pair, c: Pair, d: Pair) {
  require quadrilateral_is(:kite, a, b, c, d)
  claim not are_sides_parallel(a, b, c, d), not are_sides_parallel(b, c, d, a)

  bisecting_diagonals(a, b, c, d)
  if squared_distance(a, b) == squared_distance(b, c)
      and squared_distance(c, d) == squared_distance(d, a) {
    kite_sides(a, b, c, d)
  } else {
    // The kite's axis is the other diagonal.
    kite_sides(b, c, d, a)
  }
}

// The kinds of quadrilateral overlap only where one is a special case of another.
pub proof fn kinds_of_quadrilateral(a: Pair, b: Pair, c: Pair, d: Pair) {
  spec parallelogram = quadrilateral_is(:parallelogram, a, b, c, d)
  spec trapezoid = quadrilateral_is(:trapezoid, a, b, c, d)
  spec right_trapezoid = quadrilateral_is(:right_trapezoid, a, b, c, d)
  spec has_right_angle = sharpness(a, b, c) == 0 or sharpness(c, d, a) == 0
  claim quadrilateral_is(:rectangle, a, b, c, d) == (parallelogram and has_right_angle)
  claim quadrilateral_is(:rhombus, a, b, c, d)
    == (parallelogram and squared_distance(a, b) == squared_distance(b, c))
  claim right_trapezoid == (trapezoid and has_right_angle)
  claim not (right_trapezoid and quadrilateral_is(:isosceles_trapezoid, a, b, c, d))
  claim not (quadrilateral_is(:kite, a, b, c, d) and (parallelogram or trapezoid))

  if not is_quadrilateral(a, b, c, d) { return }
  special_parallelograms(a, b, c, d)
  if are_sides_parallel(a, b, c, d) { angles_between_parallels(a, b, c, d) }
  if are_sides_parallel(b, c, d, a) { angles_between_parallels(b, c, d, a) }
  if trapezoid and are_sides_parallel(a, b, c, d) { trapezoid_legs(a, b, c, d) }
  if trapezoid and are_sides_parallel(b, c, d, a) { trapezoid_legs(b, c, d, a) }
  if quadrilateral_is(:kite, a, b, c, d) { kite_has_no_parallel_sides(a, b, c, d) }
}
