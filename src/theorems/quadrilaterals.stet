// The theorems about quadrilaterals.
part of theorems

fn about_quadrilaterals() -> List<Rule> {
  about_parallelograms()
    + about_special_parallelograms()
    + about_trapezoids()
    + about_special_trapezoids()
    + about_kites()
    + about_congruent_halves()
    + about_other_outlines()
}

fn about_parallelograms() -> List<Rule> {
  proof drawings.parallelograms()

  quadrilateral = is_a(:quadrilateral)
  parallelogram = is_a(:parallelogram)
  [
    of_quadrilaterals(
      "a quadrilateral with both pairs of opposite sides parallel is a parallelogram",
      [quadrilateral, parallel(:ab, :cd), parallel(:bc, :da)],
      parallelogram,
    ),
    of_quadrilaterals(
      "a quadrilateral with both pairs of opposite sides equal is a parallelogram",
      [quadrilateral, same_length(:ab, :cd), same_length(:bc, :da)],
      parallelogram,
    ),
    of_quadrilaterals(
      "a quadrilateral with two sides both parallel and equal is a parallelogram",
      [quadrilateral, parallel(:ab, :cd), same_length(:ab, :cd)],
      parallelogram,
    ),
    of_quadrilaterals(
      "a quadrilateral whose diagonals bisect each other is a parallelogram",
      [quadrilateral, related(:same_midpoint, :ac, :bd)],
      parallelogram,
    ),
    of_quadrilaterals(
      "a parallelogram's opposite sides are parallel",
      [parallelogram],
      parallel(:ab, :cd),
    ),
    of_quadrilaterals(
      "a parallelogram's opposite sides are equal",
      [parallelogram],
      same_length(:ab, :cd),
    ),
    of_quadrilaterals(
      "a parallelogram's diagonals bisect each other",
      [parallelogram],
      related(:same_midpoint, :ac, :bd),
    ),
  ]
}

fn about_special_parallelograms() -> List<Rule> {
  proof drawings.parallelograms()

  parallelogram = is_a(:parallelogram)
  rectangle = is_a(:rectangle)
  rhombus = is_a(:rhombus)
  [
    of_quadrilaterals(
      "a parallelogram with a right angle is a rectangle",
      [parallelogram, perpendicular(:ab, :bc)],
      rectangle,
    ),
    of_quadrilaterals(
      "a parallelogram with equal diagonals is a rectangle",
      [parallelogram, same_length(:ac, :bd)],
      rectangle,
    ),
    of_quadrilaterals("a rectangle has four right angles", [rectangle], perpendicular(:ab, :bc)),
    of_quadrilaterals("a rectangle's diagonals are equal", [rectangle], same_length(:ac, :bd)),
    of_quadrilaterals(
      "a quadrilateral with four equal sides is a rhombus",
      [is_a(:quadrilateral), same_length(:ab, :bc), same_length(:bc, :cd), same_length(:cd, :da)],
      rhombus,
    ),
    of_quadrilaterals(
      "a parallelogram with two adjacent sides equal is a rhombus",
      [parallelogram, same_length(:ab, :bc)],
      rhombus,
    ),
    of_quadrilaterals(
      "a parallelogram with perpendicular diagonals is a rhombus",
      [parallelogram, perpendicular(:ac, :bd)],
      rhombus,
    ),
    of_quadrilaterals("a rhombus has four equal sides", [rhombus], same_length(:ab, :bc)),
    of_quadrilaterals(
      "a rhombus's diagonals are perpendicular",
      [rhombus],
      perpendicular(:ac, :bd),
    ),
    of_quadrilaterals(
      "a rhombus with a right angle is a square",
      [rhombus, perpendicular(:ab, :bc)],
      is_a(:square),
    ),
  ]
}

fn about_trapezoids() -> List<Rule> {
  proof drawings.trapezoids()

  trapezoid = is_a(:trapezoid)
  isosceles = is_a(:isosceles_trapezoid)
  right = is_a(:right_trapezoid)
  bases = parallel(:ab, :cd)
  [
    of_quadrilaterals(
      "a quadrilateral with exactly one pair of parallel sides is a trapezoid",
      [is_a(:quadrilateral), bases, parallel(:bc, :da).denied()],
      trapezoid,
    ),
    of_quadrilaterals(
      "a trapezoid has a pair of parallel sides",
      [trapezoid, parallel(:bc, :da).denied()],
      bases,
    ),
    of_quadrilaterals(
      "a trapezoid has only one pair of parallel sides",
      [trapezoid],
      is_a(:parallelogram).denied(),
    ),
    of_quadrilaterals(
      "a trapezoid with equal legs is isosceles",
      [trapezoid, bases, same_length(:bc, :da)],
      isosceles,
    ),
    of_quadrilaterals(
      "a trapezoid with equal diagonals is isosceles",
      [trapezoid, same_length(:ac, :bd)],
      isosceles,
    ),
    of_quadrilaterals(
      "an isosceles trapezoid's legs are equal",
      [isosceles, bases],
      same_length(:bc, :da),
    ),
    of_quadrilaterals(
      "an isosceles trapezoid's diagonals are equal",
      [isosceles],
      same_length(:ac, :bd),
    ),
    of_quadrilaterals(
      "a trapezoid with a right angle is a right trapezoid",
      [trapezoid, perpendicular(:ab, :bc)],
      right,
    ),
    of_quadrilaterals(
      "a right trapezoid has a leg that's perpendicular to its bases",
      [right, bases, perpendicular(:ab, :da).denied()],
      perpendicular(:ab, :bc),
    ),
    of_quadrilaterals("an isosceles trapezoid has no right angle", [isosceles], right.denied()),
  ]
}

// These let one step rule a trapezoid out, with no need to know which sides would be its bases.
fn about_special_trapezoids() -> List<Rule> {
  proof drawings.trapezoids()
  proof drawings.unknown_bases()

  isosceles = is_a(:isosceles_trapezoid)
  right = is_a(:right_trapezoid)
  (right_at_b, right_at_d) = (perpendicular(:ab, :bc), perpendicular(:cd, :da))
  equal_pair = same_length(:ab, :cd)
  one_of_two = "just one of a right trapezoid's opposite angles is right"
  [
    of_quadrilaterals(
      "a trapezoid with two opposite sides equal is isosceles",
      [is_a(:trapezoid), equal_pair],
      isosceles,
    ),
    of_quadrilaterals(
      "a trapezoid hasn't two pairs of equal adjacent sides",
      [is_a(:trapezoid), same_length(:ab, :bc)],
      same_length(:cd, :da).denied(),
    ),
    of_quadrilaterals(
      "an isosceles trapezoid has two opposite sides equal",
      [isosceles, equal_pair.denied()],
      same_length(:bc, :da),
    ),
    of_quadrilaterals(
      "an isosceles trapezoid's unequal opposite sides are its bases",
      [isosceles, equal_pair.denied()],
      parallel(:ab, :cd),
    ),
    of_quadrilaterals(
      "an isosceles trapezoid has no right angle",
      [isosceles],
      right_at_b.denied(),
    ),
    of_quadrilaterals(
      "a right trapezoid's opposite sides aren't equal",
      [right],
      equal_pair.denied(),
    ),
    of_quadrilaterals(
      "a right trapezoid's diagonals aren't equal",
      [right],
      same_length(:ac, :bd).denied(),
    ),
    of_quadrilaterals(one_of_two, [right, right_at_b], right_at_d.denied()),
    of_quadrilaterals(one_of_two, [right, right_at_b.denied()], right_at_d),
  ]
}

fn about_kites() -> List<Rule> {
  proof drawings.kites()

  quadrilateral = is_a(:quadrilateral)
  kite = is_a(:kite)
  one_pair = same_length(:ab, :bc)
  other_pair = same_length(:cd, :da)
  [
    of_quadrilaterals(
      "a quadrilateral with two pairs of equal adjacent sides, not all equal, is a kite",
      [quadrilateral, one_pair, other_pair, same_length(:bc, :cd).denied()],
      kite,
    ),
    of_quadrilaterals(
      "each side of a kite is equal to one beside it",
      [kite, one_pair.denied()],
      same_length(:bc, :cd),
    ),
    of_quadrilaterals("a kite has two pairs of equal adjacent sides", [kite, one_pair], other_pair),
    of_quadrilaterals(
      "a kite's opposite sides aren't equal",
      [kite],
      same_length(:ab, :cd).denied(),
    ),
    of_quadrilaterals("a kite has no parallel sides", [kite], parallel(:ab, :cd).denied()),
    of_quadrilaterals("a kite's diagonals are perpendicular", [kite], perpendicular(:ac, :bd)),
    of_quadrilaterals(
      "two points each equidistant from a segment's ends lie on its perpendicular bisector",
      [one_pair, other_pair],
      perpendicular(:ac, :bd),
    ),
    of_quadrilaterals(
      "a point on a segment's perpendicular bisector is equidistant from its ends",
      [one_pair, perpendicular(:ac, :bd)],
      other_pair,
    ),
  ]
}

fn about_congruent_halves() -> List<Rule> {
  proof drawings.congruent_halves()

  quadrilateral = is_a(:quadrilateral)
  (right_at_b, right_at_d) = (perpendicular(:ab, :bc), perpendicular(:cd, :da))
  equal_diagonals = same_length(:ac, :bd)
  hypotenuse_leg = "right triangles with one hypotenuse and an equal leg are congruent"
  [
    of_quadrilaterals(
      "if the diagonals are equal and so are two opposite sides, the other two are parallel",
      [quadrilateral, same_length(:ab, :cd), equal_diagonals],
      parallel(:bc, :da),
    ),
    of_quadrilaterals(
      hypotenuse_leg,
      [right_at_b, right_at_d, same_length(:ab, :cd)],
      same_length(:bc, :da),
    ),
    of_quadrilaterals(
      hypotenuse_leg,
      [right_at_b, right_at_d, same_length(:ab, :da)],
      same_length(:bc, :cd),
    ),
    of_quadrilaterals(
      "two opposite right angles and equal diagonals make both diagonals diameters of one circle",
      [quadrilateral, right_at_b, right_at_d, equal_diagonals],
      related(:same_midpoint, :ac, :bd),
    ),
  ]
}

fn about_other_outlines() -> List<Rule> {
  proof drawings.convex_outlines()
  proof drawings.crossed_outlines()

  quadrilateral = is_a(:quadrilateral)
  irregular = is_a(:irregular)
  [
    of_quadrilaterals(
      "a quadrilateral with no parallel sides that isn't a kite is irregular",
      [
        quadrilateral,
        parallel(:ab, :cd).denied(),
        parallel(:bc, :da).denied(),
        is_a(:kite).denied(),
      ],
      irregular,
    ),
    of_quadrilaterals(
      "an irregular quadrilateral has no parallel sides",
      [irregular],
      parallel(:ab, :cd).denied(),
    ),
    of_quadrilaterals("an irregular quadrilateral isn't a kite", [irregular], is_a(:kite).denied()),
    of_quadrilaterals(
      "an irregular quadrilateral hasn't two pairs of equal adjacent sides",
      [irregular, same_length(:ab, :bc)],
      same_length(:cd, :da).denied(),
    ),
    of_quadrilaterals(
      "a quadrilateral with two parallel sides is convex, so its diagonals cross",
      [quadrilateral, parallel(:ab, :cd)],
      related(:crossing, :ac, :bd),
    ),
    of_quadrilaterals(
      "a quadrilateral's sides don't cross",
      [quadrilateral],
      related(:crossing, :ab, :cd).denied(),
    ),
    of_quadrilaterals(
      "a quadrilateral's opposite sides don't meet, so they have different midpoints",
      [quadrilateral],
      related(:same_midpoint, :ab, :cd).denied(),
    ),
    of_quadrilaterals(
      "a quadrilateral's diagonals aren't parallel",
      [quadrilateral],
      parallel(:ac, :bd).denied(),
    ),
  ]
}

// Every quadrilateral is just one of a parallelogram, a trapezoid, a kite and an irregular one.
fn about_quadrilaterals_left() -> List<Rule> {
  proof drawings.kites()

  (trapezoid, kite, irregular) = (is_a(:trapezoid), is_a(:kite), is_a(:irregular))
  [
    of_quadrilaterals("a kite has no parallel sides", [kite], trapezoid.denied()),
    of_quadrilaterals(
      "an irregular quadrilateral has no parallel sides",
      [irregular],
      trapezoid.denied(),
    ),
    of_quadrilaterals(
      "a quadrilateral that's no parallelogram, trapezoid or kite is irregular",
      [is_a(:quadrilateral), is_a(:parallelogram).denied(), trapezoid.denied(), kite.denied()],
      irregular,
    ),
  ]
}

fn of_quadrilaterals(reason: Str, take given: List<Statement>, take then: Statement) -> Rule {
  proved require entails(:quadrilaterals, given, then)
  proved require are_exact(given) and not then.is_rounded()

  Rule(:quadrilaterals, reason, given, then)
}
