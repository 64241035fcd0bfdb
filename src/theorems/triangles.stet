// The theorems about triangles.
part of theorems

fn about_triangles() -> List<Rule> {
  about_triangle_sides() + about_triangle_angles() + about_one_angle() + about_apexes()
}

fn about_triangle_sides() -> List<Rule> {
  proof drawings.corners()

  triangle = is_a(:triangle)
  [
    of_triangles(
      "a triangle with two equal sides is isosceles",
      [triangle, same_length(:ab, :bc)],
      is_a(:isosceles),
    ),
    of_triangles(
      "a triangle with no two sides equal is scalene",
      [
        triangle,
        same_length(:ab, :bc).denied(),
        same_length(:bc, :ac).denied(),
        same_length(:ac, :ab).denied(),
      ],
      is_a(:scalene),
    ),
    of_triangles(
      "a scalene triangle has no two sides equal",
      [is_a(:scalene)],
      same_length(:ab, :bc).denied(),
    ),
    of_triangles(
      "no triangle is both scalene and isosceles",
      [is_a(:scalene)],
      is_a(:isosceles).denied(),
    ),
    of_triangles(
      "a triangle is scalene or isosceles",
      [triangle, is_a(:scalene).denied()],
      is_a(:isosceles),
    ),
    of_triangles(
      "a triangle with all sides equal is equilateral",
      [triangle, same_length(:ab, :bc), same_length(:bc, :ac)],
      is_a(:equilateral),
    ),
    of_triangles(
      "an equilateral triangle has all sides equal",
      [is_a(:equilateral)],
      same_length(:ab, :bc),
    ),
  ]
}

fn about_triangle_angles() -> List<Rule> {
  proof drawings.corners()

  triangle = is_a(:triangle)
  [
    of_triangles(
      "a triangle with two perpendicular sides is right",
      [triangle, perpendicular(:ab, :bc)],
      is_a(:right),
    ),
    of_triangles(
      "a right triangle has two perpendicular sides",
      [is_a(:right), perpendicular(:ab, :bc).denied(), perpendicular(:bc, :ac).denied()],
      perpendicular(:ac, :ab),
    ),
    of_triangles(
      "a triangle is obtuse if two sides' squares add up to less than the third's",
      [triangle, sum_against_square(:ab, :bc, :less, :ac)],
      is_a(:obtuse),
    ),
    of_triangles(
      "a triangle is acute if any two sides' squares add up to more than the third's",
      [
        triangle,
        sum_against_square(:ab, :bc, :greater, :ac),
        sum_against_square(:bc, :ac, :greater, :ab),
        sum_against_square(:ac, :ab, :greater, :bc),
      ],
      is_a(:acute),
    ),
    of_triangles("an acute triangle has no right angle", [is_a(:acute)], is_a(:right).denied()),
    of_triangles("an acute triangle has no obtuse angle", [is_a(:acute)], is_a(:obtuse).denied()),
    of_triangles("a right triangle has no obtuse angle", [is_a(:right)], is_a(:obtuse).denied()),
    of_triangles(
      "a triangle is acute, right or obtuse",
      [triangle, is_a(:right).denied(), is_a(:obtuse).denied()],
      is_a(:acute),
    ),
  ]
}

// An angle is acute if its sides' squares add up to more than the third's, and obtuse if less.
fn about_one_angle() -> List<Rule> {
  proof drawings.corners()

  acute = sum_against_square(:ab, :bc, :greater, :ac)
  obtuse = sum_against_square(:ab, :bc, :less, :ac)
  [
    of_triangles("what is greater isn't less", [acute], obtuse.denied()),
    of_triangles(
      "what is neither less nor equal is greater",
      [obtuse.denied(), sum_against_square(:ab, :bc, :equal, :ac).denied()],
      acute,
    ),
    of_triangles(
      "a triangle has at most one angle that isn't acute",
      [acute.denied()],
      sum_against_square(:bc, :ac, :greater, :ab),
    ),
    of_triangles(
      "in an obtuse triangle, two sides' squares add up to less than the third's",
      [
        is_a(:obtuse),
        sum_against_square(:bc, :ac, :less, :ab).denied(),
        sum_against_square(:ac, :ab, :less, :bc).denied(),
      ],
      obtuse,
    ),
    of_triangles("an acute triangle's angles are all acute", [is_a(:acute)], acute),
  ]
}

// Here the apex is B, either since the equal sides aren't elsewhere or since the large angle isn't.
fn about_apexes() -> List<Rule> {
  proof drawings.corners()

  right = "a right isosceles triangle's right angle is between its equal sides"
  obtuse = "an obtuse isosceles triangle's obtuse angle is between its equal sides"
  (right_isosceles, obtuse_isosceles) = (is_a(:right_isosceles), is_a(:obtuse_isosceles))
  (unequal_at_a, unequal_at_c) = (same_length(:ab, :ac).denied(), same_length(:bc, :ac).denied())
  [
    of_triangles(right, [right_isosceles, unequal_at_a, unequal_at_c], perpendicular(:ab, :bc)),
    of_triangles(
      right,
      [right_isosceles, perpendicular(:ab, :ac).denied(), perpendicular(:bc, :ac).denied()],
      same_length(:ab, :bc),
    ),
    of_triangles(
      obtuse,
      [obtuse_isosceles, unequal_at_a, unequal_at_c],
      sum_against_square(:ab, :bc, :less, :ac),
    ),
    of_triangles(
      obtuse,
      [
        obtuse_isosceles,
        sum_against_square(:ab, :ac, :less, :bc).denied(),
        sum_against_square(:bc, :ac, :less, :ab).denied(),
      ],
      same_length(:ab, :bc),
    ),
  ]
}

// These name a triangle by ruling out the alternatives.
fn about_triangles_left() -> List<Rule> {
  by_sides = "a triangle is scalene or isosceles"
  by_angles = "a triangle is acute, right or obtuse"
  [
    of_triangles(
      "three points that aren't in a row make a triangle",
      [parallel(:ab, :bc).denied()],
      is_a(:triangle),
    ),
    of_triangles(by_sides, [is_a(:acute), is_a(:acute_scalene).denied()], is_a(:acute_isosceles)),
    of_triangles(by_sides, [is_a(:right), is_a(:right_scalene).denied()], is_a(:right_isosceles)),
    of_triangles(
      by_sides,
      [is_a(:obtuse), is_a(:obtuse_scalene).denied()],
      is_a(:obtuse_isosceles),
    ),
    of_triangles(
      by_angles,
      [is_a(:scalene), is_a(:right_scalene).denied(), is_a(:obtuse_scalene).denied()],
      is_a(:acute_scalene),
    ),
    of_triangles(
      by_angles,
      [is_a(:isosceles), is_a(:right_isosceles).denied(), is_a(:obtuse_isosceles).denied()],
      is_a(:acute_isosceles),
    ),
  ]
}

fn of_triangles(reason: Str, take given: List<Statement>, take then: Statement) -> Rule {
  proved require entails(:triangles, given, then)
  proved require are_exact(given) and not then.is_rounded()

  Rule(:triangles, reason, given, then)
}
