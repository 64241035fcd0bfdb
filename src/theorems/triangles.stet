// The theorems about triangles.
part of theorems

fn about_triangles() -> List<Rule> { about_triangle_sides() + about_triangle_angles() }

fn about_triangle_sides() -> List<Rule> {
  proof drawings.corners()

  triangle = is_a(:triangle)
  [
    of_triangles(
      "a triangle with two equal sides is isosceles",
      [triangle, same_length(:ab, :bc)],
      is_a(:isosceles),
    ),
    of_triangles(
      "a triangle with no two sides equal is scalene",
      [
        triangle,
        same_length(:ab, :bc).denied(),
        same_length(:bc, :ac).denied(),
        same_length(:ac, :ab).denied(),
      ],
      is_a(:scalene),
    ),
    of_triangles(
      "a scalene triangle has no two sides equal",
      [is_a(:scalene)],
      same_length(:ab, :bc).denied(),
    ),
    of_triangles(
      "no triangle is both scalene and isosceles",
      [is_a(:scalene)],
      is_a(:isosceles).denied(),
    ),
    of_triangles(
      "a triangle is scalene or isosceles",
      [triangle, is_a(:scalene).denied()],
      is_a(:isosceles),
    ),
    of_triangles(
      "an equilateral triangle has all sides equal",
      [is_a(:equilateral)],
      same_length(:ab, :bc),
    ),
  ]
}

fn about_triangle_angles() -> List<Rule> {
  proof drawings.corners()

  triangle = is_a(:triangle)
  [
    of_triangles(
      "a triangle with two perpendicular sides is right",
      [triangle, perpendicular(:ab, :bc)],
      is_a(:right),
    ),
    of_triangles(
      "a right triangle has two perpendicular sides",
      [is_a(:right), perpendicular(:ab, :bc).denied(), perpendicular(:bc, :ac).denied()],
      perpendicular(:ac, :ab),
    ),
    of_triangles(
      "a triangle is obtuse if two sides' squares add up to less than the third's",
      [triangle, sum(:ab, :bc, :less, :ac)],
      is_a(:obtuse),
    ),
    of_triangles(
      "a triangle is acute if any two sides' squares add up to more than the third's",
      [
        triangle,
        sum(:ab, :bc, :greater, :ac),
        sum(:bc, :ac, :greater, :ab),
        sum(:ac, :ab, :greater, :bc),
      ],
      is_a(:acute),
    ),
    of_triangles("an acute triangle has no right angle", [is_a(:acute)], is_a(:right).denied()),
    of_triangles("an acute triangle has no obtuse angle", [is_a(:acute)], is_a(:obtuse).denied()),
    of_triangles("a right triangle has no obtuse angle", [is_a(:right)], is_a(:obtuse).denied()),
  ]
}

fn of_triangles(reason: Str, take given: List<Statement>, take then: Statement) -> Rule {
  proved require entails(:triangles, given, then)

  Rule(:triangles, reason, given, then)
}
