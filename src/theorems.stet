// The textbook's theorems, which are the only reasons that an argument may rest on. Each is written
// once, for one lettering, and `all_rules` has it from every corner and in the contrapositive.
import ./figures { Family, Segment }
import ./rules { Rule }
import ./shapes { Shape }
import ./statements { Statement, is_a, parallel, perpendicular, same_length, sum }

// Where two rules reach the same statement as quickly, a proof cites the earlier one.
pub const all_rules: List<Rule> = gather_rules()

fn gather_rules() -> List<Rule> {
  lettered = about_triangle_sides()
    + about_triangle_angles()
    + Family.all.flat_map(family => about_corners(family))
  unlettered = Family.all.flat_map(family => about_special_cases(family) + about_segments(family))
  (lettered.flat_map(rule => rule.from_each_corner()) + unlettered).flat_map(
    rule => rule.with_contrapositives()
  )
}

fn about_triangle_sides() -> List<Rule> {
  triangle = is_a(:triangle)
  [
    of_triangles(
      "a triangle with two equal sides is isosceles",
      [triangle, same_length(:ab, :bc)],
      is_a(:isosceles),
    ),
    of_triangles(
      "a triangle with no two sides equal is scalene",
      [
        triangle,
        same_length(:ab, :bc).denied(),
        same_length(:bc, :ac).denied(),
        same_length(:ac, :ab).denied(),
      ],
      is_a(:scalene),
    ),
    of_triangles(
      "a scalene triangle has no two sides equal",
      [is_a(:scalene)],
      same_length(:ab, :bc).denied(),
    ),
    of_triangles(
      "no triangle is both scalene and isosceles",
      [is_a(:scalene)],
      is_a(:isosceles).denied(),
    ),
    of_triangles(
      "a triangle is scalene or isosceles",
      [triangle, is_a(:scalene).denied()],
      is_a(:isosceles),
    ),
    of_triangles(
      "an equilateral triangle has all sides equal",
      [is_a(:equilateral)],
      same_length(:ab, :bc),
    ),
  ]
}

fn about_triangle_angles() -> List<Rule> {
  triangle = is_a(:triangle)
  [
    of_triangles(
      "a triangle with two perpendicular sides is right",
      [triangle, perpendicular(:ab, :bc)],
      is_a(:right),
    ),
    of_triangles(
      "a right triangle has two perpendicular sides",
      [is_a(:right), perpendicular(:ab, :bc).denied(), perpendicular(:bc, :ac).denied()],
      perpendicular(:ac, :ab),
    ),
    of_triangles(
      "an angle is obtuse if the square opposite it is more than the other two",
      [triangle, sum(:ab, :bc, :less, :ac)],
      is_a(:obtuse),
    ),
    of_triangles(
      "a triangle is acute if each side's square is less than the other two",
      [
        triangle,
        sum(:ab, :bc, :greater, :ac),
        sum(:bc, :ac, :greater, :ab),
        sum(:ac, :ab, :greater, :bc),
      ],
      is_a(:acute),
    ),
    of_triangles("an acute triangle has no right angle", [is_a(:acute)], is_a(:right).denied()),
    of_triangles("an acute triangle has no obtuse angle", [is_a(:acute)], is_a(:obtuse).denied()),
    of_triangles("a right triangle has no obtuse angle", [is_a(:right)], is_a(:obtuse).denied()),
  ]
}

// What holds where two sides meet, in either family.
fn about_corners(family: Family) -> List<Rule> {
  outline = is_a(family.shape)
  right_sum = sum(:ab, :bc, :equal, :ac)
  [
    Rule(
      family,
      "no three corners of {family.shape.with_article()} are in a row",
      [outline],
      parallel(:ab, :bc).denied(),
    ),
    Rule(
      family,
      "lines through one point with one slope are one line",
      [parallel(:ab, :ac)],
      parallel(:ab, :bc),
    ),
    Rule(
      family,
      "lines through one point with one slope are one line",
      [parallel(:ab, :bc)],
      parallel(:ab, :ac),
    ),
    Rule(
      family,
      "the converse of Pythagoras' theorem",
      [outline, right_sum],
      perpendicular(:ab, :bc),
    ),
    Rule(family, "Pythagoras' theorem", [perpendicular(:ab, :bc)], right_sum),
    Rule(family, "what is less isn't equal", [sum(:ab, :bc, :less, :ac)], right_sum.denied()),
    Rule(family, "what is greater isn't equal", [sum(:ab, :bc, :greater, :ac)], right_sum.denied()),
  ]
}

fn about_special_cases(family: Family) -> List<Rule> {
  var rules = List<Rule>()
  for shape in Shape.all.filter(shape => shape.is_kind_of(family.shape)) {
    for parent in shape.parents {
      rules.push(
        Rule(family, "every {shape.title} is {parent.with_article()}", [is_a(shape)], is_a(parent))
      )
    }

    if shape.parents is [one, other] {
      reason = "{one.with_article()} that's also {other.with_article()} is {shape.with_article()}"
      rules.push(Rule(family, reason, [is_a(one), is_a(other)], is_a(shape)))
    }
  }

  rules
}

fn about_segments(family: Family) -> List<Rule> {
  var rules = List<Rule>()
  for first in family.segments() {
    for second in family.segments().filter(second => second != first) {
      rules.push(
        Rule(
          family,
          "parallel lines aren't perpendicular",
          [parallel(first, second)],
          perpendicular(first, second).denied(),
        )
      )
      for third in family.segments().filter(third => third != first and third != second) {
        rules.append(about_three_segments(family, first, second, third))
      }
    }
  }

  rules
}

fn about_three_segments(
  family: Family,
  first: Segment,
  middle: Segment,
  last: Segment,
) -> List<Rule> {
  [
    Rule(
      family,
      "lines parallel to the same line are parallel",
      [parallel(first, middle), parallel(middle, last)],
      parallel(first, last),
    ),
    Rule(
      family,
      "lines perpendicular to the same line are parallel",
      [perpendicular(first, middle), perpendicular(middle, last)],
      parallel(first, last),
    ),
    Rule(
      family,
      "a line perpendicular to one of two parallel lines is perpendicular to the other",
      [perpendicular(first, middle), parallel(middle, last)],
      perpendicular(first, last),
    ),
    Rule(
      family,
      "lengths equal to the same length are equal",
      [same_length(first, middle), same_length(middle, last)],
      same_length(first, last),
    ),
  ]
}

fn of_triangles(reason: Str, take given: List<Statement>, take then: Statement) -> Rule {
  Rule(:triangles, reason, given, then)
}
