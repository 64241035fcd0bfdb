// The textbook's theorems, which are the only reasons that an argument may rest on. Each is written
// once, for one lettering, and `rules_of` has it in every lettering and in the contrapositive.
part theorems/triangles, theorems/quadrilaterals

import ./figures { Family, Segment }
import ./meaning { entails }
import ./proofs/drawings
import ./proofs/measured_sides { suffice }
import ./proofs/settling
import ./reasoning { Knowledge }
import ./rules { Rule }
import ./shapes { Shape }
import ./statements {
  Statement, are_exact, is_a, parallel, perpendicular, related, same_length, shorter,
  sum_against_square, sum_of_lengths,
}

// Where two rules reach the same statement as quickly, a proof cites the earlier one.
pub fn rules_of(family: Family) -> List<Rule> {
  claim suffice(family, result)

  proof settling.theorems_suffice(family)
  without_repeats(family, every_reading(family))
}

pub fn every_reading(family: Family) -> List<Rule> {
  particular = match family {
    :triangles => about_triangles()
    :quadrilaterals => about_quadrilaterals()
  }

  lettered = (particular + about_corners(family)).flat_map(rule => rule.in_every_lettering())
  forward =
    lettered + about_special_cases(family) + about_segments(family) + about_what_is_left(family)
  forward.flat_map(rule => rule.with_contrapositives()) + about_lengths(family)
}

// These need no contrapositives, since nothing follows from the denial of what they're given.
fn about_lengths(family: Family) -> List<Rule> {
  about_shorter_lengths(family) + about_added_lengths(family)
}

fn about_added_lengths(family: Family) -> List<Rule> {
  proof drawings.lengths_that_add_up()

  reason = "three points are in a row if two of their distances add up to the third"
  Rule(family, reason, [sum_of_lengths(:ab, :bc, :ac)], parallel(:ab, :bc)).in_every_lettering()
}

fn about_shorter_lengths(family: Family) -> List<Rule> {
  var rules = Rule(
    family,
    "in a triangle, the angle opposite the shorter of two sides is acute",
    [shorter(:ac, :ab)],
    sum_against_square(:ab, :bc, :greater, :ac),
  ).in_every_lettering()
  for first in family.segments() {
    for second in family.segments().filter(second => second != first) {
      differ = same_length(first, second).denied()
      rules.push(Rule(family, "what is shorter isn't equal", [shorter(first, second)], differ))
      for third in family.segments().filter(third => third != first and third != second) {
        rules.push(
          Rule(
            family,
            "what is shorter than the shorter of two lengths is shorter than the other",
            [shorter(first, second), shorter(second, third)],
            shorter(first, third),
          )
        )
      }
    }
  }

  rules
}

// These go from what a figure isn't to what it is. They come last, since a direct proof is clearer.
fn about_what_is_left(family: Family) -> List<Rule> {
  match family {
    :triangles => about_triangles_left()
    :quadrilaterals => about_quadrilaterals_left()
  }
}

// Leaves out a rule if an earlier one reaches its conclusion from no more. A symmetrical theorem
// reads the same from several corners, and a deduction would try every copy.
fn without_repeats(family: Family, rules: [Rule]) -> List<Rule> {
  claim every knowledge: Knowledge {
    if knowledge.obeys(family, result) { knowledge.obeys(family, rules) }
  }

  var kept = List<Rule>(), places = Map<Statement, List<Size>>()
  for rule in rules {
    edit rivals = places.get_or_insert(rule.then, [])
    if rivals.any(at => covers(kept[at], rule)) { continue }
    rivals.push(kept.size)
    kept.push(rule)
  }

  kept
}

fn covers(earlier: Rule, rule: Rule) -> Bool {
  earlier.given.all(needed => rule.given.has(needed))
    and earlier.family == rule.family
    and earlier.then == rule.then
}

// What holds where two sides meet, in either family.
fn about_corners(family: Family) -> List<Rule> {
  proof drawings.corners()

  right_sum = sum_against_square(:ab, :bc, :equal, :ac)
  [
    Rule(
      family,
      "no three corners of {family.shape.with_article()} are in a row",
      [is_a(family.shape)],
      parallel(:ab, :bc).denied(),
    ),
    Rule(
      family,
      "lines through one point with one slope are one line",
      [parallel(:ab, :ac)],
      parallel(:ab, :bc),
    ),
    Rule(
      family,
      "lines through one point with one slope are one line",
      [parallel(:ab, :bc)],
      parallel(:ab, :ac),
    ),
    Rule(family, "the converse of Pythagoras' theorem", [right_sum], perpendicular(:ab, :bc)),
    Rule(family, "Pythagoras' theorem", [perpendicular(:ab, :bc)], right_sum),
    Rule(
      family,
      "what is less isn't equal",
      [sum_against_square(:ab, :bc, :less, :ac)],
      right_sum.denied(),
    ),
    Rule(
      family,
      "what is greater isn't equal",
      [sum_against_square(:ab, :bc, :greater, :ac)],
      right_sum.denied(),
    ),
    Rule(
      family,
      "an isosceles triangle's base angles are acute",
      [same_length(:ab, :ac)],
      sum_against_square(:ab, :bc, :greater, :ac),
    ),
  ]
}

fn about_special_cases(family: Family) -> List<Rule> {
  var rules = List<Rule>()
  for shape in Shape.all.filter(shape => shape.is_kind_of(family.shape)) {
    for parent in shape.parents {
      proof drawings.special_case(shape, parent)
      rules.push(
        Rule(family, "every {shape.title} is {parent.with_article()}", [is_a(shape)], is_a(parent))
      )
    }

    if shape.parents is [one, other] {
      reason =
        "what is both {one.with_article()} and {other.with_article()} is {shape.with_article()}"
      rules.push(Rule(family, reason, [is_a(one), is_a(other)], is_a(shape)))
    }
  }

  rules
}

fn about_segments(family: Family) -> List<Rule> {
  var rules = List<Rule>()
  for first in family.segments() {
    for second in family.segments().filter(second => second != first) {
      proof drawings.two_lines(first, second)
      rules.push(
        Rule(
          family,
          "parallel lines aren't perpendicular",
          [parallel(first, second)],
          perpendicular(first, second).denied(),
        )
      )
      for third in family.segments().filter(third => third != first and third != second) {
        rules.append(about_three_segments(family, first, second, third))
      }
    }
  }

  rules
}

fn about_three_segments(
  family: Family,
  first: Segment,
  middle: Segment,
  last: Segment,
) -> List<Rule> {
  proof drawings.three_lines(first, middle, last)

  [
    Rule(
      family,
      "lines parallel to the same line are parallel",
      [parallel(first, middle), parallel(middle, last)],
      parallel(first, last),
    ),
    Rule(
      family,
      "lines perpendicular to the same line are parallel",
      [perpendicular(first, middle), perpendicular(middle, last)],
      parallel(first, last),
    ),
    Rule(
      family,
      "a line perpendicular to one of two parallel lines is perpendicular to the other",
      [perpendicular(first, middle), parallel(middle, last)],
      perpendicular(first, last),
    ),
    Rule(
      family,
      "lengths equal to the same length are equal",
      [same_length(first, middle), same_length(middle, last)],
      same_length(first, last),
    ),
  ]
}
