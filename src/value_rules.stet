// The rules that compare worked-out values, as when two slopes of 3/4 make two lines parallel, and
// that put equals for equals. None of them solves an equation for a value that nobody wrote.
import ./figures { Family, Segment }
import ./geometry { roots_add_up }
import ./lengths { lengths_add_up }
import ./proofs/drawings
import ./reasoning { Knowledge }
import ./rules { Rule }
import ./statements {
  Fact, Statement, order_of, related, shorter, sum_against_square, sum_of_lengths,
}

pub spec fn name_no_shape(rules: [Rule]) -> Bool {
  every rule in rules { rule.then.fact is not :shape(_) }
}

// Whether it's known how two slopes compare, or two squared lengths, and which of those is less.
pub spec fn has_compared(knowledge: Knowledge, one: Fact, other: Fact) -> Bool {
  match (one, other) {
    (:slope(first, _), :slope(second, _)) => knowledge.decides(
      related(:parallel, first, second).fact
    ) and knowledge.decides(related(:perpendicular, first, second).fact)
    (:squared_length(first, m), :squared_length(second, n)) => knowledge.decides(
      related(:same_length, first, second).fact
    )
      and (m.value() >= n.value() or knowledge.has(shorter(first, second)))
      and (n.value() >= m.value() or knowledge.has(shorter(second, first)))
    else => true
  }
}

// Whether it's known how the sum of two squared lengths compares with a third.
pub spec fn has_added(knowledge: Knowledge, one: Fact, other: Fact, total: Fact) -> Bool {
  match (one, other, total) {
    (:squared_length(first, _), :squared_length(second, _), :squared_length(third, _)) =>
      knowledge.has(sum_against_square(first, second, :less, third))
        or knowledge.has(sum_against_square(first, second, :equal, third))
        or knowledge.has(sum_against_square(first, second, :greater, third))
    else => true
  }
}

// Whether it's known that the lengths themselves add up, if they do.
pub spec fn has_added_roots(knowledge: Knowledge, one: Fact, other: Fact, total: Fact) -> Bool {
  match (one, other, total) {
    (:squared_length(first, a), :squared_length(second, b), :squared_length(third, c)) =>
      not roots_add_up(a.value(), b.value(), c.value())
        or knowledge.has(sum_of_lengths(first, second, third))
    else => true
  }
}

pub spec fn has_compared_and_added(
  knowledge: Knowledge,
  one: Fact,
  other: Fact,
  values: [Fact],
) -> Bool {
  has_compared(knowledge, one, other) and every total in values {
    has_added(knowledge, one, other, total) and has_added_roots(knowledge, one, other, total)
  }
}

pub spec fn applies(knowledge: Knowledge, family: Family, rules: [Rule], values: [Fact]) -> Bool {
  knowledge.obeys(family, rules) and every fact in values { knowledge.has(Statement { fact }) }
}

// Returns the rules that can be applied to these facts, each of which gives a value.
pub fn rules_about(family: Family, values: [Fact]) -> List<Rule> {
  claim name_no_shape(result)
  claim every knowledge: Knowledge {
    if applies(knowledge, family, result, values) {
      every i in 0..values.size, j in i + 1..values.size {
        has_compared_and_added(knowledge, values[i], values[j], values)
      }
    }
  }

  var rules = List<Rule>()
  for at in 0..values.size {
    invariant every knowledge: Knowledge {
      if applies(knowledge, family, rules, values) {
        every i in 0..at, j in i + 1..values.size {
          has_compared_and_added(knowledge, values[i], values[j], values)
        }
      }
    }

    rules.append(rules_from(family, values, at))
  }

  rules
}

// The rules that start from one of the values, and compare it with those after it.
fn rules_from(family: Family, values: [Fact], at: Size) -> List<Rule> {
  require at < values.size
  claim name_no_shape(result)
  claim every knowledge: Knowledge {
    if applies(knowledge, family, result, values) {
      every j in at + 1..values.size {
        has_compared_and_added(knowledge, values[at], values[j], values)
      }
    }
  }

  first = values[at]
  var rules = family.segments().flat_map(segment => shared_value_rules(family, first, segment))
  rules.append(values.filter_map(length => sum_against_square_rule(family, first, length)))
  if not_perpendicular_rule(family, first) is some(rule) { rules.push(rule) }
  for later in at + 1..values.size {
    invariant every knowledge: Knowledge {
      if applies(knowledge, family, rules, values) {
        every j in at + 1..later { has_compared_and_added(knowledge, first, values[j], values) }
      }
    }

    rules.append(rules_about_pair(family, first, values[later], values))
  }

  rules
}

// The rules that compare two values with each other, and their sum with each of the values.
fn rules_about_pair(family: Family, one: Fact, other: Fact, values: [Fact]) -> List<Rule> {
  claim name_no_shape(result)
  claim every knowledge: Knowledge {
    if applies(knowledge, family, result, values) and values.has(one) and values.has(other) {
      has_compared_and_added(knowledge, one, other, values)
    }
  }

  var rules = comparison_rules(family, one, other)
  if (one, other) is not (:squared_length(_, _), :squared_length(_, _)) { return rules }
  for at, total in values {
    invariant every knowledge: Knowledge {
      if applies(knowledge, family, rules, values) and values.has(one) and values.has(other) {
        has_compared_and_added(knowledge, one, other, values[..at])
      }
    }

    rules.append(addition_rules(family, one, other, total))
  }

  rules
}

// A segment's value is also the value of another that's known to match it.
fn shared_value_rules(family: Family, value: Fact, other: Segment) -> List<Rule> {
  claim name_no_shape(result)

  link = match value {
    :slope(segment, _) => related(:parallel, segment, other)
    :squared_length(segment, _) => related(:same_length, segment, other)
    :midpoint(segment, _) => related(:same_midpoint, segment, other)
    else => return []
  }

  proof if value is :slope(segment, slope) { drawings.shared_slope(segment, other, slope) }
  known = Statement { fact: value }
  Rule(family, "equal things have the same value", [known, link], known.moved(_ => other))
    .with_contrapositives()
}

fn comparison_rules(family: Family, one: Fact, other: Fact) -> List<Rule> {
  claim name_no_shape(result)
  claim every knowledge: Knowledge {
    if applies(knowledge, family, result, [one, other]) { has_compared(knowledge, one, other) }
  }

  given: List<Statement> = [Statement { fact: one }, Statement { fact: other }]
  match (one, other) {
    (:slope(first, m), :slope(second, n)) => {
      proof drawings.two_slopes(first, m, second, n)
      are_parallel = m.direction().is_parallel_to(n.direction())
      are_perpendicular = m.direction().is_perpendicular_to(n.direction())
      has_vertical = m is :undefined or n is :undefined
      [
        Rule(
          family,
          why_parallel(are_parallel, has_vertical),
          given,
          related(:parallel, first, second).only_if(are_parallel),
        ),
        Rule(
          family,
          why_perpendicular(are_perpendicular, has_vertical),
          given,
          related(:perpendicular, first, second).only_if(are_perpendicular),
        ),
      ]
    }
    (:squared_length(first, m), :squared_length(second, n)) => {
      are_equal = m.compare(n) == 0
      reason = if are_equal {
        "both are {m}"
      } else {
        in_order(first, "{m}", "isn't", second, "{n}")
      }

      equality =
        Rule(family, reason, given, related(:same_length, first, second).only_if(are_equal))
      if are_equal { return [equality] }
      ordered = if m.compare(n) < 0 { shorter(first, second) } else { shorter(second, first) }
      [equality, Rule(family, "the shorter length has the smaller square", given, ordered)]
    }
    (:midpoint(first, p), :midpoint(second, q)) => {
      proof drawings.two_midpoints(first, p, second, q)
      are_equal = p.equals(q)
      reason = if are_equal {
        "both are {p}"
      } else {
        in_order(first, "{p}", "isn't", second, "{q}")
      }

      [Rule(family, reason, given, related(:same_midpoint, first, second).only_if(are_equal))]
    }
    else => []
  }
}

// Writes two segments' values in the order that a statement names the segments.
fn in_order(first: Segment, one: Str, link: Str, second: Segment, other: Str) -> Text {
  if Int(second) < Int(first) { "{other} {link} {one}" } else { "{one} {link} {other}" }
}

table why_parallel(are_parallel: Bool, has_vertical: Bool) -> Str {
  true  | true  => "both are vertical"
  true  | false => "their slopes are equal"
  false | true  => "only one is vertical"
  false | false => "their slopes differ"
}

table why_perpendicular(are_perpendicular: Bool, has_vertical: Bool) -> Str {
  true  | true  => "one is vertical and the other is horizontal"
  true  | false => "their slopes multiply to -1"
  false | true  => "one is vertical and the other isn't horizontal"
  false | false => "their slopes don't multiply to -1"
}

// The rules that add two known lengths and compare them with a third: squared, and as they are.
fn addition_rules(family: Family, one: Fact, other: Fact, total: Fact) -> List<Rule> {
  claim name_no_shape(result)
  claim every knowledge: Knowledge {
    if applies(knowledge, family, result, [one, other, total]) {
      has_added(knowledge, one, other, total) and has_added_roots(knowledge, one, other, total)
    }
  }

  :squared_length(first, a) = one else return []
  :squared_length(second, b) = other else return []
  :squared_length(third, c) = total else return []
  given = [one, other, total].map(fact => Statement { fact })
  order = order_of(a.add(b), c)
  working = "{in_order(first, "{a}", "+", second, "{b}")} {order.symbol} {c}"
  squares = Rule(family, working, given, sum_against_square(first, second, order, third))
  if not lengths_add_up(a, b, c) { return [squares] }
  reason = "two of the lengths add up to the third"
  roots = Rule(family, reason, squares.given, sum_of_lengths(first, second, third))
  [squares, roots]
}

// The rule that compares a sum of two squared lengths with a third, from the values of both.
fn sum_against_square_rule(family: Family, total: Fact, length: Fact) -> Rule? {
  :sum_of_squares(first, second, a) = total else return none
  :squared_length(third, c) = length else return none
  order = order_of(a, c)
  given = [total, length].map(fact => Statement { fact })
  Rule(family, "{a} {order.symbol} {c}", given, sum_against_square(first, second, order, third))
}

// The rule that two segments aren't perpendicular if their slopes multiply to anything but -1.
fn not_perpendicular_rule(family: Family, product: Fact) -> Rule? {
  :product(first, second, value) = product else return none
  if value.is_minus_one() { return none }
  proof drawings.multiplied_slopes(first, second, value)
  Rule(
    family,
    why_perpendicular(false, false),
    [Statement { fact: product }],
    related(:perpendicular, first, second).denied(),
  )
}

// Returns the rules that put one length of a comparison for another, given a fact that they're
// equal.
pub fn substitution_rules(family: Family, known: Statement, link: Fact) -> List<Rule> {
  claim name_no_shape(result)

  :related(:same_length, one, other) = link else return []
  var rules = List<Rule>()
  for place in 0..3 {
    restated = with_partner_at(place, known.fact, one, other) else continue
    given: List<Statement> = [known, Statement { fact: link }]
    rules.push(
      Rule(family, "equal lengths have equal squares", given, restated.only_if(known.is_so))
    )
  }

  rules
}

// If the comparison's first, second or third length is one of the two, puts the other in its place.
fn with_partner_at(place: Int, comparison: Fact, one: Segment, other: Segment) -> Statement? {
  match comparison {
    :shorter(short, long) => match place {
      0 => shorter(try partner(short, one, other), long)
      1 => shorter(short, try partner(long, one, other))
      else => none
    }
    :sum_against_square(first, second, order, third) => match place {
      0 => sum_against_square(try partner(first, one, other), second, order, third)
      1 => sum_against_square(first, try partner(second, one, other), order, third)
      else => sum_against_square(first, second, order, try partner(third, one, other))
    }
    else => none
  }
}

// If the segment is one of the two, returns the other.
fn partner(segment: Segment, one: Segment, other: Segment) -> Segment? {
  if segment == one { other } else if segment == other { one } else { none }
}

// Returns the rules by which a value that's denied, with these, rules out a right angle.
pub fn rules_against_right_angles(family: Family, values: [Fact]) -> List<Rule> {
  claim name_no_shape(result)

  var rules = List<Rule>()
  for value in values {
    for other in family.segments() {
      rules.append(rules_denying_needed_value(family, value, other, values))
    }
  }

  rules
}

// The rules for one value and another segment. Each has the value that would be needed, denied.
fn rules_denying_needed_value(
  family: Family,
  value: Fact,
  other: Segment,
  values: [Fact],
) -> List<Rule> {
  claim name_no_shape(result)

  known = Statement { fact: value }
  reason = "the value that would be needed has been ruled out"
  var rules = List<Rule>()
  match value {
    :slope(segment, slope) => {
      needed = slope.turned()
      proof drawings.turned_slope(segment, slope, other, needed)
      given: List<Statement> = [known, denial(:slope(other, needed))]
      rules.push(Rule(family, reason, given, related(:perpendicular, segment, other).denied()))
    }
    :sum_of_squares(first, second, total) => {
      given: List<Statement> = [known, denial(:squared_length(other, total))]
      rules.push(
        Rule(family, reason, given, sum_against_square(first, second, :equal, other).denied())
      )
    }
    :squared_length(segment, length) => {
      for second in family.segments() {
        given: List<Statement> = [known, denial(:sum_of_squares(other, second, length))]
        rules.push(
          Rule(family, reason, given, sum_against_square(other, second, :equal, segment).denied())
        )
      }

      for addend in values {
        :squared_length(second, more) = addend else continue
        given: List<Statement> = [
          known,
          Statement { fact: addend },
          denial(:squared_length(other, length.add(more))),
        ]
        rules.push(
          Rule(family, reason, given, sum_against_square(segment, second, :equal, other).denied())
        )
      }
    }
    else => {}
  }

  rules
}

fn denial(take fact: Fact) -> Statement { Statement { fact, is_so: false } }
