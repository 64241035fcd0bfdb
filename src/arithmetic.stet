// The rules that compare worked-out values, as when two slopes of 3/4 make two lines parallel.
import ./figures { Family, Segment }
import ./proofs/drawings
import ./rules { Rule }
import ./statements { Fact, Statement, order_of, related, sum }

pub spec fn name_no_shape(rules: [Rule]) -> Bool {
  every rule in rules { rule.then.fact is not :shape(_) }
}

// Returns the rules that can be applied to these facts, each of which gives a value.
pub fn rules_about(family: Family, values: [Fact]) -> List<Rule> {
  claim name_no_shape(result)

  var rules = List<Rule>()
  for at, first in values {
    for segment in family.segments() { rules.append(passing_on(family, first, segment)) }
    rules.append(values.filter_map(length => weighing_total(family, first, length)))
    for second in values[at + 1..] {
      rules.append(comparing(family, first, second))
      for third in values {
        if adding(family, first, second, third) is some(rule) { rules.push(rule) }
      }
    }
  }

  rules
}

// A segment's value is also the value of another that's known to match it.
fn passing_on(family: Family, value: Fact, other: Segment) -> List<Rule> {
  claim name_no_shape(result)

  link = match value {
    :slope(segment, _) => related(:parallel, segment, other)
    :squared_length(segment, _) => related(:same_length, segment, other)
    :midpoint(segment, _) => related(:same_midpoint, segment, other)
    else => return []
  }

  proof if value is :slope(segment, slope) { drawings.shared_slope(segment, other, slope) }
  known = Statement { fact: value }
  Rule(family, "equal things have the same value", [known, link], known.moved(_ => other))
    .with_contrapositives()
}

fn comparing(family: Family, one: Fact, other: Fact) -> List<Rule> {
  claim name_no_shape(result)

  given: List<Statement> = [Statement { fact: one }, Statement { fact: other }]
  match (one, other) {
    (:slope(first, m), :slope(second, n)) => {
      proof drawings.two_slopes(first, m, second, n)
      are_parallel = m.direction().is_parallel_to(n.direction())
      are_perpendicular = m.direction().is_perpendicular_to(n.direction())
      has_vertical = m is :undefined or n is :undefined
      [
        Rule(
          family,
          why_parallel(are_parallel, has_vertical),
          given,
          related(:parallel, first, second).only_if(are_parallel),
        ),
        Rule(
          family,
          why_perpendicular(are_perpendicular, has_vertical),
          given,
          related(:perpendicular, first, second).only_if(are_perpendicular),
        ),
      ]
    }
    (:squared_length(first, m), :squared_length(second, n)) => {
      are_equal = m.compare(n) == 0
      reason = if are_equal { "both are {m}" } else { "{m} isn't {n}" }
      [Rule(family, reason, given, related(:same_length, first, second).only_if(are_equal))]
    }
    (:midpoint(first, p), :midpoint(second, q)) => {
      proof drawings.two_midpoints(first, p, second, q)
      are_equal = p.equals(q)
      reason = if are_equal { "both are {p}" } else { "{p} isn't {q}" }
      [Rule(family, reason, given, related(:same_midpoint, first, second).only_if(are_equal))]
    }
    else => []
  }
}

table why_parallel(are_parallel: Bool, has_vertical: Bool) -> Str {
  true  | true  => "both are vertical"
  true  | false => "their slopes are equal"
  false | true  => "only one is vertical"
  false | false => "their slopes differ"
}

table why_perpendicular(are_perpendicular: Bool, has_vertical: Bool) -> Str {
  true  | true  => "one is vertical and the other is horizontal"
  true  | false => "their slopes multiply to -1"
  false | true  => "one is vertical and the other isn't horizontal"
  false | false => "their slopes don't multiply to -1"
}

fn adding(family: Family, one: Fact, other: Fact, total: Fact) -> Rule? {
  :squared_length(first, a) = one else return none
  :squared_length(second, b) = other else return none
  :squared_length(third, c) = total else return none
  order = order_of(a.add(b), c)
  given = [one, other, total].map(fact => Statement { fact })
  Rule(family, "{a} + {b} {order.symbol} {c}", given, sum(first, second, order, third))
}

fn weighing_total(family: Family, total: Fact, length: Fact) -> Rule? {
  :total(first, second, a) = total else return none
  :squared_length(third, c) = length else return none
  order = order_of(a, c)
  given = [total, length].map(fact => Statement { fact })
  Rule(family, "{a} {order.symbol} {c}", given, sum(first, second, order, third))
}
