import ./checking { is_true }
import ./samples { each_small_figure }

test "no figure on small paper breaks a rule, and each rule has a figure to try it on" {
  set_time_limit(120s)
  all_rules = Family.all.flat_map(family => rules_of(family))
  var used = Set<Text>()
  each_small_figure(4, figure => {
    var verdicts = Map<Statement, Bool>()
    for rule in all_rules {
      if rule.family != figure.family() { continue }
      if rule.given.all(
        statement => verdicts.get_or_insert_by(statement, () => is_true(statement, figure))
      ) {
        expect is_true(rule.then, figure)
        used.add(rule.reason)
      }
    }
  })

  expect all_rules.all(rule => used.has(rule.reason))
}
