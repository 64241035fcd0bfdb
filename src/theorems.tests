import ./checking { is_true }
import ./figures { Vertex, segment_between }
import ./read_points { read_figure }
import ./reasoning { Textbook }
import ./samples { each_small_figure }
import ./wording { all_worded, worded }

test "no figure on small paper breaks a rule, and each rule has a figure to try it on" {
  set_time_limit(120s)
  all_rules = Family.all.flat_map(family => rules_of(family))
  var used = Set<Text>()
  each_small_figure(4, figure => {
    var verdicts = Map<Statement, Bool>()
    for rule in all_rules {
      if rule.family != figure.family() { continue }
      if rule.given.all(
        statement => verdicts.get_or_insert_by(statement, () => is_true(statement, figure))
      ) {
        expect is_true(rule.then, figure)
        used.add(rule.reason)
      }
    }
  })

  expect all_rules.all(rule => used.has(rule.reason))
}

// Each way to put the letters of four points in order, whether or not it goes round the outline.
fn letterings() -> List<List<Vertex>> {
  var orders: List<List<Vertex>> = [[]]
  for _ in Vertex.all {
    orders = orders.flat_map(
      placed => Vertex.all.filter(next => not placed.has(next)).map(next => copy placed + [next])
    )
  }

  orders
}

fn relettered(statement: Statement, order: [Vertex]) -> Statement {
  statement.moved(segment => {
    segment_between(order[Int(segment.from)], order[Int(segment.to)]) else panic("its ends differ")
  })
}

// Only a shape's name says which segments are sides and which are diagonals.
test "a theorem that names no shape is accepted whichever corners it's applied to" {
  set_time_limit(120s)
  textbook = Textbook(:quadrilaterals)
  figure = read_figure("0,0 1,0 1,1 0,1")
  var tried = Set<(List<Statement>, Statement)>(), refused = Map<Text, Text>()
  for rule in textbook.rules {
    if (copy rule.given + [rule.then]).any(used => used.fact is :shape(_)) { continue }
    for order in letterings() {
      given = rule.given.map(needed => relettered(needed, order))
      then = relettered(rule.then, order)
      if tried.has((given, then)) { continue }
      tried.add((given, then))
      if not textbook.deduce(given).has(then) {
        refused[rule.reason] = "{all_worded(given, figure)}, so {worded(then, figure)}"
      }
    }
  }

  expect refused.entry_list() == []
}

// Each theorem's words, above what it's proved to say in the first place where they're used.
fn listing() -> Text {
  var text = ""
  for family in Family.all {
    figure = read_figure(if family is :triangles { "0,0 1,0 0,1" } else { "0,0 1,0 1,1 0,1" })
    particular = if family is :triangles { about_triangles() } else { about_quadrilaterals() }
    var general = about_segments(family) + about_lengths(family)
    general.sort_by(rule => rule.reason[..])
    general.dedup_by(rule => rule.reason[..])
    text.add("# {family.name}\n")
    general.append(about_what_is_left(family))
    for rule in particular + about_corners(family) + about_special_cases(family) + general {
      given = rule.given.map(needed => worded(needed, figure)).join("; ")
      text.add("{rule.reason}\n    {given} => {worded(rule.then, figure)}\n")
    }
  }

  text
}

const reviewed: Str = embed "theorems/reviewed.txt"

// No proof can tell whether the English is right. If this fails, read the new words against what
// the rule says, and only then copy them into the file.
test "each theorem is printed in words that have been checked against it" {
  text = listing()
  (now, before) = (text.lines(), reviewed.lines())
  for at in 0..max(now.size, before.size) { expect now.get(at) == before.get(at) }
}
