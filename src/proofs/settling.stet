// Comparing a figure's sides settles all that can be asked about it.
//
// The build tries every way in which the comparisons could come out, and checks that the theorems
// then lead to each goal or its denial. So a theorem that's needed can't be removed unnoticed.
// It uses no Set or Map, since the prover can't tie a constant to code that has one.
import /src/figures { Family, Segment }
import /src/reasoning { Knowledge }
import /src/rules { Rule }
import /src/shapes { Shape }
import /src/statements {
  Fact, Relation, Statement, can_be_asked, is_a, parallel, related, sum_against_square,
}
import /src/theorems { every_reading }
import ./measured_sides { are_compared, is_informed, is_reasonable, suffice }

// What the comparisons tell. A question is a list of answers, of which one is always so.
fn questions(family: Family) -> List<List<Statement>> {
  claim every knowledge: Knowledge {
    if is_informed(knowledge, family) { answers(knowledge, result) }
  }

  outright: List<List<Statement>> = match family {
    :triangles => [
      [is_a(:triangle), parallel(:ab, :bc)],
      any_order(:ab, :bc, :ac),
      any_order(:bc, :ac, :ab),
      any_order(:ab, :ac, :bc),
    ]
    :quadrilaterals => [
      [
        is_a(:quadrilateral),
        parallel(:ab, :bc),
        parallel(:bc, :cd),
        parallel(:cd, :da),
        parallel(:da, :ab),
        related(:crossing, :ab, :cd),
        related(:crossing, :bc, :da),
      ],
    ]
  }

  facts = comparisons(family)
  prove every knowledge: Knowledge, fact: Fact {
    if is_informed(knowledge, family) and facts.has(fact) { knowledge.decides(fact) }
  } by {
    if fact is :related(relation, first, second) {
      informed_decides(knowledge, family, relation, first, second)
    }
  }

  prove every knowledge: Knowledge {
    if is_informed(knowledge, family) {
      answers(knowledge, outright) and decides_all(knowledge, facts)
    }
  }

  outright + facts.map(fact => [Statement { fact }, Statement { fact, is_so: false }])
}

proof fn informed_decides(
  knowledge: Knowledge,
  family: Family,
  relation: Relation,
  first: Segment,
  second: Segment,
) {
  require is_informed(knowledge, family), relation is :parallel | :same_length | :perpendicular
  require Int(first) < Int(second), family.sides.has(first), family.sides.has(second)
  claim knowledge.decides(:related(relation, first, second))

  prove are_compared(knowledge, first, second)
}

fn comparisons(family: Family) -> List<Fact> {
  claim every fact in result {
    fact is :related(:parallel | :same_length | :perpendicular, first, second)
      and Int(first) < Int(second)
      and family.sides.has(first)
      and family.sides.has(second)
  }

  var facts = List<Fact>()
  for relation in [Relation.parallel, :same_length, :perpendicular] {
    for first in family.sides {
      for second in family.sides {
        if Int(first) < Int(second) { facts.push(:related(relation, first, second)) }
      }
    }
  }

  facts
}

fn any_order(first: Segment, second: Segment, third: Segment) -> List<Statement> {
  [
    sum_against_square(first, second, :less, third),
    sum_against_square(first, second, :equal, third),
    sum_against_square(first, second, :greater, third),
  ]
}

fn goals_about(family: Family) -> List<Fact> {
  claim every fact: Fact {
    if can_be_asked(fact, family) { result.has(fact) }
  }

  shapes = Shape.all.filter(shape => shape.is_kind_of(family.shape)).map(shape => Fact.shape(shape))
  rows: List<Fact> = match family {
    :triangles => [in_a_row(:ab, :bc), in_a_row(:ab, :ac), in_a_row(:bc, :ac)]
    :quadrilaterals => [
      in_a_row(:ab, :bc),
      in_a_row(:ab, :da),
      in_a_row(:ab, :ac),
      in_a_row(:ab, :bd),
      in_a_row(:bc, :cd),
      in_a_row(:bc, :ac),
      in_a_row(:bc, :bd),
      in_a_row(:cd, :da),
      in_a_row(:cd, :ac),
      in_a_row(:cd, :bd),
      in_a_row(:da, :ac),
      in_a_row(:da, :bd),
    ]
  }

  prove every shape: Shape {
    if shape.is_kind_of(family.shape) { shapes.has(:shape(shape)) }
  }

  prove every fact: Fact {
    if can_be_asked(fact, family) { shapes.has(fact) or rows.has(fact) }
  }

  shapes + rows
}

fn in_a_row(first: Segment, second: Segment) -> Fact { :related(:parallel, first, second) }

spec fn answers(knowledge: Knowledge, asked: [List<Statement>]) -> Bool {
  every question in asked {
    any answer in question { knowledge.has(answer) }
  }
}

spec fn decides_all(knowledge: Knowledge, goals: [Fact]) -> Bool {
  every fact in goals { knowledge.decides(fact) }
}

spec fn includes(knowledge: Knowledge, known: List<Statement>) -> Bool {
  every statement in known { knowledge.has(statement) }
}

fn consequences(family: Family, rules: [Rule], premises: List<Statement>) -> List<Statement> {
  claim every knowledge: Knowledge {
    if knowledge.obeys(family, rules) and includes(knowledge, premises) {
      includes(knowledge, result)
    }
  }

  var known = premises
  loop {
    count = known.size
    for rule in rules {
      if rule.family == family
          and not known.has(rule.then)
          and rule.given.all(needed => known.has(needed)) {
        known.push(rule.then)
      }
    }

    if known.size == count { return known }
  }
}

// Whether the goals are settled however the questions are answered, unless that's absurd.
fn settles(
  family: Family,
  rules: [Rule],
  known: List<Statement>,
  open: [List<Statement>],
  goals: [Fact],
) -> Bool {
  claim every knowledge: Knowledge {
    if result
        and is_reasonable(knowledge, family, rules)
        and includes(knowledge, known)
        and answers(knowledge, open) {
      decides_all(knowledge, goals)
    }
  }

  if known.any(statement => known.has(statement.denied())) { return true }
  if goals.all(
    fact => known.has(Statement { fact }) or known.has(Statement { fact, is_so: false })
  ) {
    return true
  }

  question = open.first() else return false
  if question.any(answer => known.has(answer)) {
    return settles(family, rules, known, open[1..], goals)
  }

  useful = rules.filter(
    rule => not known.has(rule.then) and not rule.given.any(needed => known.has(needed.denied()))
  )
  prove every knowledge: Knowledge {
    if is_reasonable(knowledge, family, rules) { is_reasonable(knowledge, family, useful) }
  }

  for answer in question {
    var supposed = copy known
    supposed.push(answer)
    if not settles(family, useful, consequences(family, useful, supposed), open[1..], goals) {
      return false
    }
  }

  true
}

fn settles_family(family: Family) -> Bool {
  claim if result { suffice(family, every_reading(family)) }

  (asked, goals) = (questions(family), goals_about(family))
  topics = asked.flat_map(question => question.map(answer => answer.fact)) + goals
  theorems = every_reading(family)
  rules = theorems.filter(
    rule => topics.has(rule.then.fact) and rule.given.all(needed => topics.has(needed.fact))
  )
  prove every knowledge: Knowledge {
    if is_reasonable(knowledge, family, theorems) { is_reasonable(knowledge, family, rules) }
  }

  settles(family, rules, [], asked, goals)
}

// A proof sees only a constant's value, so this type's claim says what the value came from.
type Finding { family: Family, is_settled: Bool }
  claim @is_settled == settles_family(@family)

fn Finding.new(family: Family) -> Finding { Finding { family, is_settled: settles_family(family) } }

const for_triangles: Finding = Finding(:triangles)
const for_quadrilaterals: Finding = Finding(:quadrilaterals)

pub proof fn theorems_suffice(family: Family) {
  claim if every_reading(family) returns theorems { suffice(family, theorems) }

  // If one of these fails, some task has no proof from the sides' comparisons.
  prove for_triangles.is_settled and for_triangles.family is :triangles
  prove for_quadrilaterals.is_settled and for_quadrilaterals.family is :quadrilaterals
}
