// What's known once a figure's sides have been measured, and why that's enough for any task.
import /src/checking { Quantity, gives, is_crossing, is_given }
import /src/figures { Family, Figure, Segment }
import /src/geometry { area }
import /src/meaning { Drawing, drawing_of, every_figure_is_a_drawing, holds }
import /src/reasoning { Knowledge }
import /src/rules { Rule }
import /src/statements {
  Fact, Statement, can_be_asked, is_a, parallel, perpendicular, related, same_length,
  sum_against_square,
}
import /src/value_rules { has_added, has_compared }

pub spec fn has_value(knowledge: Knowledge, quantity: Quantity, segment: Segment) -> Bool {
  any statement: Statement {
    knowledge.has(statement) and gives(statement, quantity, segment)
  }
}

pub spec fn are_compared(knowledge: Knowledge, first: Segment, second: Segment) -> Bool {
  knowledge.decides(parallel(first, second).fact)
    and knowledge.decides(perpendicular(first, second).fact)
    and knowledge.decides(same_length(first, second).fact)
}

pub spec fn are_added(
  knowledge: Knowledge,
  first: Segment,
  second: Segment,
  third: Segment,
) -> Bool {
  knowledge.has(sum_against_square(first, second, :less, third))
    or knowledge.has(sum_against_square(first, second, :equal, third))
    or knowledge.has(sum_against_square(first, second, :greater, third))
}

// Four points make a quadrilateral, or three are in a row, or two sides cross.
pub spec fn knows_the_outline(knowledge: Knowledge) -> Bool {
  knowledge.has(is_a(:quadrilateral))
    or knowledge.has(parallel(:ab, :bc))
    or knowledge.has(parallel(:bc, :cd))
    or knowledge.has(parallel(:cd, :da))
    or knowledge.has(parallel(:da, :ab))
    or knowledge.has(related(:crossing, :ab, :cd))
    or knowledge.has(related(:crossing, :bc, :da))
}

// Whether it's known how the sides compare, and either that they make a figure or why not.
pub spec fn is_informed(knowledge: Knowledge, family: Family) -> Bool {
  every first in family.sides, second in family.sides {
    first == second or are_compared(knowledge, first, second)
  }
    and match family {
      :triangles => (knowledge.has(is_a(:triangle)) or knowledge.has(parallel(:ab, :bc)))
        and are_added(knowledge, :ab, :bc, :ac)
        and are_added(knowledge, :bc, :ac, :ab)
        and are_added(knowledge, :ab, :ac, :bc)
      :quadrilaterals => knows_the_outline(knowledge)
    }
}

pub spec fn is_consistent(knowledge: Knowledge) -> Bool {
  every statement: Statement {
    not (knowledge.has(statement) and knowledge.has(statement.denied()))
  }
}

pub spec fn is_reasonable(knowledge: Knowledge, family: Family, rules: [Rule]) -> Bool {
  knowledge.obeys(family, rules) and is_consistent(knowledge)
}

// Whoever knows these theorems, and how the sides compare, can decide any task.
pub spec fn suffice(family: Family, theorems: [Rule]) -> Bool {
  opaque
  every knowledge: Knowledge, fact: Fact {
    if is_reasonable(knowledge, family, theorems)
        and is_informed(knowledge, family)
        and can_be_asked(fact, family) {
      knowledge.decides(fact)
    }
  }
}

// So any true goal follows from the sides' values, with whatever crosses and what's given.
pub proof fn sides_settle(knowledge: Knowledge, figure: Figure, theorems: [Rule], goal: Statement) {
  spec actual = drawing_of(figure)

  require holds(goal, actual), can_be_asked(goal.fact, figure.family())
  require suffice(figure.family(), theorems), knowledge.obeys(figure.family(), theorems)

  require knowledge.has_compared_values()
  require every statement: Statement {
    if knowledge.has(statement) { holds(statement, actual) }
  }

  require every statement: Statement {
    if is_given(statement, figure) or is_crossing(statement, figure) { knowledge.has(statement) }
  }

  require every side in figure.family().sides {
    has_value(knowledge, :slope, side) and has_value(knowledge, :squared_length, side)
  }

  claim knowledge.has(goal)

  every_figure_is_a_drawing(figure)
  prove every first in figure.family().sides, second in figure.family().sides {
    if first != second { are_compared(knowledge, first, second) }
  }

  if figure.family() is :triangles {
    added(knowledge, :ab, :bc, :ac)
    added(knowledge, :bc, :ac, :ab)
    added(knowledge, :ab, :ac, :bc)
    prove are_compared(knowledge, :ab, :bc)
    prove knowledge.has(is_a(:triangle)) or knowledge.has(parallel(:ab, :bc))
  } else {
    outline_is_known(knowledge, actual)
  }

  prove is_informed(knowledge, figure.family())
  prove is_consistent(knowledge)
  prove knowledge.decides(goal.fact)
}

proof fn added(knowledge: Knowledge, first: Segment, second: Segment, third: Segment) {
  require knowledge.has_compared_values(), first != second
  require every side in [first, second, third] { has_value(knowledge, :squared_length, side) }
  claim are_added(knowledge, first, second, third)
}

proof fn outline_is_known(knowledge: Knowledge, actual: Drawing) {
  require actual.is_of(:quadrilaterals)
  require every statement: Statement {
    if knowledge.has(statement) { holds(statement, actual) }
  }

  require every statement in [
    is_a(:quadrilateral),
    related(:crossing, :ab, :cd),
    related(:crossing, :bc, :da),
  ] {
    not holds(statement, actual) or knowledge.has(statement)
  }

  require are_compared(knowledge, :ab, :bc),
    are_compared(knowledge, :bc, :cd),
    are_compared(knowledge, :cd, :da)
  require are_compared(knowledge, :da, :ab)
  claim knows_the_outline(knowledge)

  prove if area(actual.a, actual.b, actual.c) == 0 { knowledge.has(parallel(:ab, :bc)) }
  prove if area(actual.b, actual.c, actual.d) == 0 { knowledge.has(parallel(:bc, :cd)) }
  prove if area(actual.c, actual.d, actual.a) == 0 { knowledge.has(parallel(:cd, :da)) }
  prove if area(actual.d, actual.a, actual.b) == 0 { knowledge.has(parallel(:da, :ab)) }
}
