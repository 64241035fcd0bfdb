// Works out all that follows from some statements. It's never shown the points, so nothing can
// follow merely because it happens to be true of them.
import ./figures { Family }
import ./meaning { entails, exact_ones_entail }
import ./proofs/measured_sides { suffice }
import ./rules { Rule }
import ./statements { Fact, Statement }
import ./theorems { rules_of }
import ./value_rules {
  has_added, has_added_roots, has_compared, has_compared_and_added, name_no_shape,
}

// The rules for one family. Gathering them takes longer than a deduction, so reuse a Textbook.
// They aren't a constant, since the prover would go through a constant's items one by one.
pub type Textbook { pub readonly family: Family, pub readonly rules: List<Rule> }
  claim suffice(@family, @rules)

pub fn Textbook.new(family: Family) -> Textbook { Textbook { family, rules: rules_of(family) } }

// The statements that are known, each with the rule that gave it. A premise has no rule.
pub type Knowledge { pub readonly family: Family, sources: Map<Statement, Rule?> }

pub fn Textbook.deduce(self, premises: [Statement]) -> Knowledge {
  claim every statement: Statement {
    if result.has(statement) { entails(@family, premises, statement) }
  }

  // Rounded values prove nothing, even when they agree.
  claim every statement: Statement {
    if result.has(statement) and not statement.is_rounded() {
      exact_ones_entail(@family, premises, statement)
    }
  }

  // Nothing is left out: it has the premises, and all that a theorem leads to from what it has.
  claim result.has_all(premises) and result.obeys(@family, @rules)
  claim result.has_compared_values()
  claim result.family == @family and result.has_sources(premises, @rules)

  var knowledge = Knowledge { family: @family, sources: Map() }
  for premise in premises { knowledge.sources[premise] = none }

  // Each round uses only what earlier rounds found, so a statement gets its most direct proof.
  loop {
    invariant knowledge.family == @family and knowledge.follows_from(premises)
    invariant knowledge.has_all(premises) and knowledge.has_sources(premises, @rules)

    ready = knowledge.ready_rules(@rules)
    if ready.is_empty() { return knowledge }
    for rule in ready {
      if not knowledge.can_use(rule) { continue }
      prove every needed in rule.given { exact_ones_entail(@family, premises, needed) }
      knowledge.sources[rule.then] = rule
    }
  }
}

spec fn Knowledge.follows_from(self, premises: [Statement]) -> Bool {
  every statement, _ in @sources {
    if statement.is_rounded() {
      premises.has(statement)
    } else {
      exact_ones_entail(@family, premises, statement)
    }
  }
}

// Whether the rules have nothing to add.
pub spec fn Knowledge.obeys(self, family: Family, rules: [Rule]) -> Bool {
  every rule in rules {
    if rule.family == family and @has_all(rule.given) { @has(rule.then) }
  }
}

// Whether every two values that are known have been compared, and their sum with each third.
pub spec fn Knowledge.has_compared_values(self) -> Bool {
  every one: Fact, other: Fact {
    if one != other and @has(Statement { fact: one }) and @has(Statement { fact: other }) {
      has_compared(self, one, other) and every total: Fact {
        if @has(Statement { fact: total }) {
          has_added(self, one, other, total) and has_added_roots(self, one, other, total)
        }
      }
    }
  }
}

// Whether each statement is a premise, or comes by its rule from others that are known. Only a
// theorem can say what shape a figure is.
pub spec fn Knowledge.has_sources(self, premises: [Statement], theorems: [Rule]) -> Bool {
  every statement, source in @sources {
    if source is some(rule) {
      rule.then == statement
        and rule.family == @family
        and @has_all(rule.given)
        and (statement.fact is not :shape(_) or theorems.has(rule))
    } else {
      premises.has(statement)
    }
  }
}

pub spec fn Knowledge.decides(self, fact: Fact) -> Bool {
  @has(Statement { fact }) or @has(Statement { fact, is_so: false })
}

pub fn Knowledge.has(self, statement: Statement) -> Bool { @sources.has(statement) }

pub fn Knowledge.has_all(self, wanted: [Statement]) -> Bool {
  wanted.all(statement => @has(statement))
}

// Returns the rule that gave a statement, or none if it's a premise or isn't known.
pub fn Knowledge.source(self, statement: Statement) -> Rule? { try @sources.get(statement) }

fn Knowledge.ready_rules(self, theorems: [Rule]) -> List<Rule> {
  claim if result.is_empty() { @obeys(@family, theorems) and @has_compared_values() }
  claim every rule in result { rule.then.fact is not :shape(_) or theorems.has(rule) }

  values = @sources.filter_map((statement, _) => {
    if statement.is_so and statement.fact.gives_value() { statement.fact } else { none }
  })

  worked = value_rules.rules_about(@family, values)

  prove if @obeys(@family, worked) { @has_compared_values() } by { all_compared(self, values) }
  worked.filter(rule => @can_use(rule))
    + theorems.filter(rule => @can_use(rule))
    + @ready_substitutions()
    + value_rules.rules_against_right_angles(@family, values).filter(rule => @can_use(rule))
}

fn Knowledge.ready_substitutions(self) -> List<Rule> {
  claim name_no_shape(result)

  links = @sources.filter_map((statement, _) => {
    if statement.is_so and statement.fact is :related(:same_length, _, _) {
      statement.fact
    } else {
      none
    }
  })

  var ready = List<Rule>()
  for known, _ in @sources {
    if known.fact is not :sum_against_square(_, _, _, _) | :shorter(_, _) { continue }
    for link in links {
      ready.append(
        value_rules.substitution_rules(@family, known, link).filter(rule => @can_use(rule))
      )
    }
  }

  ready
}

// The order in which two values were found makes no difference.
proof fn all_compared(knowledge: Knowledge, values: [Fact]) {
  require every fact: Fact {
    values.has(fact) == (fact.gives_value() and knowledge.has(Statement { fact }))
  }

  require every i in 0..values.size, j in i + 1..values.size {
    has_compared_and_added(knowledge, values[i], values[j], values)
  }

  claim knowledge.has_compared_values()

  prove every one: Fact, other: Fact, total: Fact {
    has_added(knowledge, one, other, total) == has_added(knowledge, other, one, total)
      and has_added_roots(knowledge, one, other, total)
        == has_added_roots(knowledge, other, one, total)
  }

  prove every i in 0..values.size, j in 0..values.size {
    i == j or has_compared_and_added(knowledge, values[i], values[j], values)
  }
}

fn Knowledge.can_use(self, rule: Rule) -> Bool {
  rule.family == @family and @has_all(rule.given) and not @has(rule.then)
}
