// Finds a short argument for something that's true of a figure.
import ./checking { crossings, givens, is_given, measure_all }
import ./figures { Figure }
import ./meaning { Drawing, all_hold, drawing_of, every_figure_is_a_drawing, holds }
import ./proofs/measured_sides { has_value, sides_settle }
import ./reasoning { Knowledge, Textbook }
import ./rules { Rule }
import ./shapes { Shape }
import ./statements { Statement, can_be_asked, is_a }

// A line with no reason is worked out from the coordinates.
pub data Line { statement: Statement, reason: Text?, is_conclusion: Bool }

// The figure's most specific kind, or else that it's no triangle or quadrilateral at all.
pub fn naming_of(figure: Figure) -> Statement {
  claim can_be_shown([result], figure)

  if figure.kind() is some(kind) { is_a(kind) } else { is_a(figure.family().shape).denied() }
}

// That, and that it's none of the kinds that are one step more special.
pub fn full_naming_of(figure: Figure) -> List<Statement> {
  claim can_be_shown(result, figure)

  var stated: List<Statement> = [naming_of(figure)]
  kind = figure.kind() else return stated
  for shape in Shape.all {
    if shape.parents.has(kind) { stated.push(is_a(shape).denied()) }
  }

  stated
}

pub spec fn can_be_shown(goals: [Statement], figure: Figure) -> Bool {
  all_hold(goals, drawing_of(figure))
    and every goal in goals { can_be_asked(goal.fact, figure.family()) }
}

// The figure that an argument is about, and the theorems that it may use.
pub spec data Ground { actual: Drawing, theorems: [Rule] }

pub spec fn ground_of(figure: Figure, textbook: Textbook) -> Ground {
  Ground { actual: drawing_of(figure), theorems: textbook.rules }
}

pub spec fn says(lines: [Line], statement: Statement) -> Bool {
  any line in lines { line.statement == statement }
}

pub spec fn concludes(lines: [Line], statement: Statement) -> Bool {
  any line in lines { line.statement == statement and line.is_conclusion }
}

// Every line is true, and whoever knew the theorems and the steps would know the conclusions.
pub spec fn is_argument(lines: [Line], given: [Statement], ground: Ground) -> Bool {
  every line in lines {
    holds(line.statement, ground.actual)
      and (line.is_conclusion or line.statement.fact is not :shape(_))
  }
    and every knowledge: Knowledge {
      if knowledge.obeys(ground.actual.family, ground.theorems)
          and knowledge.has_all(given)
          and every line in lines { line.is_conclusion or knowledge.has(line.statement) } {
        every line in lines { knowledge.has(line.statement) }
      }
    }
}

pub fn model_proof(figure: Figure, goals: [Statement]) -> List<Line> {
  proved require can_be_shown(goals, figure)
  claim is_argument(result, givens(figure), ground_of(figure, Textbook(figure.family())))
  claim every goal in goals { is_given(goal, figure) or concludes(result, goal) }

  textbook = Textbook(figure.family())
  given = givens(figure)
  spec ground = ground_of(figure, textbook)
  var lines = List<Line>()
  for at, goal in goals {
    invariant is_argument(lines, given, ground)
    invariant every done in goals[..at] { given.has(done) or concludes(lines, done) }

    known = copy given + lines.map(line => line.statement)
    knowledge = first_sufficient(figure, textbook, known, goal)
    add_proof(edit lines, goal, knowledge, given, proof_only(known), proof_only(ground))

    // Whether points are in a row has so far only been said of two slopes, which is a step.
    if goal.fact is not :shape(_) {
      reason = "points are in a row exactly when the segments that join them have one slope"
      lines.push(Line { statement: goal, reason, is_conclusion: true })
    }
  }

  lines
}

// All that's known is true, and any shape comes by a theorem unless it was known already.
spec fn rests_on(knowledge: Knowledge, known: [Statement], ground: Ground) -> Bool {
  every statement: Statement {
    if knowledge.has(statement) {
      holds(statement, ground.actual)
        and if knowledge.source(statement) is some(rule) {
          rule.then == statement
            and rule.family == ground.actual.family
            and knowledge.has_all(rule.given)
            and (statement.fact is not :shape(_) or ground.theorems.has(rule))
        } else {
          statement.fact is not :shape(_) or known.has(statement)
        }
    }
  }
}

// Tries the simpler sets of measurements, and then all of them together, which is always enough.
fn first_sufficient(
  figure: Figure,
  textbook: Textbook,
  known: [Statement],
  goal: Statement,
) -> Knowledge {
  proved require textbook.family == figure.family() and can_be_shown([goal], figure)
  proved require all_hold(known, drawing_of(figure))
  proved require every given: Statement {
    if is_given(given, figure) { known.has(given) }
  }

  claim result.has(goal) and rests_on(result, known, ground_of(figure, textbook))

  sides = figure.family().sides
  crossed = crossings(figure)
  slopes = measure_all(:slope, sides, figure)
  lengths = measure_all(:squared_length, sides, figure)
  for measurements in [[], crossed, slopes, lengths] {
    knowledge = deduce_from(measurements, known, figure, textbook)
    if knowledge.has(goal) { return knowledge }
  }

  everything = deduce_from(copy crossed + copy slopes + copy lengths, known, figure, textbook)
  proof {
    prove every at, side in sides {
      everything.has(slopes[at])
        and everything.has(lengths[at])
        and has_value(everything, :slope, side)
        and has_value(everything, :squared_length, side)
    }

    sides_settle(everything, figure, textbook.rules, goal)
  }

  everything
}

fn deduce_from(
  measurements: [Statement],
  known: [Statement],
  figure: Figure,
  textbook: Textbook,
) -> Knowledge {
  proved require textbook.family == figure.family()
  proved require all_hold(measurements, drawing_of(figure)) and all_hold(known, drawing_of(figure))
  proved require every measured in measurements { measured.fact is not :shape(_) }
  claim rests_on(result, known, ground_of(figure, textbook))
  claim result.has_all(measurements) and result.has_all(known)
  claim result.obeys(figure.family(), textbook.rules) and result.has_compared_values()

  proof every_figure_is_a_drawing(figure)
  textbook.deduce(copy measurements + known)
}

// Adds a statement after all that it rests on, leaving out what's given or has been said.
fn add_proof(
  edit lines: List<Line>,
  statement: Statement,
  knowledge: Knowledge,
  given: [Statement],
  known: ProofOnly<List<Statement>>,
  ground: ProofOnly<Ground>,
) {
  proved require is_argument(lines, given, ground)
  proved require knowledge.has(statement) and rests_on(knowledge, known, ground)
  proved require every each in known { given.has(each) or says(lines, each) }
  claim is_argument(lines, given, ground)
  claim given.has(statement) or says(lines, statement)
  claim every line in old lines { lines.has(line) }

  if given.has(statement) or lines.any(line => line.statement == statement) { return }
  source = knowledge.source(statement)
  if source is some(rule) {
    for at, needed in rule.given {
      invariant is_argument(lines, given, ground)
      invariant every done in rule.given[..at] { given.has(done) or says(lines, done) }

      add_proof(edit lines, needed, knowledge, given, known, ground)
    }
  }

  lines.push(Line { statement, reason: source?.reason, is_conclusion: statement.fact is :shape(_) })
}
