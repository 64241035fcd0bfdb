// Finds a short argument for something that's true of a figure.
import ./checking { crossings, givens, measure_all }
import ./figures { Figure }
import ./meaning { all_hold, drawing_of, holds }
import ./reasoning { Knowledge, Textbook }
import ./shapes { Shape }
import ./statements { Statement, is_a }

// A line with no reason is worked out from the coordinates.
pub data Line { statement: Statement, reason: Text?, is_conclusion: Bool }

// The figure's most specific kind, or else that it's no triangle or quadrilateral at all.
pub fn naming_of(figure: Figure) -> Statement {
  claim holds(result, drawing_of(figure))

  if figure.kind() is some(kind) { is_a(kind) } else { is_a(figure.family().shape).denied() }
}

// That, and that it's none of the kinds that are one step more special.
pub fn full_naming_of(figure: Figure) -> List<Statement> {
  claim all_hold(result, drawing_of(figure))

  var stated: List<Statement> = [naming_of(figure)]
  kind = figure.kind() else return stated
  for shape in Shape.all {
    if shape.parents.has(kind) { stated.push(is_a(shape).denied()) }
  }

  stated
}

// Every goal must be true of the figure.
pub fn model_proof(figure: Figure, goals: [Statement]) -> List<Line> {
  textbook = Textbook(figure.family())
  var lines = List<Line>()
  for goal in goals {
    known = givens(figure) + lines.map(line => line.statement)
    knowledge = first_sufficient(figure, textbook, known, goal)
      else panic("the sides' measurements settle every shape")
    add_proof(edit lines, goal, knowledge, givens(figure))

    // Whether points are in a row has so far only been said of two slopes, which is a step.
    if goal.fact is not :shape(_) {
      reason = "points are in a row exactly when the segments that join them have one slope"
      lines.push(Line { statement: goal, reason, is_conclusion: true })
    }
  }

  lines
}

fn first_sufficient(
  figure: Figure,
  textbook: Textbook,
  known: [Statement],
  goal: Statement,
) -> Knowledge? {
  for measurements in approaches(figure) {
    knowledge = textbook.deduce(measurements + known)
    if knowledge.has(goal) { return knowledge }
  }

  none
}

// The sets of measurements that a proof may use, from the simplest to one that's always enough.
fn approaches(figure: Figure) -> List<List<Statement>> {
  sides = figure.family().sides
  slopes = measure_all(:slope, sides, figure)
  lengths = measure_all(:squared_length, sides, figure)
  [[], crossings(figure), slopes, lengths, slopes + lengths]
}

// Adds a statement after all that it rests on, leaving out what's given or has been said.
fn add_proof(
  edit lines: List<Line>,
  statement: Statement,
  knowledge: Knowledge,
  given: [Statement],
) {
  if given.has(statement) or lines.any(line => line.statement == statement) { return }
  source = knowledge.source(statement)
  if source is some(rule) {
    for needed in rule.given { add_proof(edit lines, needed, knowledge, given) }
  }

  lines.push(Line { statement, reason: source?.reason, is_conclusion: statement.fact is :shape(_) })
}
