import ./checking { is_true, measure }
import ./marking { true_steps }
import ./model_proofs { full_naming_of }
import ./sample_work { sheet_of }
import ./samples { Sketch, figure_of }
import ./wording { all_worded }

fn hint_for(lines: Str) -> Text {
  sheet = sheet_of(lines)
  figure = sheet.exercise.figure
  all_worded(still_needed(figure, true_steps(sheet), sheet.exercise.goals()), figure)
}

test "a hint carries on the student's own method" {
  task = "0,0 4,3 4,8 0,5; show rhombus"
  expect hint_for("{task}; AB^2 = BC^2 = CD^2 = 25") == "DA^2 = 25"
  expect hint_for("{task}; AC perpendicular BD; midpoint AC = (2, 4)") == "midpoint BD = (2, 4)"
  expect hint_for("{task}; AB^2 = BC^2; AB || CD; slope BC is undefined") == "slope DA is undefined"
  expect hint_for("0,0 4,0 0,3 4,3") == "BC crosses DA"
}

test "a hint is true and enough, with nothing to spare" (
  sketch: Sketch,
  taken: [(Quantity, u8); 3],
) {
  figure = figure_of(sketch.points()) else return
  segments = figure.family().segments()
  steps =
    taken.map(((quantity, at)) => measure(quantity, segments[Int(at) % segments.size], figure))
  textbook = Textbook(figure.family())
  goals = full_naming_of(figure)
  hint = still_needed(figure, steps, goals)
  expect hint.all(statement => is_true(statement, figure))
  expect textbook.deduce(givens(figure) + steps + hint).has_all(goals)
  for spared in hint {
    rest = hint.filter(statement => statement != spared)
    expect not textbook.deduce(givens(figure) + steps + rest).has_all(goals)
  }
}
