import ./checking { is_true }
import ./figures { Family }
import ./read_points { read_figure }
import ./samples { Sketch, each_small_figure, figure_of, shapes_of }

// For each shape of the figure's family, the statement that it has it, or that it hasn't.
fn truths(figure: Figure) -> List<Statement> {
  shapes_of(figure.family()).map(shape => is_a(shape).only_if(is_true(is_a(shape), figure)))
}

test "measuring the sides settles every shape, for every figure on tiny paper" {
  textbooks = Family.all.map(family => Textbook(family))
  each_small_figure(3, figure => {
    sides = figure.family().sides
    premises = givens(figure)
      + crossings(figure)
      + measure_all(:slope, sides, figure)
      + measure_all(:squared_length, sides, figure)
    expect textbooks[Int(figure.family())].deduce(premises).has_all(truths(figure))
  })
}

test "a proof ends at its goal, and each line is true" (sketch: Sketch) {
  figure = figure_of(sketch.points()) else return
  for goal in truths(figure) {
    if givens(figure).has(goal) { continue }
    lines = model_proof(figure, [goal])
    expect lines.last()?.statement == goal
    expect lines.all(line => is_true(line.statement, figure))
  }
}

test "a triangle is named from its angles and its sides, and not by ruling out other names" (
  sketch: Sketch,
) {
  figure = figure_of(sketch.points()[..3]) else return
  kind = figure.kind() else return
  said = model_proof(figure, [is_a(kind)]).map(line => line.statement)
  expect kind.parents.all(parent => said.has(is_a(parent)))
}

test "a name is followed by the more special kinds that it isn't" {
  expect full_naming_of(read_figure("0,0 4,0 5,2 1,2"))
    == [is_a(:parallelogram), is_a(:rectangle).denied(), is_a(:rhombus).denied()]
  expect full_naming_of(read_figure("0,0 1,0 1,1 0,1")) == [is_a(:square)]
}
