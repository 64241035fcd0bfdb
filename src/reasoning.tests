import ./checking { Quantity, is_true, measure }
import ./read_conclusions { read_conclusion }
import ./read_points { read_figure }
import ./read_steps { read_step }
import ./samples { Sketch, figure_of }
import ./statements { is_a }

// The steps are separated by semicolons. The points only supply the letters.
fn follows(points: Str, steps: Str, conclusion: Str) -> Bool {
  figure = read_figure(points)
  var premises: List<Statement> = [is_a(figure.family().shape)]
  for step in steps.split(';') { premises.append(read_step(step, figure)) }
  deduce(figure.family(), premises).has_all(read_conclusion(conclusion, figure))
}

fn proves_triangle(conclusion: Str, steps: Str) -> Bool {
  follows("0,0 1,0 0,1", steps, conclusion)
}

test "arguments that are enough for a triangle" {
  expect proves_triangle("isosceles", "AC^2 = 13; BC^2 = 13")
  expect proves_triangle("right", "slope AB = 2/3; slope AC = -3/2")
  expect proves_triangle("right", "slope AC = undefined; slope BC = 0")
  expect proves_triangle("right scalene", "AB^2 = 9; BC^2 = 25; AC^2 = 16")
  expect proves_triangle("right isosceles", "AB^2 = BC^2; BC^2 = 5; AC^2 = 10")
  expect proves_triangle("right", "BC^2 = AB^2 + AC^2")
  expect proves_triangle("obtuse, not right", "AB^2 > BC^2 + AC^2")
  expect proves_triangle("acute isosceles, not equilateral", "AB^2 = AC^2 = 5; BC^2 = 2")
  expect proves_triangle("not right", "slope AB = 1; slope BC = 2; slope AC = 0")
}

test "arguments that aren't enough for a triangle" {
  expect not proves_triangle("scalene", "AB^2 = 9; BC^2 = 25")
  expect not proves_triangle("scalene", "AB^2 != BC^2; BC^2 != AC^2")
  expect not proves_triangle("right", "slope AB = 2/3; slope AC = 3/2")
  expect not proves_triangle("right", "slope AB = undefined; slope AC = 1")
  expect not proves_triangle("right isosceles", "AB perpendicular BC")
  expect not proves_triangle("acute", "AB^2 + BC^2 > AC^2")
  expect not proves_triangle("not right", "slope AB = 1; slope BC = 2")
}

test "all that follows from true measurements is true" (sketch: Sketch, chosen: u32) {
  figure = figure_of(sketch.points()) else return
  var premises = List<Statement>(), choices = chosen
  if figure.kind() is not none { premises.push(is_a(figure.family().shape)) }
  for quantity in Quantity.all {
    for segment in figure.family().segments() {
      if choices % 2 == 0 { premises.push(measure(quantity, segment, figure)) }
      choices /= 2
    }
  }

  for statement, _ in deduce(figure.family(), premises).sources {
    expect is_true(statement, figure)
  }
}
