import ./read_points { read_figure }
import ./samples { Sketch, figure_of }
import ./statements { is_a, related }

test "vertical and horizontal sides are compared like any others" {
  figure = read_figure("0,0 5,0 5,2 0,2")
  expect is_true(Statement { fact: :slope(:bc, :undefined) }, figure)
  expect not is_true(Statement { fact: :slope(:ab, :undefined) }, figure)
  expect is_true(related(:parallel, :bc, :da), figure)
  expect is_true(related(:perpendicular, :ab, :bc), figure)
  expect is_true(related(:parallel, :ab, :bc).denied(), figure)
}

test "a rectangle's diagonals, and the shapes that it is" {
  figure = read_figure("0,0 5,0 5,2 0,2")
  expect is_true(related(each(:same_length, :same_midpoint, :crossing), :ac, :bd), figure)
  expect not is_true(related(each(Relation.all), :ab, :bd), figure)
  expect is_true(Statement { fact: :sum_against_square(:ab, :bc, :equal, :ac) }, figure)
  expect is_true(Statement { fact: :sum_against_square(:bc, :da, :less, :ab) }, figure)
  expect is_true(is_a(each(:quadrilateral, :parallelogram, :rectangle)), figure)
  expect not is_true(is_a(each(:rhombus, :trapezoid, :triangle)), figure)
}

test "one segment's value is true of another only if they're related" (sketch: Sketch) {
  figure = figure_of(sketch.points()) else return
  for quantity in Quantity.all {
    for first in figure.family().segments() {
      for second in figure.family().segments() {
        borrowed: Fact = match measure(quantity, first, figure).fact {
          :slope(_, value) => :slope(second, value)
          :squared_length(_, value) => :squared_length(second, value)
          :midpoint(_, value) => :midpoint(second, value)
          else => panic("a measurement gives a value")
        }

        expect is_fact(borrowed, figure) == are_related(quantity.when_equal, first, second, figure)
      }
    }
  }
}
