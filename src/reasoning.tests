import ./checking { Quantity, as_it_is, givens, is_true, measure, measure_all }
import ./figures { Figure, Segment }
import ./read_conclusions { read_conclusion }
import ./read_points { read_figure }
import ./read_steps { read_step }
import ./samples { Sketch, assorted, figure_of }
import ./statements { Order, is_a, perpendicular, related, shorter, sum_against_square }
import ./wording { all_worded }

// The steps are separated by semicolons. The points only supply the letters.
fn follows(points: Str, steps: Str, conclusion: Str) -> Bool {
  figure = read_figure(points)
  var premises: List<Statement> = [is_a(figure.family().shape)]
  for step in steps.split(';') { read_step(step, figure).add_reasons(edit premises) }
  Textbook(figure.family()).deduce(premises).has_all(read_conclusion(conclusion, figure))
}

fn proves_triangle(conclusion: Str, steps: Str) -> Bool {
  follows("0,0 1,0 0,1", steps, conclusion)
}

test "arguments that are enough for a triangle" {
  expect proves_triangle("isosceles", "AC^2 = 13; BC^2 = 13")
  expect proves_triangle("right", "slope AB = 2/3; slope AC = -3/2")
  expect proves_triangle("right", "slope AC = undefined; slope BC = 0")
  expect proves_triangle("right scalene", "AB^2 = 9; BC^2 = 25; AC^2 = 16")
  expect proves_triangle("right isosceles", "AB^2 = BC^2; BC^2 = 5; AC^2 = 10")
  expect proves_triangle("right", "BC^2 = AB^2 + AC^2")
  expect proves_triangle("right", "AC^2 + AB^2 = 25; BC^2 = 25")
  expect proves_triangle("obtuse, not right", "AB^2 > BC^2 + AC^2")
  expect proves_triangle("acute isosceles, not equilateral", "AB^2 = AC^2 = 5; BC^2 = 2")
  expect proves_triangle("not right", "slope AB = 1; slope BC = 2; slope AC = 0")
  expect proves_triangle("scalene", "AB < BC; AC > BC; AB^2 < AC^2")
  expect proves_triangle("scalene", "AB < BC; BC < AC")
  expect proves_triangle("scalene", "AB^2 > BC^2; AC < BC")
  expect proves_triangle("acute", "AB ≅ AC; BC < AB")
  expect proves_triangle("acute", "AB < BC; AC < BC; AB^2 + AC^2 > BC^2")
}

test "arguments that aren't enough for a triangle" {
  expect not proves_triangle("scalene", "AB^2 = 9; BC^2 = 25")
  expect not proves_triangle("scalene", "AB^2 != BC^2; BC^2 != AC^2")
  expect not proves_triangle("right", "slope AB = 2/3; slope AC = 3/2")
  expect not proves_triangle("right", "slope AB = undefined; slope AC = 1")
  expect not proves_triangle("right isosceles", "AB perpendicular BC")
  expect not proves_triangle("right", "AC^2 + AB^2 = 25; AB^2 = 9")
  expect not proves_triangle("acute", "AB^2 + BC^2 > AC^2")
  expect not proves_triangle("acute", "AB < AC; BC < AC; AB < BC")
  expect not proves_triangle("acute", "AB ≅ AC; BC > AB")
  expect not proves_triangle("scalene", "AB < AC; BC < AC")
  expect not proves_triangle("scalene", "AC < AB; AC < BC")
  expect not proves_triangle("scalene", "AB < BC; BC != AC")
  expect not proves_triangle("not right", "slope AB = 1; slope BC = 2")
}

fn proves(conclusion: Str, steps: Str) -> Bool { follows("0,0 1,0 1,1 0,1", steps, conclusion) }

test "arguments that are enough for a quadrilateral" {
  expect proves("parallelogram", "AB || CD; slope BC = undefined; slope AD = undefined")
  expect proves("parallelogram", "AB^2 = CD^2; BC^2 = AD^2")
  expect proves("parallelogram", "BC || AD; BC^2 = AD^2")
  expect proves("parallelogram", "midpoint AC = (1/2, 2); midpoint BD = (0.5, 2)")
  expect proves("rectangle", "AB perpendicular BC; BC perpendicular CD; CD perpendicular DA")
  expect proves("rectangle", "midpoint AC = midpoint BD; AC^2 = BD^2")
  expect proves("rectangle", "AB^2 = CD^2 = 9; BC^2 = AD^2 = 16; BD^2 = 25")
  expect proves("rhombus", "AB^2 = CD^2; BC^2 = AD^2; AB^2 = AD^2")
  expect proves("rhombus", "midpoint AC = midpoint BD; slope AC * slope BD = -1")
  expect proves("square", "AB^2 = BC^2 = CD^2 = DA^2; AC^2 = BD^2")
  expect proves(
    "square",
    "slope AB = slope CD = 0; slope BC = slope AD = undefined; AC perpendicular BD",
  )
  expect proves("rhombus, not square", "AB^2 = BC^2 = CD^2 = DA^2; AC^2 != BD^2")
  expect proves("trapezoid", "slope BC = slope AD; slope AB = 0; slope CD != 0")
  expect proves("trapezoid", "AB || CD; AB^2 = 4; CD^2 = 9")
  expect proves("isosceles trapezoid", "AB || CD; slope BC != slope AD; AC^2 = BD^2")
  expect proves("right trapezoid", "slope AB = slope CD = 2; slope BC = 1; slope AD = -1/2")
  expect proves("kite", "AB^2 = AD^2 = 5; CB^2 = CD^2 = 20")
  expect proves("kite", "AB^2 = BC^2; AC perpendicular BD; midpoint AC != midpoint BD")
  expect proves("not a rectangle", "BD < AB")
  expect proves("not a parallelogram", "AB < AC; AC < BD; BD < CD")
  expect proves("trapezoid", "AB || CD; AB < BC; BC = DA; DA^2 < CD^2")
  expect proves("not a square", "midpoint AC != midpoint BD")
}

test "well-known arguments that aren't enough for a quadrilateral" {
  expect not proves("parallelogram", "AB || CD")
  expect not proves("parallelogram", "AB || CD; BC^2 = AD^2")
  expect not proves("parallelogram", "AB^2 = BC^2; CD^2 = AD^2")
  expect not proves("parallelogram", "midpoint AC = (1, 2)")
  expect not proves("rectangle", "AC^2 = BD^2")
  expect not proves("rectangle", "AB perpendicular BC; CD perpendicular DA")
  expect not proves("rectangle", "AB perpendicular BC; BC perpendicular CD")
  expect not proves("rhombus", "AC perpendicular BD")
  expect not proves("rhombus", "AB^2 = BC^2 = CD^2")
  expect not proves("square", "AB^2 = BC^2 = CD^2 = DA^2")
  expect not proves("square", "AC perpendicular BD; AC^2 = BD^2")
  expect not proves("trapezoid", "AB || CD")
  expect not proves("isosceles trapezoid", "AB || CD; BC^2 = AD^2")
  expect not proves("kite", "AB^2 = BC^2; CD^2 = AD^2")
  expect not proves("kite", "AC perpendicular BD; midpoint AC != midpoint BD")
}

test "two comparisons that share a middle length prove a third, for any three segments" {
  textbook = Textbook(each(Family.all))
  segments = textbook.family.segments()
  for first in segments {
    for middle in segments.filter(middle => middle != first) {
      for last in segments.filter(last => last != first and last != middle) {
        (start, outer) = (shorter(first, middle), shorter(first, last))
        expect textbook.deduce([start, shorter(middle, last)]).has(outer)
        expect not textbook.deduce([start, shorter(last, middle)]).has(outer)
      }
    }
  }
}

test "all that follows from true measurements is true" (sketch: Sketch, chosen: u32) {
  figure = figure_of(sketch.points()) else return
  var premises = givens(figure), choices = chosen
  for quantity in Quantity.all {
    for segment in figure.family().segments() {
      if choices % 2 == 0 { premises.push(measure(quantity, segment, figure)) }
      choices /= 2
    }
  }

  for statement, _ in Textbook(figure.family()).deduce(premises).sources {
    expect is_true(statement, figure)
  }
}

test "three exact lengths prove a line that compares or adds them exactly when it's true" {
  set_time_limit(120s)
  figure = read_figure(each(assorted))
  textbook = Textbook(figure.family())
  segments = figure.family().segments()
  forms: List<Text> = [
    "x = y", "x != y", "x < y", "x > y", "x + y = z", "x^2 + y^2 < z^2", "x^2 + y^2 = z^2",
    "x^2 + y^2 > z^2",
  ]
  var missed = List<Text>()
  for x in segments {
    for y in segments.filter(y => y != x) {
      for z in segments.filter(z => z != x and z != y) {
        knowledge = textbook.deduce(measure_all(:squared_length, [x, y, z], figure))
        for form in forms {
          line = form
            .replace("x", figure.name_of(x))
            .replace("y", figure.name_of(y))
            .replace("z", figure.name_of(z))
          stated = read_step(line, figure).stated catch _ { continue }
          is_right = stated.all(statement => is_true(statement, figure))
          if knowledge.has_all(stated) != is_right { missed.push(line) }
        }
      }
    }
  }

  expect missed == []
}

// All that can truly be said of a quantity, short of denying a value, that names this segment.
fn said_of(quantity: Quantity, segment: Segment, figure: Figure) -> List<Statement> {
  segments = figure.family().segments()
  var stated: List<Statement> = [measure(quantity, segment, figure)]
  for other in segments.filter(other => other != segment) {
    stated.push(related(quantity.when_equal, segment, other))
    if quantity is :slope { stated.push(perpendicular(segment, other)) }
    if quantity is not :squared_length { continue }
    total = figure.vector(segment).squared_length().add(figure.vector(other).squared_length())
    stated.push(Statement { fact: :sum_of_squares(segment, other, total) })
    stated += [shorter(segment, other), shorter(other, segment)]
    for third in segments.filter(third => third != segment and third != other) {
      for order in Order.all {
        stated += [
          sum_against_square(segment, other, order, third),
          sum_against_square(other, third, order, segment),
        ]
      }
    }
  }

  stated.map(statement => as_it_is(statement, figure))
}

test "a step proves the same shapes when it names another segment that's been shown to match" {
  set_time_limit(120s)
  figure = read_figure(each(assorted))
  textbook = Textbook(figure.family())
  segments = figure.family().segments()
  var refused = List<Text>()
  for quantity in [Quantity.slope, :squared_length] {
    for one in segments {
      for other in segments.filter(other => other != one) {
        link = related(quantity.when_equal, one, other)
        if not is_true(link, figure) { continue }
        for step in said_of(quantity, one, figure) {
          renamed = step.moved(segment => if segment == one { other } else { segment })
          proved = textbook.deduce(givens(figure) + [link, step]).shapes()
          if not textbook.deduce(givens(figure) + [link, renamed]).has_all(proved) {
            refused.push(all_worded([link, renamed], figure))
          }
        }
      }
    }
  }

  expect refused == []
}

fn Knowledge.shapes(self) -> List<Statement> {
  @sources.keys().filter(statement => statement.fact is :shape(_))
}
