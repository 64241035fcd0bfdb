import ./read_points { read_figure }
import ./samples { Sketch, figure_of }

// PS is vertical and PQ is horizontal. The other sides' slopes are -3/2 and 1/3.
const trial_points = "P(0,0) Q(5,0) R(3,3) S(0,2)"

fn verdict(line: Str) -> Text {
  figure = read_figure(trial_points) catch _ { panic("these points are readable") }
  stated = read_step(scanning.normalized(line), figure) catch e { return e.why }
  if stated.all(statement => checking.is_true(statement, figure)) { "true" } else { "false" }
}

test "true steps, in each form" {
  line = each(
    "slope QR = -3/2",
    "Slope of RQ is −1.5",
    "slope(QR) = 6/-4 = -3/2",
    "1/3 = slope RS",
    "slope PS is undefined",
    "slope PQ = 0",
    "slope PQ is not undefined",
    "slope PQ ≠ slope RS",
    "slope QR * slope RS != -1",
    "PQ ⊥ PS",
    "PQ is perpendicular to SP",
    "PQ is not parallel to RS",
    "PQ || QP",
    "PR crosses QS",
    "PQ does not cross RS",
    "midpoint PR = (1.5, 3/2)",
    "midpoint of PR != midpoint of QS",
    "PQ² = 25",
    "PQ^2 != RS^2",
    "PQ^2 + PS^2 = QS^2 = 29",
    "PQ^2 + QR^2 = 38",
    "QS^2 > QR^2 + RS^2",
    "QR^2 + RS^2 < QS^2",
  )
  expect verdict(line) == "true"
}

test "false steps, including near misses" {
  line = each(
    "slope RS = 0.333333333333333333333333333333",
    "slope RS = 3",
    "slope QR = 3/2",
    "slope PS = 0",
    "slope PQ = undefined",
    "slope PQ * slope PS = -1",
    "slope PQ * slope PS != -1",
    "slope QR = -3/2 = 1.5",
    "PQ^2 = 5",
    "PQ^2 = 25 = QR^2",
    "midpoint PR = (1, 1)",
    "PQ^2 + QR^2 = 18",
    "QS^2 < QR^2 + RS^2",
    "PQ crosses QR",
  )
  expect verdict(line) == "false"
}

test "a step that can't be read is explained" {
  expect verdict("slope PA = 1") == "there's no point A"
  expect verdict("slope PP = 1") == "a segment joins two different points"
  expect verdict("slope pq = 0") == "expected a segment such as PQ"
  expect verdict("PQ = 5") == "write lengths squared, as in PQ^2 = 25"
  expect verdict("PQ^22 = 5") == "write lengths squared, as in PQ^2 = 25"
  expect verdict("QR^2 = 3.6") == "a squared length here is always a whole number"
  expect verdict("slope PS = 2/0").starts_with("nothing can be divided by 0")
  expect verdict("slope PQ").starts_with("expected one claim")
  expect verdict("slope QR = -1 1/2").starts_with("expected one claim")
  expect verdict("slope PQ =").starts_with("expected a slope")
  expect verdict("PQ || RS and QR || PS") == "write one claim on each line"
  expect verdict("slope PQ = 0 != slope RS").starts_with("only = can be chained")
  expect verdict("slope PQ = PQ^2").starts_with("those are different kinds")
  expect verdict("slope PQ < 1").starts_with("< and > compare")
  expect verdict("slope PQ * slope QR = 0") == "a product of slopes is compared with -1"
  expect verdict("25 = 25").starts_with("compare with a slope")
}

type Small = Int where -6 <= it <= 6

// The model uses plain Ints and the formulas from school, and goes from text to verdict.
test "written values are judged as the school formulas would" (
  sketch: Sketch,
  ends: (u8, u8),
  top: Small,
  bottom: Small,
) {
  points = sketch.points()
  figure = figure_of(points) else return
  (from, to) = (Int(ends.0) % points.size, Int(ends.1) % points.size)
  if from == to { return }
  name = "{Char(figure.letters[from])}{Char(figure.letters[to])}"
  ((x1, y1), (x2, y2)) = (points[from], points[to])
  (run, rise) = (x2 - x1, y2 - y1)

  expect is_ticked("slope {name} = undefined", figure) == (run == 0)
  if run != 0 { expect is_ticked("slope {name} = {rise}/{run}", figure) }
  if bottom != 0 {
    expect is_ticked("slope {name} = {top}/{bottom}", figure)
      == (run != 0 and rise * bottom == top * run)
  }

  expect is_ticked("{name}^2 = {run * run + rise * rise + top}", figure) == (top == 0)
  x = F64(x1 + x2) / 2.0
  expect is_ticked("midpoint {name} = ({x}, {y1 + y2 + top}/2)", figure) == (top == 0)
}

fn is_ticked(line: Str, figure: Figure) -> Bool {
  read_step(line, figure).all(statement => checking.is_true(statement, figure))
}
