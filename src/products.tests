// Lines about a product of slopes, from their text to their remarks and what they prove.
import ./checking { Quantity, givens, measure }
import ./figures { Figure }
import ./marking { true_steps }
import ./read_points { read_figure }
import ./reasoning { Textbook }
import ./sample_work { expect_judged, remark_on, rhombus }
import ./samples { Sketch, figure_of }
import ./shapes { Shape }
import ./sheets { read_sheet }
import ./statements { Relation, is_a, related }
import ./wording { worded }

// A product as it's written, with its value by the school formula. The bottom is 0 if either
// segment is vertical.
data Product { first: Text, second: Text, top: Int, bottom: Int }

fn Product.text(self) -> Text { "slope {@first} * slope {@second}" }

fn product_in(sketch: Sketch, figure: Figure, picks: (u8, u8)) -> Product {
  (points, segments) = (sketch.points(), figure.family().segments())
  (first, second) = (segments[Int(picks.0) % segments.size], segments[Int(picks.1) % segments.size])
  var top = 1, bottom = 1
  for segment in [first, second] {
    ((x1, y1), (x2, y2)) = (points[Int(segment.from)], points[Int(segment.to)])
    top *= y2 - y1
    bottom *= x2 - x1
  }

  Product { first: figure.name_of(first), second: figure.name_of(second), top, bottom }
}

test "a product compares with any number as the school formula says" (
  sketch: Sketch,
  picks: (u8, u8),
) {
  figure = figure_of(sketch.points()) else return
  product = product_in(sketch, figure, picks)
  (name, exists) = (product.text(), product.bottom != 0)
  var values: List<(Int, Int)> = [(-1, 1), (0, 1), (1, 1), (3, 10)]
  if exists {
    values += [-1, 0, 1].map(miss => (product.top + miss, product.bottom))
  }

  var lines = List<(Text, Bool)>()
  for (top, bottom) in values {
    is_equal = exists and top * product.bottom == product.top * bottom
    lines += [
      ("{name} = {top}/{bottom}", is_equal),
      ("{top} * 1/{bottom} = {name} = {top}/{bottom}", is_equal),
      ("{name} != {top}/{bottom}", exists and not is_equal),
      ("{name} = {top}/{bottom} != -1", is_equal and top != -bottom),
      ("{top}/{bottom} is {name} = {top}/{bottom} isn't 1 - 2", is_equal and top != -bottom),
    ]
  }

  expect_judged("{figure}", lines)
}

// The shapes, comparisons and vertical segments that the true lines settle.
fn proved_by(lines: Str, figure: Figure) -> List<Statement> {
  steps = true_steps(read_sheet("{figure}\n{lines}"))
  knowledge = Textbook(figure.family()).deduce(givens(figure) + steps)
  var asked = Shape.all.map(shape => is_a(shape))
  for first in Segment.all {
    asked.push(Statement { fact: :slope(first, :undefined) })
    for second in Segment.all {
      asked += Relation.all.map(relation => related(relation, first, second))
    }
  }

  asked.flat_map(statement => [statement, statement.denied()]).filter(said => knowledge.has(said))
}

test "a product's value proves just whether there's a right angle, and another number nothing" (
  sketch: Sketch,
  picks: (u8, u8),
  other: (Quantity, u8),
) {
  set_time_limit(120s)
  figure = figure_of(sketch.points()) else return
  product = product_in(sketch, figure, picks)
  if product.bottom == 0 { return }
  segments = figure.family().segments()
  step = worded(measure(other.0, segments[Int(other.1) % segments.size], figure), figure)
  (name, value) = ("{step}\n{product.text()}", "{product.top}/{product.bottom}")
  expect proved_by("{name} != 99", figure) == proved_by(step, figure)
  if product.top == -product.bottom {
    expect proved_by("{name} = {value}", figure) == proved_by("{name} = -1", figure)
    return
  }

  plain = proved_by("{step}\n{product.first} is not perpendicular to {product.second}", figure)
  expect proved_by("{name} = {value}", figure) == plain
  expect proved_by("{name} = {value} != -1", figure) == plain
}

test "a product proves that neither segment is vertical only if it's compared with -1 alone" {
  figure = read_figure(rhombus)
  (line, is_proved) = each(
    ("slope AC * slope BD = -1", true),
    ("-1 = slope AC * slope BD = 2 * -1/2", true),
    ("slope AC * slope AB != -1", true),
    ("slope AC * slope AB = 3/2", false),
    ("slope AC * slope AB = 3/2 != -1", false),
    ("slope AC * slope AB != 2", false),
  )
  expect proved_by(line, figure).has(not_vertical(:ac)) == is_proved
  expect proved_by("{line}\nslope AC is not undefined", figure).has(not_vertical(:ac))
}

test "a wrong product is corrected in the same words, whatever it's compared with" {
  slopes = "In fact slope AB = 3/4 and slope AC = 2."
  vertical = "DA is vertical, so it has no slope to work with."
  (line, remark): (Str, Text) = each(
    ("slope AC * slope AB = -1", slopes),
    ("slope AC * slope AB = 3", slopes),
    ("slope AC * slope AB != 1.5", slopes),
    ("slope AC * slope AB = 2 * 4/3 != -1", "{slopes} Your working comes to 8/3."),
    ("slope AC * slope AB = 2 * 3/4 = 3 != -1", slopes),
    ("slope AC * slope BD = 2 * -1/2 != -1", "In fact slope AC = 2 and slope BD = -1/2."),
    (
      "slope AC * slope BD = -1 != 1 - 2",
      "In fact slope AC = 2 and slope BD = -1/2. Your working comes to -1.",
    ),
    ("slope AB * slope DA != -1", vertical),
    ("slope AB * slope DA != 2", vertical),
    ("slope DA * slope BC = 0 * 0 != -1", vertical),
  )
  expect remark_on(line) == remark
}

test "!= ends no other chain, and a product is compared with nothing but a number" {
  line = each(
    "_ = 3/2 != 2",
    "_ != -1 = -1",
    "_ != -1 != -1",
    "-1 != _ = 3/2",
    "_ = 3/2 > -1",
    "_ = 3/2 != -1 ≈ -1",
    "_ > 0",
    "_ = undefined",
    "_ = slope CD != -1",
    "_ = slope CD * slope AC",
    "3/2 = 3/2 != _",
    "slope AB = 3/4 != -1",
    "AB^2 = 25 != -1",
  )
  expect remark_on(line.replace("_", "slope AB * slope AC")).starts_with("This doesn't count")
}

test "a product's chain that goes on after != -1 is told what's wrong with the rest" {
  (rest, why) = each(
    ("!= -1 ≈ -1", "≈ only goes after a length"),
    ("!= -1 = -1", "only = can be chained"),
    ("!= -1 units", "expected one claim"),
    ("is not congruent to -1", "only two segments can be congruent"),
  )
  expect remark_on("slope AB * slope AC = 3/2 {rest}").starts_with("This doesn't count: {why}")
}
