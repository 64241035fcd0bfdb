import ./checking { Quantity, givens, is_true, measure }
import ./read_conclusions { read_conclusion }
import ./reasoning { Textbook }
import ./sample_work { report_for }
import ./samples { Sketch, assorted, figure_of, shapes_of }
import ./sheets { read_sheet }
import ./statements { is_a }
import ./wording { worded }

fn report_on(line: Str) -> Text { report_for("P(0,0) Q(5,0) R(3,3) S(0,2)\n{line}") }

test "a false line is answered with the values that it's about" {
  expect report_on("PQ || RS").contains("In fact slope PQ = 0 and slope RS = 1/3.")
  expect report_on("slope PQ * slope PS = -1")
    .contains("SP is vertical, so it has no slope to work with.")
  expect report_on("PQ^2 = QR^2").contains("In fact PQ^2 = 25 and QR^2 = 13.")
  expect report_on("midpoint PR = midpoint QS")
    .contains("In fact midpoint PR = (3/2, 3/2) and midpoint QS = (5/2, 1).")
  expect report_on("PQ^2 + QR^2 = PR^2").contains("In fact PQ^2 = 25, QR^2 = 13 and PR^2 = 18.")
  expect report_on("PQ crosses RS").contains("In fact PQ does not cross RS.")
  expect report_on("so kite").contains("In fact PQRS is an irregular quadrilateral.")
}

test "a sum is corrected in the order written only if it's compared with a number" {
  expect report_on("PR^2 + PQ^2 = 24").contains("In fact PR^2 = 18 and PQ^2 = 25.")
  expect report_on("PR^2 + PQ^2 < QR^2").contains("In fact PQ^2 = 25, PR^2 = 18 and QR^2 = 13.")
}

test "a student's text can't move the cursor" {
  expect not report_on("\u{1b}[2J\rMarks: 4 out of 4").bytes
    .any(byte => byte == 0x1b or byte == '\r')
}

const more_than_asked = "0,0 4,0 2,5\nshow isosceles\nso acute isosceles"

test "the hint is enough for a conclusion that says more than was asked" {
  expect report_for(more_than_asked)
    .contains("The steps would be enough with AB^2 = 16, BC^2 = 29 and AC^2 = 29.")
}

test "a conclusion that's marked as unproved isn't then said to be proved" {
  marked = report_for("{more_than_asked}\nAC^2 = BC^2 = 29")
  expect marked.contains("UNPROVED") and not marked.contains("prove the conclusion")
}

// The steps that a report says would be enough, one to a line.
fn advice_in(marked: Str) -> Text {
  rest = marked.cut_text("The steps would be enough with ").1 else return ""
  var steps = rest.cut('\n').0.replace(" and ", "\n")

  // A midpoint has a comma of its own, which a number follows.
  for start in ["slope", "midpoint", "A", "B", "C", "D"] {
    steps = steps.replace(", {start}", "\n{start}")
  }

  steps
}

test "true work that follows the report's advice gets full marks" (
  sketch: Sketch,
  picks: [u8; 2],
  taken: (Quantity, u8),
) {
  set_time_limit(120s)
  figure = figure_of(sketch.points()) else return
  family = figure.family()
  shapes = shapes_of(family).filter(shape => shape != family.shape)
  [task, other] = picks.map(
    pick => worded(as_it_is(is_a(shapes[Int(pick) % shapes.size]), figure), figure)
  ) else panic("there are two picks")
  segments = family.segments()
  step = worded(measure(taken.0, segments[Int(taken.1) % segments.size], figure), figure)
  work = "{figure}\nshow {task}\n{step}\nso {task}\nso {other}"
  expect report_for("{work}\n{advice_in(report_for(work))}").contains("Marks: 4 out of 4.")
}

// The marker never finds a counterexample, so it mustn't say that there is one.
test "an unproved line's remark says only what the marker has checked" (
  sketch: Sketch,
  quantity: Quantity,
  picks: [u8; 3],
) {
  set_time_limit(120s)
  figure = figure_of(sketch.points()) else return
  family = figure.family()
  segments = family.segments()
  steps = picks.map(pick => measure(quantity, segments[Int(pick) % segments.size], figure))
  shapes = shapes_of(family)
  stated = copy steps + shapes.map(shape => as_it_is(is_a(shape), figure))
  marked = report_for("{figure}\n{stated.map(statement => worded(statement, figure)).join("\n")}")
  reached = Textbook(family).deduce(givens(figure) + steps)
  lines = marked.lines()
  for at, line in lines {
    if not line.contains("UNPROVED") { continue }
    (granted, withheld) = lines[at + 1].trim().trim_prefix("It's true that ").cut_text(", but ")
    expect withheld == "the usual theorems don't lead to it from the true steps."
    expect read_conclusion(granted, figure)
      .all(said => is_true(said, figure) and not reached.has(said))
  }
}

test "the value of working is given only if that's the first false part of the line" {
  (line, remark) = each(
    ("PQ^2 = 5^2 = 4 * 5 = 3 * 5", "In fact PQ^2 = 25. Your working comes to 20."),
    ("4 * 5 = 20 = PQ^2", "In fact PQ^2 = 25. Your working comes to 20."),
    ("PQ^2 = 20 = 4 * 5", "In fact PQ^2 = 25."),
    ("PQ^2 = QR^2 = 4 * 5", "In fact PQ^2 = 25 and QR^2 = 13."),
    ("PQ^2 != 5^2", "In fact PQ^2 = 25. Your working comes to 25."),
    ("PQ^2 + QR^2 = 25 + 12", "In fact PQ^2 = 25 and QR^2 = 13. Your working comes to 37."),
    ("slope PQ = -1.5/-2", "In fact slope PQ = 0."),
    ("slope PQ = 0.5 + 1", "In fact slope PQ = 0. Your working comes to 3/2."),
    ("slope PQ = 5/0 = undefined", "In fact slope PQ = 0."),
    ("slope PQ = (5 - 0)/0 = undefined", "In fact slope PQ = 0. Your working comes to undefined."),
    ("slope PQ = undefined = (5 - 0)/0", "In fact slope PQ = 0."),
    ("midpoint PS = (-2/2, 1)", "In fact midpoint SP = (0, 1)."),
    ("midpoint PS = (1, (0 + 2)/2)", "In fact midpoint SP = (0, 1). Your working comes to (1, 1)."),
    (
      "slope PQ * slope RS = -3 * 1/3",
      "In fact slope PQ = 0 and slope RS = 1/3. Your working comes to -1.",
    ),
    ("slope PQ * slope PS = -3 * 1/3", "SP is vertical, so it has no slope to work with."),
  )
  expect report_on(line).contains("  {remark}\n")
}

test "work is marked the same however its task is worded" {
  points = each(assorted)
  exercise = read_sheet(points).exercise
  task = worded(naming_of(exercise.figure), exercise.figure)
  work = answer_text(exercise)
  expected = report_for("{points}\nShow that {task}.\n{work}")
  expect expected.contains("Marks: 4 out of 4.")
  for start in ["Prove", "Verify that", "verify:", "Explain why", "1) explain  why"] {
    expect report_for("{points}\n{start} {task}.\n{work}") == expected
  }
}

test "a line gets advice on setting a task exactly when it's unread and next after the points" {
  before = each("", "# Classify it.\n\n", "show kite\n", "AB^2 = 5\n", "Name it.\n")
  (line, is_unread) = each(
    ("Explain ABCD is a kite", true),
    ("Explain how ABCD is a kite", true),
    ("Why is ABCD a kite?", true),
    ("Verifying that ABCD is a kite", true),
    ("Find the slope of AB", true),
    ("AB^2 = 5", false),
    ("AB^2 = 6", false),
    ("ABCD is a kite", false),
  )
  marked = report_for("0,0 2,1 0,5 -2,1\n{before}{line}")
  below = marked.cut_text("  {line}\n").1 else panic("the line is marked")
  advice = ". If it's the task, begin it with \"Show that\", or put # before it.\n"
  expect below.contains(advice) == (is_unread and (before.is_empty() or before.starts_with("#")))
}
