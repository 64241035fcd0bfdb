import codec
import sha256
import ./checking { as_it_is, givens }
import ./read_points { read_figure }
import ./read_steps { Step }
import ./rules { Rule }
import ./samples { Sketch, assorted, figure_of, shapes_of, small }
import ./sheets { Entry, read_sheet }
import ./statements { is_a, parallel }
import ./theorems { every_reading }

// These work from the coordinates with plain Ints, and share nothing with the code that prints.
fn ends(segment: Segment, figure: Figure) -> (Int, Int, Int, Int) {
  (from, to) = (figure.points[Int(segment.from)], figure.points[Int(segment.to)])
  (small(from.x), small(from.y), small(to.x), small(to.y))
}

fn run_and_rise(segment: Segment, figure: Figure) -> (Int, Int) {
  (x1, y1, x2, y2) = ends(segment, figure)
  (x2 - x1, y2 - y1)
}

fn squared(segment: Segment, figure: Figure) -> Int {
  (run, rise) = run_and_rise(segment, figure)
  run * run + rise * rise
}

fn minus(end: Int, start: Int) -> Text {
  if start < 0 { "({end} - ({start}))" } else { "({end} - {start})" }
}

fn lowest_terms(top: Int, bottom: Int) -> Text {
  common = top.gcd(bottom) * bottom.sign()
  if bottom == common { "{top / common}" } else { "{top / common}/{bottom / common}" }
}

// By Cramer's rule, from each line's equation in the form ax + by = c.
fn meeting(first: Segment, second: Segment, figure: Figure) -> Text {
  ((x1, y1, x2, y2), (x3, y3, x4, y4)) = (ends(first, figure), ends(second, figure))
  (a, b, c) = (y2 - y1, x1 - x2, x1 * y2 - x2 * y1)
  (d, e, f) = (y4 - y3, x3 - x4, x3 * y4 - x4 * y3)
  "({lowest_terms(c * e - b * f, a * e - b * d)}, {lowest_terms(a * f - c * d, a * e - b * d)})"
}

// What a student who worked a statement out from the coordinates would write beside it.
fn by_hand(statement: Statement, figure: Figure) -> Text? {
  match statement.fact {
    :slope(segment, _) => {
      (x1, y1, x2, y2) = ends(segment, figure)
      if x1 == x2 {
        "it's vertical: both ends have x = {x1}"
      } else {
        "{minus(y2, y1)}/{minus(x2, x1)}"
      }
    }
    :squared_length(segment, _) => {
      (x1, y1, x2, y2) = ends(segment, figure)
      "{minus(x2, x1)}^2 + {minus(y2, y1)}^2"
    }
    :related(:crossing, first, second) if statement.is_so =>
      "they meet at {meeting(first, second, figure)}"
    :related(:same_length, first, second) => {
      (one, other) = (squared(first, figure), squared(second, figure))
      if one == other { "both are {one}" } else { "{one} isn't {other}" }
    }
    :related(:parallel | :perpendicular, _, _) => about_slopes(statement.fact, figure)
    :sum_against_square(first, second, _, third) => {
      (a, b, c) = (squared(first, figure), squared(second, figure), squared(third, figure))
      "{a} + {b} {["<", "=", ">"][(a + b - c).sign() + 1]} {c}"
    }
    else => none
  }
}

fn about_slopes(fact: Fact, figure: Figure) -> Text? {
  :related(relation, first, second) = fact else return none
  ((run, rise), (other_run, other_rise)) =
    (run_and_rise(first, figure), run_and_rise(second, figure))
  match (relation, [run, other_run].count(each => each == 0)) {
    (:parallel, 2) => "both are vertical"
    (:parallel, 1) => "only one is vertical"
    (:parallel, _) if rise * other_run == other_rise * run => "their slopes are equal"
    (:parallel, _) => "their slopes differ"
    (_, 0) if rise * other_rise == -run * other_run => "their slopes multiply to -1"
    (_, 0) => "their slopes don't multiply to -1"
    _ if rise == 0 or other_rise == 0 => "one is vertical and the other is horizontal"
    else => "one is vertical and the other isn't horizontal"
  }
}

// Reads a printed proof back. Each line must be the one that was proved, and what's beside it
// either the right arithmetic or a theorem that leads to it from the lines above.
fn expect_printed_rightly(figure: Figure, goals: [Statement], theorems: [Rule]) {
  lines = model_proof(figure, goals)
  text = proof_text(figure, lines)
  printed = text.lines().filter(line => not line.starts_with("#"))
  work = read_sheet("{figure}\n{text}").work
  expect work.size == lines.size and printed.size == lines.size
  var said = givens(figure)
  for at, line in lines {
    statement = line.statement
    expect work[at].entry
      == if line.is_conclusion {
        Entry.conclusion([statement])
      } else {
        Entry.step(Step { stated: [statement] })
      }

    reason = printed[at].cut_text("  # ").1 else panic("each line has a reason")
    is_restated = said.has(statement) and reason.starts_with("points are in a row exactly when")
    is_cited = theorems.any(
      rule => rule.reason == reason
        and rule.then == statement
        and rule.given.all(needed => said.has(needed))
    )
    if not is_restated and not is_cited { expect by_hand(statement, figure) == reason }
    said.push(statement)
  }
}

fn expect_each_proof_printed_rightly(figure: Figure) {
  theorems = every_reading(figure.family())
  shapes = shapes_of(figure.family())
  goals =
    shapes.map(shape => as_it_is(is_a(shape), figure)) + [as_it_is(parallel(:ab, :ac), figure)]
  for goal in goals { expect_printed_rightly(figure, [goal], theorems) }
  expect_printed_rightly(figure, goals, theorems)
  expect_printed_rightly(figure, goals.reversed(), theorems)
}

test "the right reason or working stands beside each line, for a figure of each kind" {
  set_time_limit(120s)
  expect_each_proof_printed_rightly(read_figure(each(assorted)))
}

test "the right reason or working stands beside each line of any naming" (sketch: Sketch) {
  set_time_limit(120s)
  figure = figure_of(sketch.points()) else return
  expect_printed_rightly(
    figure,
    Exercise(figure, none).model_goals(),
    every_reading(figure.family()),
  )
}

// A rule that's added for students' sake could give a model proof another route. If this fails,
// print the text before and after the change to see which.
test "a model proof is the one that it always has been, for a figure of each kind" {
  set_time_limit(120s)
  var text = ""
  for points in assorted {
    figure = read_figure(points)
    shapes = shapes_of(figure.family())
    goals =
      shapes.map(shape => as_it_is(is_a(shape), figure)) + [as_it_is(parallel(:ab, :ac), figure)]
    for goal in goals { text.add(proof_text(figure, model_proof(figure, [goal]))) }
    for task in [goals, goals.reversed()] {
      text.add(proof_text(figure, model_proof(figure, task)))
    }
  }

  expect codec.hex(sha256.sha256(text))
    == "38c7206d0ecc515c2ee99659f9af1d6037aa669628cd05a8758ce173e3abb54d"
}
