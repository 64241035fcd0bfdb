// Lays out a model proof in two columns. The reasons follow a #, so it can be handed in as it is.
import big { Integer }
import ./figures { Figure, Segment }
import ./fractions { Position, divide }
import ./model_proofs { Line, model_proof, naming_of }
import ./sheets { Exercise }
import ./statements { Fact, Statement }
import ./wording { worded, worded_as_conclusion }

// If nothing is asked, this names the figure, and shows that no more special name is right.
pub fn answer_text(exercise: Exercise) -> Text {
  figure = exercise.figure
  name = if exercise.asked is none { "{worded(naming_of(figure), figure)}.\n\n" } else { "" }
  name + proof_text(figure, model_proof(figure, exercise.model_goals()))
}

fn proof_text(figure: Figure, lines: [Line]) -> Text {
  rows = lines.map(line => (claim_text(line, figure), reason_text(line, figure)))
  width = rows.map(((said, _)) => said.size).max() else 0
  var text = "# Model proof for {figure}\n"
  if figure.kind() is not none { text.add("# {given_text(figure)}\n") }
  for (said, reason) in rows { text.add("{said.pad_end(width)}  # {reason}\n") }
  text
}

pub fn given_text(figure: Figure) -> Text {
  match figure.family() {
    :triangles => "Given: {figure.letters} is a triangle, as its points aren't in a row."
    :quadrilaterals => "Given: {figure.letters} is a quadrilateral, as no sides cross and no three points are in a row."
  }
}

fn claim_text(line: Line, figure: Figure) -> Text {
  if line.is_conclusion {
    "So {worded_as_conclusion(line.statement, figure)}"
  } else {
    worded(line.statement, figure)
  }
}

fn reason_text(line: Line, figure: Figure) -> Text {
  line.reason else working(line.statement.fact, figure)
}

// Shows how a measurement comes from the coordinates.
fn working(fact: Fact, figure: Figure) -> Text {
  match fact {
    :slope(segment, :undefined) =>
      "it's vertical: both ends have x = {figure.point(segment.from).x}"
    :slope(segment, _) => {
      (run, rise) = differences(segment, figure)
      "{rise}/{run}"
    }
    :squared_length(segment, _) => {
      (run, rise) = differences(segment, figure)
      "{run}^2 + {rise}^2"
    }
    :related(:crossing, first, second) => "they meet at {meeting_point(first, second, figure)}"
    else => panic("a model proof measures only slopes, lengths and crossings")
  }
}

fn differences(segment: Segment, figure: Figure) -> (Text, Text) {
  (from, to) = (figure.point(segment.from), figure.point(segment.to))
  (difference(to.x, from.x), difference(to.y, from.y))
}

fn difference(end: Integer, start: Integer) -> Text {
  if start.negative { "({end} - ({start}))" } else { "({end} - {start})" }
}

fn meeting_point(first: Segment, second: Segment, figure: Figure) -> Position {
  start = figure.point(first.from)
  (along, across) = (figure.vector(first), figure.vector(second))

  // They meet `part / whole` of the way along the first.
  part = start.to(figure.point(second.from)).cross(across)
  whole = along.cross(across)
  x = divide(start.x.mul(whole).add(along.x.mul(part)), whole)
  y = divide(start.y.mul(whole).add(along.y.mul(part)), whole)
  if (x, y) is (some(met_x), some(met_y)) { return Position { x: met_x, y: met_y } }
  panic("segments that cross aren't parallel")
}
