import ./sample_work { entry_for }
import ./statements { is_a, parallel }

fn refusal(text: Str) -> Text {
  _ = read_sheet(text) catch e { return e.why }
  "read"
}

test "a sheet has points, a task, and work that keeps its line numbers" {
  sheet = read_sheet(
    "\u{feff}# Ann\r\n0,0 4,0 5,2 1,2\r\nShow that ABCD is a parallelogram.\r\n\r\n"
      + "1. So AB || CD  # by eye\r\n2) Therefore, ABCD is a rhombus.\r\nshow square"
  )
  expect sheet.exercise.goals() == [is_a(:parallelogram)]
  expect sheet.work == [
    Written {
      line_number: 5,
      text: "1. So AB || CD",
      entry: :step(Step { stated: [parallel(:ab, :cd)] }),
    },
    Written {
      line_number: 6,
      text: "2) Therefore, ABCD is a rhombus.",
      entry: :conclusion([is_a(:rhombus)]),
    },
    Written {
      line_number: 7,
      text: "show square",
      entry: :unreadable("\"show square\" isn't a shape or a claim that I know"),
    },
  ]
}

test "with no task, the goal is the most specific name" {
  expect read_sheet("0,0 1,0 1,1 0,1").exercise.goals() == [is_a(:square)]
  expect read_sheet("0,0 1,0 0,1 1,1").exercise.goals() == [is_a(:quadrilateral).denied()]
}

test "a number at the start of a step isn't taken for a label" {
  expect read_sheet("0,0 2,3 0,1\n1.5 = slope AB").work[0].entry
    == read_sheet("0,0 2,3 0,1\n1. slope AB = 3/2.").work[0].entry
}

test "an exercise that can't be done is refused" {
  expect refusal("# nothing\n") == "the sheet is empty, and should begin with the points"
  expect refusal("\n0,0 1,1") == "line 2: expected three or four points on one line, but found 2"
  expect refusal("0,0 4,0 0,3 4,3\nshow rectangle")
    == "line 2: nobody can show that ABCD is a rectangle, since ABCD is not a quadrilateral"
  expect refusal("0,0 4,0 0,3\nshow triangle")
    == "line 2: it's given that ABC is a triangle, so ask for something more"
}

test "any text at all is read as work, or marked as unreadable" (pieces: List<Text>) {
  _ = read_sheet("0,0 4,0 5,2 1,2\nshow parallelogram\n{pieces.join(" ")}")
}

// Each form of line, with a space between every two tokens.
const forms: List<Text> = [
  "slope AB = - 3 / 4",
  "slope of BC is undefined",
  "slope AB = slope CD = 0.75",
  "slope AB != slope BC",
  "slope AC * slope BD = -1",
  "slope AB * slope BC = 3 / 10 != -1",
  "AB is parallel to CD",
  "AB || CD",
  "AB is not perpendicular to BC",
  "AC does not cross BD",
  "midpoint AB = ( 2 , 3 / 2 )",
  "midpoint AC = midpoint BD",
  "AB ^ 2 = 25",
  "AB^2 = BC^2 = CD^2",
  "AB^2 + BC^2 = 50",
  "AB^2 + BC^2 < AC^2",
  "| AB | = BC = 5",
  "AB ≅ CD",
  "AB < CD",
  "AB = CD ≈ 4.0",
  "AB = 2 √ 5 = 2*sqrt( 5 )",
  "AB + BC = AC",
  "AB is not congruent to BC",
  "so ABCD is a rhombus but not a square",
  "ABCD is not a right trapezoid",
  "therefore kite",
  "A , B and C are not collinear",
]

test "numbering every line changes nothing that a sheet says" {
  points = each("0,0 4,0 5,2 1,2", "A(0, 0) B(4, 0) C(5, 2) D(1, 2)")
  task = each("Show that ABCD is a parallelogram.", "prove not a kite", "so kite")
  lines: List<Text> = ["{points}", "{task}"] + forms
  ending = each(". ", ") ", ".\t")
  labeled = List.filled_by(lines.size, at => "{at + 1}{ending}{lines[at]}")
  (plain, numbered) = (read_sheet(lines.join("\n")), read_sheet(labeled.join("\n")))
  expect numbered.exercise.figure == plain.exercise.figure
  expect numbered.exercise.asked == plain.exercise.asked
  expect numbered.work.map(written => written.entry) == plain.work.map(written => written.entry)
}

test "a word that would change what a line says is never skipped" {
  tokens = each(forms).words().list()
  original = entry_for(tokens.join(" "))
  expect original is not :unreadable(_)
  for at in 0..=tokens.size {
    for extra in ["if", "or", "maybe", "never", "?", "!", "~", "\u{338}", "x", "E"] {
      changed = copy tokens[..at] + [extra] + tokens[at..]
      expect entry_for(changed.join(" ")) is :unreadable(_)
    }

    for extra in ["not", "7", "BD", "square"] {
      changed = copy tokens[..at] + [extra] + tokens[at..]
      is_repeat = extra == "square" and tokens.has("square")
      expect is_repeat or entry_for(changed.join(" ")) != original
    }
  }
}

test "a word that's missing is never supplied" {
  tokens = each(forms).words().list()
  fillers = ["is", "does", "are", "to", "of", "a", "and", "so", "therefore"]
  for at, token in tokens {
    if fillers.has(token) or (token == "," and tokens.has("collinear")) { continue }
    shortened = copy tokens[..at] + tokens[at + 1..]
    expect entry_for(shortened.join(" ")) != entry_for(tokens.join(" "))
  }
}

// Each plain wording, with an everyday one that means the same.
const rewordings: List<(Text, Text)> = [
  ("slope", "the slope"),
  ("slope", "The  slope"),
  ("midpoint", "the midpoint"),
  ("midpoint", "The Midpoint"),
  ("is not", "isn't"),
  ("is not", "isn’t"),
  ("does not", "doesn't"),
  ("does not", "doesn’t"),
  ("<=", "≤"),
  (">=", "≥"),
]

test "a line says the same in any mix of everyday wordings" {
  (plain, everyday) = each(rewordings)
  more: List<Text> = [
    "slope of AB is not slope of BC",
    "midpoint AB is not (1 + 1, 0)",
    "AB^2 is not 4",
    "AB^2 + BC^2 <= AC^2",
    "AC^2>=AB^2+BC^2",
  ]
  lines = (forms + more).filter(line => line.contains(plain))
  expect not lines.is_empty()
  for line in lines {
    expect entry_for(line) is not :unreadable(_)
    for (other, other_everyday) in rewordings {
      var reworded = line.replace(plain, everyday)
      if other != plain { reworded = reworded.replace(other, other_everyday) }
      expect entry_for(reworded) == entry_for(line)
    }
  }
}

// Returns what the task asks, or why it's refused.
fn task_for(line: Str) -> Text {
  sheet = read_sheet("0,0 4,0 5,2 1,2\n{line}") catch e { return e.why }
  asked = sheet.exercise.asked else return "no task"
  all_worded_as_conclusions(asked, sheet.exercise.figure)
}

test "one denial of several shapes says what a denial of each does, in a conclusion or a task" {
  (start, link) = each(("not", "or"), ("neither", "nor"))
  (before, after) =
    each(("", ""), ("ABCD is a parallelogram, ", ""), ("it is ", " but a parallelogram"))
  for first in Shape.all {
    for second in Shape.all {
      for shapes in [[first, second][..], [first, second, :kite][..]] {
        names = shapes.map(shape => shape.with_article())
        everyday = "{before}{start} {names.join(" {link} ")}{after}"
        plain = "{before}not {names.join(" and not ")}{after}"
        expect entry_for(everyday) == entry_for(plain)
        expect task_for("show {everyday}") == task_for("show {plain}")
      }
    }
  }
}

test "an or that no not covers is unread, and so is half of a neither and nor" {
  line = each(
    "a kite or a square",
    "a kite or not a square",
    "not a kite or not a square",
    "not a kite or a rhombus or not a square",
    "not a kite, or a square",
    "not a kite but a rhombus or a square",
    "not a kite and a rhombus or a square",
    "not a kite or a square and a rhombus",
    "not a kite or",
    "not or a kite",
    "either a kite or a square",
    "neither a kite",
    "neither a kite or a square",
    "neither a kite nor a square or a rhombus",
    "a kite nor a square",
    "neither a kite nor not a square",
    "not neither a kite nor a square",
  )
  expect entry_for("ABCD is {line}") is :unreadable(_)
  expect task_for("show that ABCD is {line}").starts_with("line 2: ")
}

test "the is only skipped before slope or midpoint" {
  line = each(
    "the AB^2 = 16",
    "slope AB = the 0",
    "slope AB is the undefined",
    "the the slope AB = 0",
    "slope the AB = 0",
  )
  expect entry_for(line) is :unreadable(_)
}

// A sentence as it's written, with what it means. If that's nothing, it must be unread.
fn expect_concluded(points: Str, sentence: Str, meant: List<Statement>?) {
  entry = read_sheet("{points}\nSo {sentence}.").work[0].entry
  stated = meant else {
    expect entry is :unreadable(_)
    expect refusal("{points}\nShow that {sentence}.") != "read"
    return
  }

  expect entry == :conclusion(stated)
  expect read_sheet("{points}\nShow that {sentence}.").exercise.asked == stated
}

test "a subject is read exactly when its noun and its letters both fit the points" {
  (points, shape, nouns, outlines): (Str, Shape, List<Str>, List<Str>) = each(
    ("P(0,0) Q(4,0) R(0,3)", :right, ["triangle ", "the triangle ", "△", "△ "], ["PQR", "QPR"]),
    (
      "P(0,0) Q(2,1) R(0,5) S(-2,1)",
      :kite,
      ["quadrilateral ", "the quadrilateral "],
      ["PQRS", "RQPS"],
    ),
  )
  all_nouns: List<Str> = [
    "",
    "triangle ",
    "the triangle ",
    "△",
    "△ ",
    "quadrilateral ",
    "the quadrilateral ",
    "the ",
    "the figure ",
    "the kite ",
    "the right triangle ",
  ]
  for noun in all_nouns {
    for letters in ["", "PQR", "QPR", "PQRS", "RQPS", "PRQS", "PQ", "ABC", "ABCD"] {
      fits = if letters.is_empty() {
        noun == "the figure " or (noun.starts_with("the ") and nouns.has(noun))
      } else {
        outlines.has(letters) and (noun.is_empty() or nouns.has(noun))
      }

      if noun.is_empty() and letters.is_empty() { continue }
      meant: List<Statement>? = if fits { [is_a(shape)] } else { none }
      expect_concluded(points, "{noun}{letters} is {shape.with_article()}", meant)
    }
  }
}

// The ways to begin a sentence and to carry it on, for a shape that's asserted and one that's
// denied.
const openings: List<(Text, Text)> = [
  ("", "not "),
  ("ABCD is ", "ABCD isn't "),
  ("it's ", "it's not "),
  ("It’s ", "it isn’t "),
  ("The figure is ", "the quadrilateral is not "),
]

const links: List<(Text, Text)> = [
  (" but ", " but not "),
  (" but is ", " but is not "),
  (", but  is ", ", but isn't "),
  (" and is ", " and is not "),
  (", and is ", " and isn’t "),
]

test "each shape is asserted or denied as was meant, however the clauses are joined" (
  shapes: [Shape; 3],
  wordings: [u8; 3],
) {
  points = "0,0 4,3 4,8 0,5"
  var sentence = "a rhombus", meant: List<Statement> = [is_a(:rhombus)]
  figure = read_figure(points)
  for at, shape in shapes {
    if not shape.is_kind_of(:quadrilateral) { continue }
    statement = checking.as_it_is(is_a(shape), figure)
    (asserting, denying) = links[Int(wordings[at]) % links.size]
    sentence.add("{if statement.is_so { asserting } else { denying }}{shape.with_article()}")
    meant.push(statement)
  }

  for (asserting, denying) in openings {
    expect_concluded(points, "{asserting}{sentence}", meant)
    expect_concluded(points, "{denying}a kite and is {sentence}", [is_a(:kite).denied()] + meant)
  }
}

test "aren't is read as are not" {
  expect_concluded("0,0 4,0 0,3 4,3", "A, B and C {each("aren't", "aren’t")} collinear", [
    parallel(:ab, :bc).denied(),
  ])
}
