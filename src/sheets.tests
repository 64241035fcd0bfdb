import ./statements { is_a, parallel }

fn refusal(text: Str) -> Text {
  _ = read_sheet(text) catch e { return e.why }
  "read"
}

test "a sheet has points, a task, and work that keeps its line numbers" {
  sheet = read_sheet(
    "\u{feff}# Ann\r\n0,0 4,0 5,2 1,2\r\nShow that ABCD is a parallelogram.\r\n\r\n"
      + "1. So AB || CD  # by eye\r\n2) Therefore, ABCD is a rhombus.\r\nshow square"
  )
  expect sheet.exercise.goals() == [is_a(:parallelogram)]
  expect sheet.work == [
    Written { line_number: 5, text: "1. So AB || CD", entry: :step([parallel(:ab, :cd)]) },
    Written {
      line_number: 6,
      text: "2) Therefore, ABCD is a rhombus.",
      entry: :conclusion([is_a(:rhombus)]),
    },
    Written {
      line_number: 7,
      text: "show square",
      entry: :unreadable("\"show square\" isn't a shape or a claim that I know"),
    },
  ]
}

test "with no task, the goal is the most specific name" {
  expect read_sheet("0,0 1,0 1,1 0,1").exercise.goals() == [is_a(:square)]
  expect read_sheet("0,0 1,0 0,1 1,1").exercise.goals() == [is_a(:quadrilateral).denied()]
}

test "a number at the start of a step isn't taken for a label" {
  expect read_sheet("0,0 2,3 0,1\n1.5 = slope AB").work[0].entry
    == read_sheet("0,0 2,3 0,1\n1. slope AB = 3/2.").work[0].entry
}

test "an exercise that can't be done is refused" {
  expect refusal("# nothing\n") == "the sheet is empty, and should begin with the points"
  expect refusal("\n0,0 1,1") == "line 2: expected three or four points on one line, but found 2"
  expect refusal("0,0 4,0 0,3 4,3\nshow rectangle")
    == "line 2: nobody can show that ABCD is a rectangle, since ABCD is not a quadrilateral"
  expect refusal("0,0 4,0 0,3\nshow triangle")
    == "line 2: it's given that ABC is a triangle, so ask for something more"
}

test "any text at all is read as work, or marked as unreadable" (pieces: List<Text>) {
  _ = read_sheet("0,0 4,0 5,2 1,2\nshow parallelogram\n{pieces.join(" ")}")
}

// Each form of line, with a space between every two tokens.
const forms: List<Text> = [
  "slope AB = - 3 / 4",
  "slope of BC is undefined",
  "slope AB = slope CD = 0.75",
  "slope AB != slope BC",
  "slope AC * slope BD = -1",
  "AB is parallel to CD",
  "AB || CD",
  "AB is not perpendicular to BC",
  "AC does not cross BD",
  "midpoint AB = ( 2 , 3 / 2 )",
  "midpoint AC = midpoint BD",
  "AB ^ 2 = 25",
  "AB^2 = BC^2 = CD^2",
  "AB^2 + BC^2 = 50",
  "AB^2 + BC^2 < AC^2",
  "so ABCD is a rhombus but not a square",
  "ABCD is not a right trapezoid",
  "therefore kite",
  "A , B and C are not collinear",
]

test "numbering every line changes nothing that a sheet says" {
  points = each("0,0 4,0 5,2 1,2", "A(0, 0) B(4, 0) C(5, 2) D(1, 2)")
  task = each("Show that ABCD is a parallelogram.", "prove not a kite", "so kite")
  lines: List<Text> = ["{points}", "{task}"] + forms
  ending = each(". ", ") ", ".\t")
  labeled = List.filled_by(lines.size, at => "{at + 1}{ending}{lines[at]}")
  (plain, numbered) = (read_sheet(lines.join("\n")), read_sheet(labeled.join("\n")))
  expect numbered.exercise.figure == plain.exercise.figure
  expect numbered.exercise.asked == plain.exercise.asked
  expect numbered.work.map(written => written.entry) == plain.work.map(written => written.entry)
}

fn entry_for(tokens: [Str]) -> Entry {
  read_sheet("0,0 4,0 5,2 1,2\n{tokens.join(" ")}").work[0].entry
}

test "a word that would change what a line says is never skipped" {
  tokens = each(forms).words().list()
  original = entry_for(tokens)
  expect original is not :unreadable(_)
  for at in 0..=tokens.size {
    for extra in ["if", "or", "maybe", "never", "?", "!", "~", "\u{338}", "x", "E"] {
      expect entry_for(copy tokens[..at] + [extra] + tokens[at..]) is :unreadable(_)
    }

    for extra in ["not", "7", "BD", "square"] {
      changed = copy tokens[..at] + [extra] + tokens[at..]
      is_repeat = extra == "square" and tokens.has("square")
      expect is_repeat or entry_for(changed) != original
    }
  }
}

test "a word that's missing is never supplied" {
  tokens = each(forms).words().list()
  fillers = ["is", "does", "are", "to", "of", "a", "and", "so", "therefore"]
  for at, token in tokens {
    if fillers.has(token) or (token == "," and tokens.has("collinear")) { continue }
    expect entry_for(copy tokens[..at] + tokens[at + 1..]) != entry_for(tokens)
  }
}
