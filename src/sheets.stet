// A sheet is a line of points, perhaps a line that says what to show, and then a student's work.
import ./arithmetic_lines { Link }
import ./checking { givens, is_given, is_true }
import ./figures { Figure }
import ./line_kinds { kind_of }
import ./meaning { all_hold, drawing_of, fact_holds, holds }
import ./model_proofs { can_be_shown, full_naming_of, naming_of }
import ./read_arithmetic { read_arithmetic }
import ./read_conclusions { read_conclusion }
import ./read_points { read_figure }
import ./read_steps { Step, read_step }
import ./reasoning { Textbook }
import ./refusals { Refusal }
import ./scanning { digits, normalized, small_letters }
import ./shapes { Shape }
import ./statements { Statement, are_exact, are_measurements, is_not_vertical }
import ./wording { all_worded_as_conclusions, worded, worded_as_conclusion }

// If nothing is `asked`, the task is to name the figure's most specific kind.
pub type Exercise { pub readonly figure: Figure, pub readonly asked: List<Statement>? }
  claim if @asked is some(asked) { can_be_set(asked, @figure) }

// A task is true, and asks for more than what's given.
pub spec fn can_be_set(asked: [Statement], figure: Figure) -> Bool {
  can_be_shown(asked, figure) and any goal in asked { not is_given(goal, figure) }
}

pub fn Exercise.new(take figure: Figure, take asked: List<Statement>?) -> Exercise {
  proved require if asked is some(task) { can_be_set(task, figure) }

  Exercise { figure, asked }
}

// What an answer has to establish.
pub fn Exercise.goals(self) -> List<Statement> {
  claim if @asked is some(asked) {
    result == asked
  } else {
    // The one goal is true, and names a kind of every shape that the figure has.
    result is [goal] and holds(goal, drawing_of(@figure)) and every shape: Shape {
      if fact_holds(:shape(shape), drawing_of(@figure)) {
        goal.is_so and goal.fact is :shape(kind) and kind.is_kind_of(shape)
      }
    }
  }

  @asked else [naming_of(@figure)]
}

// What the model proof establishes. For a name, it also rules out the more special kinds.
pub fn Exercise.model_goals(self) -> List<Statement> {
  claim can_be_set(@goals(), @figure) and can_be_shown(result, @figure)
  claim every goal in @goals() { result.has(goal) }

  @asked else full_naming_of(@figure)
}

pub type Entry =
  | step(Step)                   // It only has to be true.
  | conclusion(List<Statement>)  // It also has to follow from the steps.
  | arithmetic(List<Link>)       // It has to be true, but earns nothing.
  | unreadable(why: Text)

pub type Written {
  pub readonly line_number: Int,
  pub readonly text: Text,
  pub readonly entry: Entry,
}
  // A step that named a shape would let a conclusion be its own reason.
  claim if @entry is :step(Step { stated, .. }) { are_measurements(stated) }
  claim if @entry is :conclusion(stated) { are_exact(stated) }

  // All that a step states is a reason, except perhaps that a segment isn't vertical.
  claim if @entry is :step(step) {
    every statement in step.presumed { is_not_vertical(statement) }
  }

pub data Sheet { exercise: Exercise, work: List<Written> }

// `text` is as it was written, and `plain` is normalized and has no label.
data Line { number: Int, text: Str, plain: Text }

// Fails if the exercise is at fault. A fault in the student's work is for the marker to point out.
pub fn read_sheet(text: Str) -> Sheet {
  lines = content_lines(text)
  first = lines.first() else fail Refusal("the sheet is empty, and should begin with the points")
  figure = read_figure(first.plain) catch e { fail Refusal("line {first.number}: {e.why}") }
  var asked: List<Statement>? = none, work = List<Written>()
  for at, line in lines[1..] {
    if at == 0 and task_in(line.plain) is some(task) {
      asked = read_task(task, figure) catch e { fail Refusal("line {line.number}: {e.why}") }
    } else {
      work.push(read_work(line, figure))
    }
  }

  Sheet { exercise: Exercise { figure, asked }, work }
}

// Leaves out comments, which start with #, and blank lines.
fn content_lines(text: Str) -> List<Line> {
  var lines = List<Line>()
  for at, line in text.trim_prefix("\u{feff}").lines() {
    content = line.cut('#').0.trim()
    plain = normalized(content)
    if plain.is_blank() { continue }
    lines.push(Line { number: at + 1, text: content, plain: without_number(plain.trim()) })
  }

  lines
}

// If the line begins as a task does, returns the rest.
fn task_in(line: Str) -> Str? {
  if after_word(line, ["explain"]) is some(rest) { return after_word(rest, ["why"]) }
  after_word(line, ["show", "prove", "verify"])
}

fn read_task(task: Str, figure: Figure) -> List<Statement> {
  claim if succeeds { can_be_set(result, figure) }

  asked = read_conclusion(task.trim_prefix("that ").trim().trim_suffix("."), figure)
  if asked.first_where(statement => not is_true(statement, figure)) is some(untrue) {
    fail Refusal(
      "nobody can show that {worded_as_conclusion(untrue, figure)}, since {worded(naming_of(figure), figure)}"
    )
  }

  if Textbook(figure.family()).deduce(givens(figure)).has_all(asked) {
    fail Refusal(
      "it's given that {all_worded_as_conclusions(asked, figure)}, so ask for something more"
    )
  }

  asked
}

fn read_work(line: Line, figure: Figure) -> Written {
  claim if result.entry is :step(Step { stated, .. }) { are_measurements(stated) }

  sentence = line.plain.trim_suffix(".")
  said = after_word(sentence, ["so", "therefore", "hence", "thus"]) else sentence
  entry = read_entry(said, figure) catch e { Entry.unreadable(e.why) }
  Written { line_number: line.number, text: line.text, entry }
}

fn read_entry(said: Str, figure: Figure) -> Entry {
  match kind_of(said) {
    :step => :step(read_step(said, figure))
    :arithmetic => :arithmetic(read_arithmetic(said, figure))
    :conclusion => :conclusion(read_conclusion(said, figure))
  }
}

// Takes off a label such as "3. " or "3) ".
fn without_number(line: Str) -> Str {
  end = line.skip(0, digits)
  if end == 0 { return line }
  (line[end..].strip_prefix(". ") else line[end..].strip_prefix(") ") else line).trim()
}

const separators = ascii_set(" ,:")

// If the line starts with one of these words, returns the rest.
fn after_word(line: Str, words: [Str]) -> Str? {
  trimmed = line.trim()
  end = trimmed.skip(0, small_letters)
  if not words.has(trimmed[..end]) { return none }
  trimmed[end..].trim_chars(separators)
}
