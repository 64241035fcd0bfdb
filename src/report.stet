// Writes the marked work that goes back to the student.
import printf
import ./checking { as_it_is, is_true, measure_all }
import ./figures { Figure }
import ./hints { still_needed }
import ./lengths { Surd }
import ./marking { Marking, Verdict, full_marks, true_steps }
import ./meaning { Drawing, all_hold, drawing_of, holds }
import ./model_proofs { naming_of }
import ./proof_text { answer_text, given_text }
import ./read_steps { Step }
import ./sheets { Exercise, Sheet, Written }
import ./statements { Fact, Statement }
import ./wording { all_worded, all_worded_as_conclusions, worded_as_conclusion }

const task_advice = "If it's the task, begin it with \"Show that\", or put # before it."

pub fn report(sheet: Sheet, marking: Marking) -> Text {
  figure = sheet.exercise.figure
  var text = "{figure}\n{task_text(sheet.exercise)}\n"
  if figure.kind() is not none { text.add("{given_text(figure)}\n") }
  if sheet.work.last() is some(last) {
    text.add("\n")
    width = "{last.line_number}".size
    for at, written in sheet.work {
      could_be_task = at == 0 and sheet.exercise.asked is none
      text.add(marked_line(written, marking.verdicts[at], could_be_task, figure, width))
    }
  }

  text.add("\nMarks: {marking.grade.marks} out of {full_marks}. {marking.grade.comment}\n")
  unproved = unproved_conclusions(sheet.work, marking.verdicts)
  if marking.reasons is not :enough or not unproved.is_empty() {
    needed = still_needed(figure, true_steps(sheet), sheet.exercise.goals() + unproved)
    text.add("The steps would be enough with {all_worded(needed, figure)}.\n")
  }

  "{text}\n{answer_text(sheet.exercise)}"
}

// These are all true, and may say more than was asked.
fn unproved_conclusions(work: [Written], verdicts: [Verdict]) -> List<Statement> {
  var unproved = Set<Statement>()
  for at, written in work {
    if verdicts[at] is :unsupported(_) and written.entry is :conclusion(stated) {
      unproved.extend(stated)
    }
  }

  unproved.keys()
}

fn task_text(exercise: Exercise) -> Text {
  figure = exercise.figure
  if exercise.asked is some(asked) {
    return "Task: show that {all_worded_as_conclusions(asked, figure)}."
  }

  "Task: name the most specific kind of {figure.family().shape.title} that {figure.letters} is, if it is one, and prove it."
}

fn marked_line(
  written: Written,
  verdict: Verdict,
  could_be_task: Bool,
  figure: Figure,
  width: Size,
) -> Text {
  (label, remark): (Str, Text?) = match verdict {
    :right if written.entry is :step(Step { stated: [only], .. }) and only.is_rounded() =>
      ("right", "A rounded length isn't a reason, so give the exact one too.")
    :right => ("right", none)
    :untrue(statement) if written.entry is :step(step) => (
      "WRONG",
      correction(statement, figure, in_lengths: step.is_about_lengths)
        + origin_note(step, statement, figure),
    )
    :untrue(statement) => ("WRONG", correction(statement, figure))
    :miscalculated(slip) => ("WRONG", "The numbers come to {slip.left} and {slip.right}.")
    :unsupported(statement) => (
      "UNPROVED",
      "It's true that {worded_as_conclusion(statement, figure)}, but the usual theorems don't lead to it from the true steps.",
    )
    :unreadable(why) if could_be_task => ("UNREAD", "This doesn't count: {why}. {task_advice}")
    :unreadable(why) => ("UNREAD", "This doesn't count: {why}.")
  }

  // A student's own text mustn't be able to redraw the marks on a terminal.
  margin = "{"{written.line_number}".pad_start(width)}  {label.pad_end(8)}  "
  line = "{margin}{printf.replace_control_chars(written.text)}\n"
  note = remark else return line
  "{line}{" ".repeat(margin.size + 2)}{printf.replace_control_chars(note)}\n"
}

// Says what's so, in place of a false statement.
fn correction(untrue: Statement, figure: Figure, in_lengths: Bool = false) -> Text {
  if untrue.fact is :slope(segment, :undefined) and not untrue.is_so {
    return "{figure.name_of(segment)} is vertical, so it has no slope to work with."
  }

  truth = truth_about(untrue.fact, figure)
  said = if in_lengths { truth.map(statement => unsquared(statement)) } else { truth }
  "In fact {all_worded(said, figure)}."
}

// Turns AB^2 = 80 into AB = √80.
fn unsquared(statement: Statement) -> Statement {
  claim every drawing: Drawing { holds(result, drawing) == holds(statement, drawing) }

  :squared_length(segment, square) = statement.fact else return statement
  Statement { fact: :length(segment, Surd.root_of(square)), is_so: statement.is_so }
}

fn origin_note(step: Step, untrue: Statement, figure: Figure) -> Text {
  match step.origins.get(untrue) {
    some(:working(value)) => " Your working comes to {value}."
    some(:decimal(if_rounded)) if is_true(if_rounded, figure) => " Write ≈ before a rounded value."
    else => ""
  }
}

// Returns the values that a fact is about, or else the truth of the matter.
fn truth_about(fact: Fact, figure: Figure) -> List<Statement> {
  claim all_hold(result, drawing_of(figure))
  claim result.size > 0

  match fact {
    :slope(segment, _) => measure_all(:slope, [segment], figure)
    :product(first, second, _) =>
      measure_all(:slope, [first, second].sorted_by(segment => Int(segment)), figure)
    :squared_length(segment, _) | :length(segment, _) | :rounded_length(segment, _) =>
      measure_all(:squared_length, [segment], figure)
    :midpoint(segment, _) => measure_all(:midpoint, [segment], figure)
    :related(:parallel | :perpendicular, first, second) =>
      measure_all(:slope, [first, second], figure)
    :related(:same_length, first, second) | :sum_of_squares(first, second, _) =>
      measure_all(:squared_length, [first, second], figure)
    :related(:same_midpoint, first, second) => measure_all(:midpoint, [first, second], figure)
    :related(:crossing, _, _) => [as_it_is(Statement { fact }, figure)]
    :shorter(first, second) =>
      measure_all(:squared_length, [first, second].sorted_by(segment => Int(segment)), figure)
    :sum_against_square(first, second, _, third) | :sum_of_lengths(first, second, third) =>
      measure_all(:squared_length, [first, second, third], figure)
    :shape(_) => [naming_of(figure)]
  }
}
