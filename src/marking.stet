// Marks each line of a student's work, and grades the whole.
part proofs/model_marks

import ./arithmetic_lines { Link, first_slip, is_correct }
import ./checking { givens, is_given, is_true }
import ./figures { Figure }
import ./meaning { Drawing, all_hold, drawing_of, exact_ones_hold, fact_holds, holds }
import ./model_proofs { Line, ground_of, is_argument, model_proof }
import ./read_steps { Step }
import ./reasoning { Knowledge, Textbook }
import ./rules { Rule }
import ./sheets { Entry, Sheet, Written, can_be_set }
import ./statements { Statement }

// A line that isn't right holds the first of its statements or links that's at fault.
pub type Verdict =
  | right
  | untrue(Statement)
  | unsupported(Statement)  // a true conclusion that the true steps aren't enough for
  | miscalculated(Link)
  | unreadable(why: Text)

// How far the true steps go toward what the exercise asks.
pub type Reasons = no_steps | too_few | enough

pub const full_marks = 4

pub table Grade   | marks: Int | comment: Str {
  full            | 4          | "The conclusion is right, and the steps prove it."
  with_slips      | 3          | "The conclusion is right, and the true steps prove what was asked, but a line needs mending."
  unconcluded     | 2          | "The true steps are enough, but the conclusion is missing, wrong or too general."
  unproved        | 2          | "The conclusion is right, but the true steps aren't enough to prove it."
  bare_conclusion | 1          | "The conclusion is right, but no true step supports it."
  started         | 1          | "There's a true step, but not enough for a proof, and the conclusion is missing, wrong or too general."
  nothing         | 0          | "There's no true step, and the conclusion is missing, wrong or too general."
}

table grade_for(is_concluded: Bool, reasons: Reasons, is_all_right: Bool) -> Grade {
  true  | :enough   | true  => :full
  true  | :enough   | false => :with_slips
  true  | :too_few  | _     => :unproved
  true  | :no_steps | _     => :bare_conclusion
  false | :enough   | _     => :unconcluded
  false | :too_few  | _     => :started
  false | :no_steps | _     => :nothing
}

// There's a verdict for each line of the work.
pub data Marking { verdicts: List<Verdict>, reasons: Reasons, grade: Grade }

// Whether other points make a real triangle or quadrilateral if the exercise's points do.
spec fn could_be(drawing: Drawing, figure: Figure) -> Bool {
  actual = drawing_of(figure)
  outline = actual.family.shape
  drawing.is_of(actual.family)
    and (not fact_holds(:shape(outline), actual) or fact_holds(:shape(outline), drawing))
}

// Whether they also bear out every step of the work that's true. They needn't fit its rounded
// values, so those can never rule out a counterexample.
spec fn bears_out(drawing: Drawing, sheet: Sheet) -> Bool {
  actual = drawing_of(sheet.exercise.figure)
  could_be(drawing, sheet.exercise.figure) and every written in sheet.work {
    if written.entry is :step(Step { stated, .. }) and all_hold(stated, actual) {
      exact_ones_hold(stated, drawing)
    }
  }
}

// Reasons are sufficient if they leave no counterexample anywhere on the graph paper.
spec fn has_sufficient_reasons(sheet: Sheet, goals: [Statement]) -> Bool {
  every drawing: Drawing {
    if bears_out(drawing, sheet) { all_hold(goals, drawing) }
  }
}

spec fn conclusions_hold(work: [Written], drawing: Drawing) -> Bool {
  every written in work {
    if written.entry is :conclusion(stated) { all_hold(stated, drawing) }
  }
}

// The work has a conclusion, none is false, and any figure that they describe is as was asked.
spec fn answers_the_task(sheet: Sheet, goals: [Statement]) -> Bool {
  figure = sheet.exercise.figure
  sheet.work.any(written => written.entry is :conclusion(_))
    and conclusions_hold(sheet.work, drawing_of(figure))
    and every drawing: Drawing {
      if could_be(drawing, figure) and conclusions_hold(sheet.work, drawing) {
        all_hold(goals, drawing)
      }
    }
}

// Whether a verdict that picks out a statement is right about it.
spec fn is_fair(verdict: Verdict, stated: [Statement], actual: Drawing) -> Bool {
  match verdict {
    :right => all_hold(stated, actual)
    :untrue(statement) => stated.has(statement) and not holds(statement, actual)
    :unsupported(statement) => stated.has(statement) and all_hold(stated, actual)
    :miscalculated(_) | :unreadable(_) => false
  }
}

// Arithmetic is ticked if it's true, and otherwise is shown a link of its own that's false.
spec fn is_fair_to_numbers(verdict: Verdict, links: [Link]) -> Bool {
  match verdict {
    :right => is_correct(links)
    :miscalculated(slip) => links.has(slip) and not slip.holds()
    else => false
  }
}

spec fn is_true_line(entry: Entry, actual: Drawing) -> Bool {
  match entry {
    :step(Step { stated, .. }) | :conclusion(stated) => all_hold(stated, actual)
    :arithmetic(links) => is_correct(links)
    :unreadable(_) => false
  }
}

spec fn knows_the_steps(knowledge: Knowledge, work: [Written]) -> Bool {
  every written in work {
    if written.entry is :step(step) {
      every statement in step.stated { step.presumed.has(statement) or knowledge.has(statement) }
    }
  }
}

spec fn knows_the_conclusions(knowledge: Knowledge, work: [Written]) -> Bool {
  every written in work {
    if written.entry is :conclusion(stated) { knowledge.has_all(stated) }
  }
}

spec fn concludes(work: [Written], goal: Statement) -> Bool {
  any written in work { written.entry is :conclusion(stated) and stated.has(goal) }
}

// Every line is true, and whoever knew the theorems and the steps would know the conclusions.
spec fn is_textbook_work(work: [Written], figure: Figure, theorems: [Rule]) -> Bool {
  opaque
  every written in work { is_true_line(written.entry, drawing_of(figure)) }
    and every knowledge: Knowledge {
      if knowledge.obeys(figure.family(), theorems)
          and every given: Statement { not is_given(given, figure) or knowledge.has(given) }
          and knows_the_steps(knowledge, work) {
        knows_the_conclusions(knowledge, work)
      }
    }
}

spec fn is_all_borne_out(work: [Written], actual: Drawing, knowledge: Knowledge) -> Bool {
  every written in work {
    is_true_line(written.entry, actual)
      and (written.entry is not :conclusion(stated) or knowledge.has_all(stated))
  }
}

// Something is concluded, and so is each goal that isn't given.
spec fn concludes_all(work: [Written], figure: Figure, goals: [Statement]) -> Bool {
  opaque
  any goal in goals { concludes(work, goal) }
    and every goal in goals { is_given(goal, figure) or concludes(work, goal) }
}

pub fn mark(sheet: Sheet) -> Marking {
  spec actual = drawing_of(sheet.exercise.figure)

  // A correct conclusion with insufficient reasons never earns full credit, or even three marks.
  claim if result.grade.marks >= 3 { has_sufficient_reasons(sheet, sheet.exercise.goals()) }

  // Nor do sufficient reasons with a conclusion that's missing, false or beside the point.
  claim if result.grade.marks >= 3 { answers_the_task(sheet, sheet.exercise.goals()) }

  // Two marks take one or the other.
  claim if result.grade.marks >= 2 {
    has_sufficient_reasons(sheet, sheet.exercise.goals())
      or answers_the_task(sheet, sheet.exercise.goals())
  }

  claim (result.grade.marks == full_marks)
    == (result.grade.marks >= 3 and result.verdicts.all(verdict => verdict is :right))

  // Good work does get them.
  spec is_good = is_textbook_work(sheet.work, sheet.exercise.figure, Textbook(actual.family).rules)
    and concludes_all(sheet.work, sheet.exercise.figure, sheet.exercise.goals())
  claim if is_good { result.grade.marks == full_marks }

  claim result.verdicts.size == sheet.work.size
  claim every at, written in sheet.work {
    match written.entry {
      :step(Step { stated, .. }) => (result.verdicts[at] is :right) == all_hold(stated, actual)
      :conclusion(stated) => result.verdicts[at] is not :right
        or (all_hold(stated, actual) and has_sufficient_reasons(sheet, stated))
      :arithmetic(links) => is_fair_to_numbers(result.verdicts[at], links)
      :unreadable(_) => result.verdicts[at] is not :right
    }
  }

  claim every at, written in sheet.work {
    if written.entry is :step(Step { stated, .. }) | :conclusion(stated) {
      is_fair(result.verdicts[at], stated, actual)
    }
  }

  figure = sheet.exercise.figure
  steps = true_steps(sheet)
  textbook = Textbook(figure.family())
  knowledge = textbook.deduce(givens(figure) + steps)
  prove every statement: Statement, drawing: Drawing {
    if knowledge.has(statement) and not statement.is_rounded() and bears_out(drawing, sheet) {
      holds(statement, drawing)
    }
  }

  prove if is_good { is_all_borne_out(sheet.work, actual, knowledge) } by {
    prove textbook.rules == Textbook(actual.family).rules
    prove knowledge.has_all(givens(figure)) and knowledge.has_all(steps)
    prove knows_the_steps(knowledge, sheet.work)
    prove knows_the_conclusions(knowledge, sheet.work)
  }

  prove if is_good { knowledge.has_all(sheet.exercise.goals()) }

  reasons: Reasons = if knowledge.has_all(sheet.exercise.goals()) {
    :enough
  } else if steps.is_empty() {
    :no_steps
  } else {
    :too_few
  }

  verdicts = sheet.work.map(written => verdict_on(written.entry, figure, knowledge))
  is_all_right = verdicts.all(verdict => verdict is :right)
  Marking {
    verdicts,
    reasons,
    grade: grade_for(is_concluded(sheet, textbook), reasons, is_all_right),
  }
}

// All that the true steps prove. A step that's partly false counts for nothing.
pub fn true_steps(sheet: Sheet) -> List<Statement> {
  claim every drawing: Drawing {
    if bears_out(drawing, sheet) { exact_ones_hold(result, drawing) }
  }

  claim every written in sheet.work {
    if written.entry is :step(step) and all_hold(step.stated, drawing_of(sheet.exercise.figure)) {
      every statement in step.stated { step.presumed.has(statement) or result.has(statement) }
    }
  }

  var steps = List<Statement>()
  for written in sheet.work {
    if written.entry is :step(step) and first_untrue(step.stated, sheet.exercise.figure) is none {
      step.add_reasons(edit steps)
    }
  }

  steps
}

fn first_untrue(stated: [Statement], figure: Figure) -> Statement? {
  claim (result is none) == all_hold(stated, drawing_of(figure))
  claim if result is some(untrue) { stated.has(untrue) and not holds(untrue, drawing_of(figure)) }

  stated.first_where(statement => not is_true(statement, figure))
}

fn verdict_on(entry: Entry, figure: Figure, knowledge: Knowledge) -> Verdict {
  claim (result is :right) == match entry {
    :step(Step { stated, .. }) => all_hold(stated, drawing_of(figure))
    :conclusion(stated) => all_hold(stated, drawing_of(figure)) and knowledge.has_all(stated)
    :arithmetic(links) => is_correct(links)
    :unreadable(_) => false
  }

  claim if entry is :arithmetic(links) { is_fair_to_numbers(result, links) }

  claim if entry is :step(Step { stated, .. }) | :conclusion(stated) {
    is_fair(result, stated, drawing_of(figure))
  }

  match entry {
    :unreadable(why) => :unreadable(why)
    :step(Step { stated, .. }) | :conclusion(stated)
      if first_untrue(stated, figure) is some(untrue) => :untrue(untrue)
    :conclusion(stated) if stated.first_where(each => not knowledge.has(each)) is some(leap) =>
      :unsupported(leap)
    :arithmetic(links) if first_slip(links) is some(slip) => :miscalculated(slip)
    :step(_) | :conclusion(_) | :arithmetic(_) => :right
  }
}

// Whether the conclusions answer the question, as "square" does "show rhombus". One false
// conclusion spoils the rest, so that it doesn't pay to list every shape.
fn is_concluded(sheet: Sheet, textbook: Textbook) -> Bool {
  proved require textbook.family == sheet.exercise.figure.family()
  claim if result { answers_the_task(sheet, sheet.exercise.goals()) }
  claim if conclusions_hold(sheet.work, drawing_of(sheet.exercise.figure))
      and concludes_all(sheet.work, sheet.exercise.figure, sheet.exercise.goals()) {
    result
  }

  figure = sheet.exercise.figure
  concluded = conclusions(sheet.work)
  not concluded.is_empty()
    and first_untrue(concluded, figure) is none
    and textbook.deduce(givens(figure) + concluded).has_all(sheet.exercise.goals())
}

fn conclusions(work: [Written]) -> List<Statement> {
  claim result.is_empty() or work.any(written => written.entry is :conclusion(_))
  claim every drawing: Drawing { all_hold(result, drawing) == conclusions_hold(work, drawing) }
  claim every goal: Statement {
    if concludes(work, goal) { result.has(goal) }
  }

  var concluded = List<Statement>()
  for written in work {
    if written.entry is :conclusion(stated) { concluded.extend(stated) }
  }

  concluded
}
