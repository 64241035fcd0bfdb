// The model proof would itself earn full marks, for any exercise.
part of marking

// Whether the work says just what the lines do. That printed lines read back so is only tested.
spec fn copies_out(work: [Written], lines: [Line]) -> Bool {
  work.size == lines.size and every at, line in lines {
    match work[at].entry {
      :step(step) =>
        not line.is_conclusion and step.stated == [line.statement] and step.presumed.is_empty()
      :conclusion(stated) => line.is_conclusion and stated == [line.statement]
      :arithmetic(_) | :unreadable(_) => false
    }
  }
}

pub proof fn the_model_proof_earns_full_marks(sheet: Sheet) {
  spec figure = sheet.exercise.figure
  claim if sheet.exercise.goals() returns _
      and sheet.exercise.model_goals() returns shown
      and Textbook(figure.family()) returns _
      and givens(figure) returns _
      and model_proof(figure, shown) returns lines
      and copies_out(sheet.work, lines)
      and mark(sheet) returns marking {
    marking.grade.marks == full_marks
  }

  if sheet.exercise.goals() returns goals
      and sheet.exercise.model_goals() returns shown
      and Textbook(figure.family()) returns textbook
      and givens(figure) returns given
      and model_proof(figure, shown) returns lines
      and copies_out(sheet.work, lines) {
    copy_is_textbook_work(sheet.work, lines, figure, given, textbook)
    copy_concludes_all(sheet.work, lines, figure, goals)
  }
}

proof fn copy_is_textbook_work(
  work: [Written],
  lines: [Line],
  figure: Figure,
  given: [Statement],
  textbook: Textbook,
) {
  require copies_out(work, lines), is_argument(lines, given, ground_of(figure, textbook))
  require every statement in given { is_given(statement, figure) }
  claim is_textbook_work(work, figure, textbook.rules)
}

proof fn copy_concludes_all(work: [Written], lines: [Line], figure: Figure, goals: [Statement]) {
  require copies_out(work, lines), can_be_set(goals, figure)
  require every goal in goals {
    is_given(goal, figure) or model_proofs.concludes(lines, goal)
  }

  claim concludes_all(work, figure, goals)
}
