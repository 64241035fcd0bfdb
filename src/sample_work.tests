// Reads and marks a student's work, for the other tests.
import ./marking { Marking, mark }
import ./read_steps { Step }
import ./report { report }
import ./sheets { Entry, Sheet, read_sheet }

// Each side is 5, AC is √80 and BD is √20, and the diagonals meet at (2, 4). AB has slope 3/4, AC
// has 2 and BD has -1/2. BC and DA are vertical.
pub const rhombus = "0,0 4,3 4,8 0,5"
pub const rhombus_task = "{rhombus}; show rhombus"

// The lines are separated by semicolons.
pub fn sheet_of(lines: Str) -> Sheet { read_sheet(lines.replace(";", "\n")) }

pub fn marking_of(lines: Str) -> Marking { mark(sheet_of(lines)) }

pub fn report_for(text: Str) -> Text {
  sheet = read_sheet(text)
  report(sheet, mark(sheet))
}

// Leaves out what's kept only for a remark, so that two ways to write one step are equal.
pub fn as_marked(entry: Entry) -> Entry {
  :step(step) = entry else return entry
  :step(Step { ..step, origins: Map(), is_about_lengths: false })
}

// How a line about the rhombus is read.
pub fn entry_for(line: Str) -> Entry { as_marked(read_sheet("{rhombus}\n{line}").work[0].entry) }

// The remark is empty if there's none.
pub data MarkedLine { label: Text, remark: Text }

// What the report says of a line about the rhombus. The step after it is enough for the task, which
// spares the report its slow search for a hint.
pub fn marked(line: Str) -> MarkedLine {
  sheet = read_sheet("{rhombus}\nshow not a kite\n{line}\nAB || CD")
  text = report(sheet, mark(sheet))

  // A row has the line's number, its label and its text. A remark is indented below it.
  rest = text.cut_text("\n{sheet.work[0].line_number}  ").1 else panic("the line has a row")
  [row, below, ..] = rest.lines() else panic("the next step has a row too")
  MarkedLine {
    label: row.cut(' ').0,
    remark: if below.starts_with(" ") { below.trim() } else { "" },
  }
}

pub fn remark_on(line: Str) -> Text { marked(line).remark }

// Each line must be read, and be marked right if it's true and wrong if it isn't.
pub fn expect_judged(points: Str, lines: [(Text, Bool)]) {
  sheet = read_sheet("{points}\n{lines.map(((line, _)) => copy line).join("\n")}")
  for at, verdict in mark(sheet).verdicts {
    (line, is_true) = lines[at]
    expect (line, verdict is :right, verdict is :untrue(_)) == (line, is_true, not is_true)
  }
}
