// The graphproof command. Only this module reads or prints anything.
import cli
import io
import system
import ./marking
import ./proof_text
import ./read_points
import ./report
import ./scanning { Unreadable }
import ./sheets

// Names the triangle or quadrilateral that points make, proves it, and marks a student's proof.
type Command =
  // name and prove the figure of three or four points, as in 0,0 4,0 0,3
  | prove(points: List<Text>)
  | mark(sheet: cli.File?)  // mark the points, task and steps in a file or on standard input

Command is cli.Cli

const less_than_full_marks: u8 = 1
const bad_input: u8 = 2

fn prove_points(points: [Text]) -> u8 {
  figure = read_points.read_figure(points.join(" "))
  print(proof_text.named_and_proved(figure))
  0
}

fn mark_sheet(file: cli.File?) -> u8 {
  reader = io.reader_or_stdin(file?.path())
  sheet = sheets.read_sheet(reader.read_all().utf8_lossy())
  marked = marking.mark(sheet)
  print(report.report(sheet, marked))
  if marked.grade is :full { 0 } else { less_than_full_marks }
}

fn print(lines: Str) { Console.print(lines.trim_suffix("\n")) }

fn run(command: Command) -> u8 {
  match command {
    :prove(points) => prove_points(points)
    :mark(sheet) => mark_sheet(sheet)
  }
}

fn main() -> u8 {
  command = cli.read<Command>("graphproof") catch e { return cli.report(e) }
  run(command) catch e {
    match e {
      Unreadable(unreadable) =>
        io.report(bad_input, "graphproof: {system.unquoted_line(unreadable.why)}")
      io.Error(error) => io.report(bad_input, "graphproof: {error}")
    }
  }
}
