// The graphproof command. Only this module reads or prints anything.
import cli
import io
import system
import ./completing
import ./generating
import ./marking
import ./proof_text
import ./read_points
import ./refusals { Refusal }
import ./report
import ./shapes { Shape }
import ./sheets

// Names the triangle or quadrilateral that points make, proves it, and marks a student's proof.
type Command =
  // name and prove the figure of three or four points, as in 0,0 4,0 0,3
  | prove(points: List<Text>)
  | mark(sheet: cli.File?)  // mark the points, task and steps in a file or on standard input
  | new(shape: List<Text>, NewOptions)  // make an exercise on a shape, such as right trapezoid

data NewOptions {
  seed: u64?,    // make the same exercise again
  from: Text?,   // use these three corners of a parallelogram, rectangle, rhombus or square
  answer: Bool,  // fill in the model proof
}

Command is cli.Cli
NewOptions is cli.Cli { from as "--from POINTS" }

const fresh_seeds = 1_000_000_000  // A seed is short enough to type again.
const less_than_full_marks: u8 = 1
const bad_input: u8 = 2
const lost_output: u8 = 101  // The runtime only exits with this by itself if main returns 0.

fn prove_points(points: [Text]) -> u8 {
  figure = read_points.read_figure(points.join(" "))
  print(proof_text.answer_text(sheets.Exercise(figure, none)))
  0
}

fn mark_sheet(file: cli.File?) -> u8 {
  reader = io.reader_or_stdin(file?.path())
  sheet = sheets.read_sheet(reader.read_all().utf8_lossy())
  marked = marking.mark(sheet)
  print(report.report(sheet, marked))
  if Stdout.flush() is :failed(_) {
    return io.report(lost_output, "The program couldn't write its standard output.")
  }

  if marked.grade is :full { 0 } else { less_than_full_marks }
}

fn new_exercise(name: Str, options: NewOptions) -> u8 {
  if options.from is some(points) { return new_from_points(name, points, options) }
  shape = shapes.named(name) else {
    titles = Shape.all.filter(shape => shape != :equilateral).map(shape => "{shape.title}")
    fail Refusal("choose one of these shapes: {titles.join(", ")}")
  }

  seed = options.seed else u64(Random.below(fresh_seeds))
  sheet = generating.sheet_for(shape, seed, options.answer)
    else fail Refusal("no three whole-number points make an equilateral triangle")
  print(sheet)
  0
}

fn new_from_points(name: Str, points: Str, options: NewOptions) -> u8 {
  if options.seed is not none { fail Refusal("give --from or --seed, but not both") }

  // Without quotes, all but the first point end up in the shape's name.
  if name.has(',') {
    fail Refusal("put all three points after --from, in one pair of quotes")
  }

  shape = shapes.named(name) else fail completing.other_shape()
  print(generating.sheet_from(shape, points, options.answer))
  0
}

fn print(lines: Str) { Console.print(lines.trim_suffix("\n")) }

fn run(command: Command) -> u8 {
  match command {
    :prove(points) => prove_points(points)
    :mark(sheet) => mark_sheet(sheet)
    :new(shape, options) => new_exercise(shape.join(" "), options)
  }
}

fn main() -> u8 {
  command = cli.read<Command>("graphproof") catch e { return cli.report(e) }
  run(command) catch e {
    match e {
      Refusal(refusal) => io.report(bad_input, "graphproof: {system.unquoted_line(refusal.why)}")
      io.Error(error) => io.report(bad_input, "graphproof: {error}")
    }
  }
}
