// The graphproof command. Only this module reads or prints anything.
import cli
import io
import system
import ./proof_text
import ./read_points

// Names the triangle or quadrilateral that points make, and proves it.
type Command =
  | prove(points: List<Text>)  // name the figure that three or four points make, as in 0,0 4,0 0,3

Command is cli.Cli

fn prove_points(points: [Text]) -> Text {
  figure = read_points.read_figure(points.join(" "))
  proof_text.named_and_proved(figure)
}

fn run(command: Command) -> u8 {
  match command {
    :prove(points) => Console.print(prove_points(points).trim_end())
  }

  0
}

fn main() -> u8 {
  command = cli.read<Command>("graphproof") catch e { return cli.report(e) }
  run(command) catch e { io.report(2, "graphproof: {system.unquoted_line(e.why)}") }
}
