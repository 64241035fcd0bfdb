// These tests run the real main on a simulated machine.
import server/scenarios { CommandResult, run_command }

fn with_tool(scene: fn()) { scenarios.run(main, autostart: false, scene) }

fn refused(why: Str) -> CommandResult {
  CommandResult { exit_code: 2, stderr: "graphproof: {why}\n" }
}

test "prove names the figure" with scenarios {
  with_tool(() => {
    expect run_command("prove -4,0 0,0 0,3")
      == CommandResult { stdout: "ABC is a right scalene triangle.\n" }
    expect run_command("prove P(0,0) Q(1,1) R(1,0) S(0,1)")
      == CommandResult { stdout: "PQRS is not a quadrilateral.\n" }
    expect run_command("prove 0,0 1,1 0,0") == refused("A and C are the same point")
  })
}
