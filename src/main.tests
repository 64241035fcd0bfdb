// What the tests in end_to_end/ need to run the real main on a simulated machine.
import server/scenarios { CommandResult, run_command }

pub fn with_tool(scene: fn()) { scenarios.run(main, autostart: false, scene) }

pub fn refused(why: Str) -> CommandResult {
  CommandResult { exit_code: 2, stderr: "graphproof: {why}\n" }
}

// Marks the work, and leaves the model proof out of what's printed.
pub fn before_model_proof(work: Str) -> CommandResult {
  marked = run_command("mark", input: work)
  CommandResult { ..marked, stdout: marked.stdout.cut_text("\n\n# Model proof").0 }
}
