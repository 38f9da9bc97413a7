// Runs the real main on a simulated machine. The tests that use this are in end_to_end/, which has
// a file for each subject.
import server/scenarios { CommandResult, read_file, run_command }

pub fn on_machine(scene: fn()) { scenarios.run(main, autostart: false, scene) }

pub fn refused(message: Str) -> CommandResult {
  CommandResult { exit_code: 2, stderr: "reflow: {message}\n" }
}

pub fn saved_text(path: Str) -> Text { read_file(path) else panic("it was shipped") }

pub fn damage(message: Str) -> CommandResult { refused("the archive is damaged: {message}") }

pub fn headline(arguments: Str) -> Text {
  outcome = run_command(arguments)
  "{outcome.exit_code} {outcome.stdout.lines()[0]}"
}
