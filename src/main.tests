// Runs the real main on a simulated machine. The tests that do so are in cases/, by subject.
import server/scenarios { CommandResult, run_command }

// The folder church/. Each of `scenes` is the name of a file in scenes/, and its text.
pub data Folder { cables: Text, sheet: Text, scenes: List<(Text, Text)> }

pub fn Folder.new(cables: Str, sheet: Str, scenes: [(Str, Str)]) -> Folder {
  Folder { cables, sheet, scenes: scenes.map(((name, text)) => (copy name, copy text)) }
}

// Runs `steps` on a new machine that has this folder.
pub fn Folder.visit(self, steps: fn()) {
  paths = @scenes.map(((name, _)) => "church/scenes/{name}")
  var files: List<(Str, [u8])> = [("church/cables.txt", @cables), ("church/sheet.txt", @sheet)]
  for at, (_, text) in @scenes { files.push((paths[at], text)) }
  scenarios.run(main, autostart: false, files: files, steps)
}

pub fn Folder.run(self, command: Str) -> CommandResult {
  var outcome = CommandResult {}
  @visit(() => { outcome = run_command(command) })
  outcome
}

pub fn succeeded(report: Str) -> CommandResult { CommandResult { stdout: "{report}\n" } }

pub fn found_problems(report: Str) -> CommandResult {
  CommandResult { exit_code: 1, stdout: "{report}\n" }
}

pub fn refused(message: Str) -> CommandResult {
  CommandResult { exit_code: 2, stderr: "patchcheck: {message}\n" }
}
