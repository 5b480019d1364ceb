import cli
import io
import system
import ./reports { Report }
import ./setups { Setup }

// Traces every microphone through the cables and saved mixer scenes in a folder, which has
// cables.txt, sheet.txt and scenes/NAME.txt.
type Command =
  | check(folder: cli.File, scene: Text?)  // find leaks, missing voices, doubled paths and loops
  | trace(folder: cli.File, scene: Text, source: Text)  // follow one source to every output

Command is cli.Cli

const all_clear: u8 = 0
const problems_found: u8 = 1
const bad_input: u8 = 2
const output_lost: u8 = 3

fn check(setup: Setup, only: Text?) -> Report {
  if only is some(name) { return reports.check(setup.rig, setup.find_scene(name)) }

  var parts = setup.scenes.map(saved => reports.check(setup.rig, saved))
  for file in setup.skipped {
    parts.push(Report { text: "Not checked: {file} isn't a .txt file\n", problem_count: 0 })
  }

  Report {
    text: parts.map(part => part.text).join("\n"),
    problem_count: parts.sum(part => part.problem_count),
  }
}

fn run(command: Command) -> Report {
  match command {
    :check(folder, scene) => check(setups.load(folder.path()), scene)
    :trace(folder, scene, source) => {
      setup = setups.load(folder.path())
      text = reports.trace(setup.rig, setup.find_scene(scene), setup.find_source(source))
      Report { text, problem_count: 0 }
    }
  }
}

fn main() -> u8 {
  command = cli.read<Command>("patchcheck") catch e { return cli.report(e) }
  report = run(command) catch refusal {
    return io.report(bad_input, "patchcheck: {system.unquoted_line(refusal.message)}")
  }

  io.write_stdout(report.text) catch e {
    return io.report(output_lost, "patchcheck: the report is incomplete: {e}")
  }

  if report.problem_count == 0 { all_clear } else { problems_found }
}
