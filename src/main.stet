import cli
import io
import system
import ./diagnoses
import ./reports { Report }
import ./setups { SavedScene, Setup }
import ./syntax { key }

// Traces every microphone through the cables and saved mixer scenes in a folder, which has
// cables.txt, sheet.txt and scenes/NAME.txt.
type Command =
  | check(folder: cli.File, scene: Text?)  // find leaks, missing voices, doubled paths and loops
  | trace(folder: cli.File, scene: Text, source: Text)  // follow one source to every output

Command is cli.Cli

const all_clear: u8 = 0
const problems_found: u8 = 1
const bad_input: u8 = 2
const output_lost: u8 = 3

// Whether the command line asks for a scene to be checked.
spec fn is_asked_for(saved: SavedScene, only: Text?) -> Bool {
  if only is some(name) { key(saved.name) == key(name) } else { true }
}

// A check of no scenes at all isn't an all-clear, and nor is a check of all that left some unread.
spec fn all_is_well(setup: Setup, only: Text?) -> Bool {
  if only is none and not setup.skipped.is_empty() { return false }
  (any saved in setup.scenes { is_asked_for(saved, only) }) and every saved in setup.scenes {
    if is_asked_for(saved, only) { diagnoses.is_well(setup.rig, saved) }
  }
}

// Whether a text has the whole report on each scene that was asked for.
spec fn has_every_report(text: [u8], setup: Setup, only: Text?) -> Bool {
  every saved in setup.scenes {
    if is_asked_for(saved, only) {
      any part: Text {
        reports.is_report_on(part, setup.rig, saved) and text.contains(part)
      }
    }
  }
}

fn check(setup: Setup, only: Text?) -> Report {
  proved require setup.scenes.size > 0 and setup.has_distinct_names()
  claim if succeeds { (result.problem_count == 0) == all_is_well(setup, only) }
  claim if succeeds { has_every_report(result.text, setup, only) }

  if only is some(name) {
    return joined([reports.check(setup.rig, setup.find_scene(name))])
  }

  var parts = setup.scenes.map(saved => reports.check(setup.rig, saved))
  for file in setup.skipped {
    parts.push(Report { text: "Not checked: {file} isn't a .txt file\n", problem_count: 1 })
  }

  joined(parts)
}

fn joined(parts: [Report]) -> Report {
  claim (result.problem_count == 0) == every part in parts { part.problem_count == 0 }
  claim every part in parts { result.text.contains(part.text) }

  texts = parts.map(part => part.text)
  prove every at in 0..texts.size { texts.join("\n").contains(texts[at]) } by {
    join_keeps(texts, "\n", at)
  }

  Report { text: texts.join("\n"), problem_count: parts.sum(part => part.problem_count) }
}

proof fn join_keeps(parts: [[u8]], separator: [u8], at: Int) {
  require 0 <= at < parts.size
  claim appears_at(
    parts.join(separator),
    parts[at],
    parts[..at + 1].join(separator).size - parts[at].size,
  )

  if at < parts.size - 1 { join_keeps(parts[..parts.size - 1], separator, at) }
}

fn run(command: Command) -> Report {
  match command {
    :check(folder, scene) => check(setups.load(folder.path()), scene)
    :trace(folder, scene, source) => {
      setup = setups.load(folder.path())
      text = reports.trace(setup.rig, setup.find_scene(scene), setup.find_source(source))
      Report { text, problem_count: 0 }
    }
  }
}

fn main() -> u8 {
  // A check exits with 0 only if all is well, with 1 only if it isn't, and with either only after
  // it has printed the report on each scene.
  claim result > 1
    or cli.read<Command> failed _
    or any cli.read<Command>(_, _, _, _, _) returned command {
      if command is :check(folder, only) {
        any setups.load(from) returned setup {
          from == folder.path()
            and (result == 0) == all_is_well(setup, only)
            and io.printed() is some(printed)
            and has_every_report(printed, setup, only)
        }
      }
    }

  // The harm: a file has a mistake, and a volunteer takes what they see for an all-clear.
  claim if setups.load failed _ { result == 2 and io.write_stdout never called }

  command = cli.read<Command>("patchcheck") catch e { return cli.report(e) }
  report = run(command) catch refusal {
    return io.report(bad_input, "patchcheck: {system.unquoted_line(refusal.message)}")
  }

  io.write_stdout(report.text) catch e {
    return io.report(output_lost, "patchcheck: the report is incomplete: {e}")
  }

  if report.problem_count == 0 { all_clear } else { problems_found }
}
