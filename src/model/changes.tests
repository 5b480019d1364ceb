// Marking effects, or sending sources away, changes no more of a report than it should.
import ../reports
import ./churches { Files, report_on, varied, with_away, with_effects }
import ./slow_model { Church }

// Leaves out where to close a leak, and what that would cost.
fn without_point(entry: Str) -> Text {
  entry.lines()
    .filter(line => not line.contains("Gets through at") and not line.contains("also silences"))
    .join("\n")
}

// The leaks and loops, apart from where to close a leak, which does depend on the effects.
fn Church.leaks_and_loops(self) -> List<Text> {
  report_on(self)
    .split_text("\n\n  ")
    .filter(block => block.starts_with("LEAK") or block.starts_with("LOOP"))
    .map(block => without_point(block))
}

test "marking effects hides no leak and no loop" (seed: u64, effects_seed: u64) {
  for church in varied(seed) {
    expect with_effects(church, effects_seed).leaks_and_loops() == church.leaks_and_loops()
  }
}

// The report's entries about the sound, each whole.
fn Church.entries(self) -> List<Text> {
  report_on(self)
    .trim_end()
    .split_text("\n\n  ")
    .map(block => copy block)[1..]
    .filter(block => not block.starts_with("NO RULES"))
}

test "being away only takes out the entries that say a source must be heard, and protects its return" (
  seed: u64,
  away_seed: u64,
) {
  for church in varied(seed) {
    present = with_effects(church, ~away_seed)
    absent = with_away(present, away_seed)
    kept = present.entries().filter(entry => {
      not absent.away.any(source => entry.contains(" must hear {source}, "))
    })

    expect absent.entries().map(entry => without_point(entry))
      == kept.map(entry => without_point(entry))
    expect absent.entries() == kept or absent.away.any(source => absent.on_return(source) != absent)
  }
}

fn Church.traces(self) -> List<Text> {
  (rig, saved) = Files(self).load()
  rig.places_of(:source).map(source => reports.trace(rig, saved, source))
}

test "being away changes no trace, and nothing in another scene" (seed: u64, away_seed: u64) {
  for church in varied(seed) {
    present = with_effects(church, ~away_seed)
    absent = with_away(present, away_seed)
    expect absent.traces() == present.traces()
    expect report_on(Church { ..present, away_elsewhere: absent.away }) == report_on(present)
  }
}
