// The program agrees with the slow model, on made-up churches that have every kind of finding.
import ./churches {
  made_up, report_on, varied, with_away, with_closed_groups, with_effects, with_main_mix,
}
import ./comparisons { compare, compare_traces }
import ./slow_model { Church }

test "the report matches the model" (seed: u64) {
  _ = compare(made_up(seed))
  _ = compare(with_main_mix(made_up(seed)))
  _ = compare(Church { ..made_up(seed), asks: [] })
}

test "a trace matches the model" (seed: u64, has_main_mix: Bool) {
  compare_traces(if has_main_mix { with_main_mix(made_up(seed)) } else { made_up(seed) })
}

test "the advice matches the model where closed groups overlap" (seed: u64, groups_seed: u64) {
  church = with_closed_groups(made_up(seed), groups_seed)
  _ = compare(church)
  compare_traces(church)
}

test "reports and traces match the model where there are effects" (seed: u64, effects_seed: u64) {
  for church in varied(seed) {
    _ = compare(with_effects(church, effects_seed))
    compare_traces(with_effects(church, effects_seed))
  }
}

test "the report matches the model where sources are away" (seed: u64, away_seed: u64) {
  for church in varied(seed) {
    _ = compare(with_away(church, away_seed))
    _ = compare(with_away(with_effects(church, ~away_seed), away_seed))
  }
}

test "the made-up churches have every kind of finding" {
  churches = List.filled_by(2000, seed => made_up(u64(seed)))
  all = churches.map(church => compare(church)).join("")
  for words in [
    "S: ok", "LEAK", "And at", "No cable", "TOO QUIET", "DOUBLED", "LOOP", "from before",
    "also leaks", "makes a loop",
  ] {
    expect all.count(words) >= 10
  }

  expect churches.count(church => compare(with_main_mix(church)).contains("also silences")) >= 10
}

test "the made-up effects have every kind of finding" {
  churches =
    List.filled_by(1000, seed => with_effects(with_main_mix(made_up(u64(seed))), ~u64(seed)))
  all = churches.map(church => compare(church)).join("")
  for words in [
    "S: ok", "EFFECT ONLY", "Only effects", "hears Ears", "hears Box", "also silences",
  ] {
    expect all.count(words) >= 10
  }
}

test "the made-up churches have leaks whose point would cut off a return" {
  changed = List.filled_by(2000, seed => u64(seed)).count(seed => {
    present = with_effects(with_closed_groups(made_up(seed), ~seed), seed + 1)
    compare(with_away(present, seed + 2)).count("also silences")
      > report_on(present).count("also silences")
  })

  expect changed >= 10
}
