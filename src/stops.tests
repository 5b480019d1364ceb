import ./scene_files

const names =
  "mics: Pastor\nsockets: Box, Amp\nchannels: Ch 1\nbuses: Main, Ears\noutputs: Hall, Stream\n"

const cables = "Pastor -> Box -> Ch 1\nMain -> Amp -> Hall\n"  // Feeds 0 to 3.

const pastor = 0
const box = 1
const amp = 2
const channel = 3
const main_bus = 4
const ears = 5
const hall = 6

const harmless = Harm { leaks: [], makes_loop: false }

fn stop_in(cable_lines: Str, scene_file: Str) -> Stop {
  rig = rigs.read("{names}{cable_lines}")
  scene = scene_files.read(rig, scene_file)
  sheet = sheets.read(rig, ["Sunday"], "Hall must hear: Pastor")[0]
  find_stop(rig, scene, sheet, survey(rig, scene, sheet, [pastor]), Voice {
    source: pastor,
    output: hall,
  })
}

test "every closed control on the way is named, in order" {
  expect stop_in(cables, "[Main]\nfader: off\n[Ch 1]\nmuted: yes\nsend: Main, off")
    == :closed([0, 1, 4, 2, 3], [:mute(channel), :send(4), :fader(main_bus)], harmless)
}

test "a fader isn't blamed for a feed that is tapped before it" {
  expect stop_in(cables, "[Ch 1]\nfader: off\nsend: Main, pre-fader\n[Main]\nmuted: yes")
    is :closed(_, [:mute(stops.main_bus)], some(Harm { leaks: [], makes_loop: false }))
}

test "the path with the fewest closed controls is chosen, though it's longer" {
  scene = "[Ch 1]\nfader: off\nsend: Main, off\nsend: Ears, pre-fader\n[Ears]\nsend: Main, off"
  expect stop_in(cables, scene) == :closed([0, 1, 5, 6, 2, 3], [:send(6)], harmless)
}

test "a group that closes two strips on the way is named once" {
  expect stop_in(cables, "[Ch 1]\nsend: Main\n[group: All]\nmembers: Ch 1, Main\nmuted: yes")
    is :closed(_, [:group_mute(0)], some(Harm { leaks: [], makes_loop: false }))
}

test "with no send, the gap is inside the mixer" {
  expect stop_in(cables, "[Ch 1]\nsend: Ears")
    == :unwired(End { place: channel, neighbors: [ears] }, End { place: main_bus, neighbors: [] })
}

test "with cables missing, the gap is where they run out" {
  expect stop_in("Pastor -> Box\nAmp -> Hall", "")
    == :unwired(End { place: box, neighbors: [] }, End { place: amp, neighbors: [] })
}

test "following cables stops at a ring, and short of another output" {
  expect stop_in("Pastor -> Box -> Amp -> Box", "") is :unwired(End { place: stops.amp, .. }, _)
  expect stop_in("Pastor -> Box -> Stream", "") is :unwired(End { place: stops.box, .. }, _)
}

test "the blocked path is dry, though a wet one has fewer closed controls" {
  scene = "[Ch 1]\nfader: off\nsend: Main, off\nsend: Ears, pre-fader\n[Ears]\nsend: Main, off"
  expect stop_in("{cables}effect: Ears", scene)
    == :closed([0, 1, 4, 2, 3], [:fader(channel), :send(4)], harmless)
}

test "where every path is wet, each side of the gap stops short of an effect" {
  scene = "[Ch 1]\nsend: Main\nmuted: yes"
  expect stop_in("{cables}effect: Box", scene) == :only_effects(
    End { place: pastor, neighbors: [box] },
    End { place: main_bus, neighbors: [channel] },
  )
  expect stop_in("{cables}effects: Ch 1, Amp", scene) == :only_effects(
    End { place: box, neighbors: [channel] },
    End { place: hall, neighbors: [amp] },
  )
}

test "where no path is wired at all, effects don't move the gap" {
  expect stop_in("{cables}effects: Box, Main", "") == stop_in(cables, "")
}

test "an own channel may be a bus, and counts once however many cables lead to it" {
  expect stop_in("Pastor -> Box -> Ears\nPastor -> Ears\nBox -> Stream", "")
    is :unwired(End { place: stops.ears, .. }, _)
}

test "with no own channel, or with two, the gap is where the cables branch" {
  second = each("Box -> Amp", "Box -> Ch 1\nBox -> Amp -> Ears")
  expect stop_in("Pastor -> Box -> Stream\n{second}", "")
    is :unwired(End { place: stops.box, .. }, _)
}

test "an own channel past an effect only counts where no path is wired at all" {
  cable_lines = "{cables}Pastor -> Stream\neffect: {each("Box", "Ch 1")}"
  expect stop_in(cable_lines, "") is :unwired(End { place: stops.channel, .. }, _)
  expect stop_in(cable_lines, "[Ch 1]\nsend: Main")
    is :only_effects(End { place: stops.pastor, .. }, _)
}
