const cables = "mics: Pastor\nchannels: Ch 1, Ch 2\nbuses: Main\noutputs: Hall\nPastor -> Ch 1"

fn scene_of(file: Str) -> Scene { read(rigs.read(cables), file) }

fn mistake_in(file: Str) -> Text {
  _ = scene_of(file) catch e { return "{e.line}: {e.message}" }
  "none"
}

test "a strip has a mute, a fader and sends, which come after the cables" {
  scene = scene_of("[ch 1]\nMuted: Yes\nfader: -5\nsend: Main\nsend: Ch 2, off, pre-mute")
  expect scene.places[1].controls == Controls { is_muted: true, fader: :at(-5) }
  expect scene.feeds == [
    Feed { from: 0, to: 1, line: 5 },
    Feed { from: 1, to: 3, carrier: :send(:at(0)), line: 4 },
    Feed { from: 1, to: 2, tap: :pre_mute, carrier: :send(:off), line: 5 },
  ]
}

test "a strip that is left out is open" {
  expect scene_of("[Ch 1]\nfader: off").places[3].controls
    == Controls { is_muted: false, fader: :at(0) }
}

test "a strip can be in several groups" {
  scene = scene_of(
    "[group: Band]\nmembers: Ch 1, ch 1\nfader: off\n[Group: All]\nmembers: Ch 1\nmembers: Main"
  )
  expect scene.groups
    == [Group { name: "Band", controls: Controls { fader: :off } }, Group { name: "All" }]
  expect scene.places.map(place => place.groups) == [[], [0, 1], [], [1], []]
}

test "a send's level can't be digits alone, unless it's zero" {
  (rest, digits) = each(("2", "2"), ("pre-fader, 10", "10"), ("02, pre-mute", "02"))
  expect mistake_in("[Ch 1]\nsend: Main, {rest}")
    == "2: \"{digits}\" could be a level or a bus: write +{digits} for a level, or one send to a line"
}

test "any other level will do in a send, and digits alone will for a fader" {
  (word, level): (Str, scenes.Decibels) =
    each(("0", 0), ("00", 0), ("+2", 2), ("2 dB", 2), ("2.5", 2.5), ("2.0", 2), ("-2", -2))
  scene = scene_of("[Ch 1]\nfader: 2\nsend: Main, {word}")
  expect scene.feeds[1].carrier == :send(:at(level)) and scene.places[1].controls.fader == :at(2)
}

test "each mistake is named, with its line" {
  expect mistake_in("fader: 0") == "1: expected a heading such as [Ch 1] or [group: Band]"
  expect mistake_in("[Ch 3]") == `1: "Ch 3" isn't named in the cable list`
  expect mistake_in("[Pastor]") == `1: "Pastor" is a source, so a scene can't set it`
  expect mistake_in("[Ch 1]\n[Main]\n[CH 1]") == "3: [CH 1] is in this scene twice"
  expect mistake_in("[group: A]\n[group: a]") == "2: [group: a] is in this scene twice"
  expect mistake_in("[Ch 1]\nmuted") == `2: expected a setting such as "fader: -5"`
  expect mistake_in("[Ch 1]\nmuted: off") == "2: expected yes or no"
  expect mistake_in("[Ch 1]\nfader: low") == "2: expected a level such as -5, +2.5 dB or off"
  expect mistake_in("[Ch 1]\nfader: 0\nfader: 0") == "3: the fader is set twice under this heading"
  expect mistake_in("[Ch 1]\nmuted: no\nmuted: yes")
    == "3: the mute is set twice under this heading"
  expect mistake_in("[Ch 1]\nsend: Main\nsend: main, off")
    == `3: the send to "Main" is set twice under this heading`
  expect mistake_in("[Ch 1]\nsend: Hall") == `2: "Hall" is an output, so a send can't go to it`
  expect mistake_in("[Ch 1]\nsend: Main, {each("Ch 2", "0, off", "pre-mute, pre-fader")}")
    .contains("doesn't fit")
  expect mistake_in("[Ch 1]\nmembers: Ch 2") == "2: expected muted, fader or send before the colon"
  expect mistake_in("[group: A]\nsend: Main")
    == "2: expected muted, fader or members before the colon"
  expect mistake_in("[group: A]\nmembers: Hall")
    == `2: "Hall" is an output, so it can't be in a group`
}

test "a scene has the cable list's effects" {
  scene = read(rigs.read("buses: Main, Reverb\neffects: Reverb"), "[Reverb]\nfader: -5")
  expect scene.places.map(place => place.is_effect) == [false, true]
}
