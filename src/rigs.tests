const names = "mics: Pastor\nsockets: Split\nchannels: Ch 1, Ch 2\noutputs: Hall\n"

fn mistake_in(line: Str) -> Text {
  _ = read("{names}{line}") catch e { return "{e.line}: {e.message}" }
  "none"
}

test "a chain is a cable for each arrow, and may come before its names" {
  rig = read("pastor -> CH 1, Pre-Fader->Hall\n{names}")
  expect rig.items[2] == Item { name: "Ch 1", kind: :channel }
  expect rig.places_of(:channel) == [2, 3]
  expect rig.cables
    == [Feed { from: 0, to: 2, line: 1 }, Feed { from: 2, to: 4, tap: :pre_fader, line: 1 }]
}

test "a cable that two chains share is one cable" {
  rig = read("{names}Pastor -> Split -> Ch 1\nPastor -> Split -> Ch 2")
  expect rig.cables.map(cable => (cable.from, cable.to)) == [(0, 1), (1, 2), (1, 3)]
}

test "cables from two taps of one channel are two cables" {
  expect read("{names}Ch 1 -> Hall\nCh 1, pre-mute -> Hall").cables.size == 2
}

test "each mistake is named, with its line" {
  expect mistake_in("Pastr -> Ch 1") == `5: "Pastr" isn't named in the cable list`
  expect mistake_in("Pastor ->") == "5: a name is missing"
  expect mistake_in("Pastor Ch 1").starts_with("5: expected a cable such as")
  expect mistake_in("speakers: Left").starts_with("5: expected mics, sources")
  expect mistake_in("buses: ch  1") == `5: "ch 1" is listed twice`
  expect mistake_in("mics: {each("A -> B", "A: B", "#2", "[A]")}").contains("can't be a name")
  expect mistake_in("Hall -> Ch 1") == `5: "Hall" is an output, so no cable can leave it`
  expect mistake_in("Ch 1 -> Pastor") == `5: "Pastor" is a source, so no cable can go into it`
  expect mistake_in("Split, pre-mute -> Ch 1")
    == `5: "Split" is a socket, so it has no fader or mute`
  expect mistake_in("Ch 1, Ch 2 -> Hall").starts_with("5: only pre-mute, pre-fader or post-fader")
  expect mistake_in("Split -> Ch 1, Ch 2")
    == "5: a cable goes to one place, so write a line for each"
}

test "effects are kept in the order that they're marked, above or below their names" {
  rig = read("Effect: ch  2\n{names}effects: Reverb, Split\nbus: Reverb")
  expect rig.effects == [3, 5, 1]
  expect rig.items == read("{names}bus: Reverb").items
}

test "only a channel, a bus or a socket can be an effect, and only once" {
  expect mistake_in("effects: Reverb") == `5: "Reverb" isn't named in the cable list`
  expect mistake_in("effects: Ch 1, Pastor") == `5: "Pastor" is a source, so it can't be an effect`
  expect mistake_in("effects: Hall") == `5: "Hall" is an output, so it can't be an effect`
  expect mistake_in("effects: Ch 1, ch 1") == `5: "ch 1" is marked as an effect twice`
  expect mistake_in("effect: Ch 1\neffect: Ch 1") == `6: "Ch 1" is marked as an effect twice`
  expect mistake_in("effects:") == "5: a name is missing"
}
