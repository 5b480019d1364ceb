import ./scene_files

const names =
  "mics: Pastor\nsockets: Box, Amp\nchannels: Ch 1\nbuses: Main, Ears\noutputs: Hall, Stream\n"

const cables = "Pastor -> Box -> Ch 1\nMain -> Amp -> Hall\n"

const pastor = 0
const box = 1
const channel = 3
const main_bus = 4
const ears = 5
const hall = 6
const stream = 7

// Pastor leaks to the stream.
fn wrong_turn_in(cable_lines: Str, scene_file: Str, meant_for: [PlaceId]) -> (PlaceId, PlaceId) {
  rig = rigs.read("{names}{cable_lines}")
  scene = scene_files.read(rig, scene_file)
  leak = paths.find(scene, pastor, stream) else panic("the test has a leak")
  feed = scene.feeds[find_wrong_turn(rig, scene, leak, meant_for)]
  (feed.from, feed.to)
}

test "a leak gets through where it leaves the way to its own outputs" {
  scene = "[Ch 1]\nsend: Main\n[Main]\nsend: Ears"
  expect wrong_turn_in("{cables}Ears -> Stream", scene, [hall]) == (main_bus, ears)
  expect wrong_turn_in("{cables}Ears -> Stream", scene, []) == (channel, main_bus)
}

test "a leak that goes round the mixer gets through at a cable" {
  expect wrong_turn_in("{cables}Box -> Stream", "[Ch 1]\nsend: Main", [hall]) == (box, stream)
}
