import ./rigs
import ./scene_files

const cables = """
  mics: Pastor, Talkback
  channels: Ch 1, Ch 2
  buses: Main, Ears
  outputs: Hall
  Pastor -> Ch 1
  Talkback -> Ch 2
  Main -> Hall
  """

const hall = 6

// Feeds 0 to 2 are the cables, and the scene's sends follow in order.
fn findings_in(scene_file: Str) -> List<Finding> {
  rig = rigs.read(cables)
  sheet = sheets.read(rig, ["Sunday"], "Hall must hear: Pastor\nNobody may hear: Talkback")[0]
  find_problems(scene_files.read(rig, scene_file), sheet, [0, 1], [hall])
}

test "a scene that does what the sheet asks has no problems" {
  expect findings_in("[Ch 1]\nsend: Main\n[Ch 2]\nsend: Main\nfader: off").is_empty()
}

test "a wanted voice with no open path is missing" {
  expect findings_in(each("", "[Ch 1]\nsend: Main\n[Main]\nmuted: yes"))
    == [Finding { voice: Voice { source: 0, output: hall }, problem: :missing }]
}

test "a pre-fader send leaks though the fader is off" {
  expect findings_in("[Ch 1]\nsend: Main\n[Ch 2]\nsend: Main, pre-fader\nfader: off")
    == [Finding { voice: Voice { source: 1, output: hall }, problem: :leak([1, 4, 2], none) }]
}

test "a voice that also goes through another bus is doubled" {
  expect findings_in("[Ch 1]\nsend: Main\nsend: Ears\n[Ears]\nsend: Main") == [
    Finding {
      voice: Voice { source: 0, output: hall },
      problem: :doubled([0, 3, 2], [0, 4, 5, 2]),
    },
  ]
}

test "a leak by two paths is one finding, with both" {
  expect findings_in("[Ch 1]\nsend: Main\n[Ch 2]\nsend: Main\nsend: Ears\n[Ears]\nsend: Main") == [
    Finding { voice: Voice { source: 1, output: hall }, problem: :leak([1, 4, 2], [1, 5, 6, 2]) },
  ]
}
