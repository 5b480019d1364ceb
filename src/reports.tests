import ./scene_files
import ./sheets

const cables = """
  mics: Pastor
  channels: Ch 1
  buses: Main, Ears
  outputs: Hall, Earpieces
  Pastor -> Ch 1
  Main -> Hall
  Ears -> Earpieces
  """

fn saved_scene(rig: Rig, sheet_file: Str, scene_file: Str) -> SavedScene {
  SavedScene {
    name: "Sunday",
    file: "Sunday.txt",
    scene: scene_files.read(rig, scene_file),
    sheet: sheets.read(rig, ["Sunday"], sheet_file)[0],
  }
}

fn report_on(sheet_file: Str, scene_file: Str) -> Text {
  rig = rigs.read(cables)
  check(rig, saved_scene(rig, sheet_file, scene_file)).text.trim_end()
}

test "a good scene takes one line" {
  expect report_on("Hall must hear: Pastor", "[Ch 1]\nsend: Main")
    == "Sunday: ok (checked 1 must hear, 0 must not hear)"
}

test "a leak has its point, its paths and the fader that didn't stop it" {
  scene = "[Ch 1]\nfader: off\nsend: Ears, pre-fader\n[Ears]\nsend: Main"
  expect report_on("Only Earpieces may hear: Pastor", scene) == """
    Sunday: 1 problem (checked 0 must hear, 1 must not hear)

      LEAK: Hall hears Pastor, but must not (sheet.txt:1)
        Gets through at: the send from Ears to Main (Sunday.txt:5)
        Path: Pastor -> Ch 1 (pre-fader) -> Ears -> Main -> Hall
          the fader of Ch 1 is off, but Ch 1 feeds Ears from before that
    """
}

test "lost voices are listed in the cable list's order, however quiet they are" {
  rig = rigs.read("""
    mics: Pastor, Talkback, Choir
    buses: Main
    sockets: Amp
    outputs: Hall, Earpieces, Foyer
    Choir -> Main -> Amp -> Foyer
    Pastor -> Main -> Amp -> Hall
    Talkback -> Main -> Earpieces
    """)
  sheet =
    "Foyer, Hall must hear: Choir, Pastor\nOnly Earpieces may hear: Talkback\nToo quiet below: -40"
  report = check(rig, saved_scene(rig, sheet, each("", "[Main]\nfader: -90")))
  expect report.text.lines()[3..5] == [
    "    Gets through at: the cable from Main to Amp (cables.txt:5)",
    "    Closing it also silences: Pastor in Hall, Pastor in Foyer, Choir in Hall, Choir in Foyer",
  ]
}

test "a missing voice has its closed controls, or the two sides of its gap" {
  scene = "[Ch 1]\nsend: Main, off\n[group: Speech]\nmembers: Ch 1\nmuted: yes"
  expect report_on("Hall, Earpieces must hear: Pastor", scene) == """
    Sunday: 2 problems (checked 2 must hear, 0 must not hear)

      MISSING: Hall must hear Pastor, but doesn't (sheet.txt:1)
        Stops at: the mute of group Speech, which is on
        And at: the send from Ch 1 to Main (Sunday.txt:2), which is off
        Blocked path: Pastor -> Ch 1 -> Main -> Hall

      MISSING: Earpieces must hear Pastor, but doesn't (sheet.txt:1)
        Stops at: Ch 1, which feeds only Main
        No cable or send leads from there to Ears, which is fed by nothing
    """
}

test "a leak comes before a doubled voice, and loops come last" {
  scene = "[Ch 1]\nsend: Main\nsend: Ears\n[Ears]\nsend: Main\n[Main]\nsend: Ears"
  expect report_on("Earpieces must not hear: Pastor", scene) == """
    Sunday: 3 problems (checked 0 must hear, 1 must not hear)

      LEAK: Earpieces hears Pastor, but must not (sheet.txt:1)
        Gets through at: the send from Ch 1 to Ears (Sunday.txt:3)
        Path: Pastor -> Ch 1 -> Ears -> Earpieces
        Another path: Pastor -> Ch 1 -> Main -> Ears -> Earpieces

      DOUBLED: Hall hears Pastor by more than one path
        Splits into: the send from Ch 1 to Main (Sunday.txt:2)
        And: the send from Ch 1 to Ears (Sunday.txt:3)
        Path: Pastor -> Ch 1 -> Main -> Hall
        Another path: Pastor -> Ch 1 -> Ears -> Main -> Hall

      LOOP: Ears -> Main -> Ears
        Through: the send from Ears to Main (Sunday.txt:5)
        Through: the send from Main to Ears (Sunday.txt:7)
    """
}

test "a trace shows both paths of a doubled voice" {
  rig = rigs.read(cables)
  scene = "[Ch 1]\nsend: Main\nsend: Ears\n[Ears]\nsend: Main\nfader: -3"
  expect trace(rig, saved_scene(rig, "Nobody may hear: Pastor", scene), 0).trim_end() == """
    Pastor in Sunday:

      Hall: heard
        Splits into: the send from Ch 1 to Main (Sunday.txt:2)
        And: the send from Ch 1 to Ears (Sunday.txt:3)
        Path: Pastor -> Ch 1 -> Main -> Hall
        Another path: Pastor -> Ch 1 -> Ears -> Main -> Hall

      Earpieces: heard
        Path: Pastor -> Ch 1 -> Ears -> Earpieces
    """
}

test "a trace only steers clear of a leak for an output that must hear the source" {
  rig = rigs.read("{cables}\nmics: Talkback\nTalkback -> Ears")
  scene = "[Ch 1]\nmuted: yes\nsend: Main, off\nsend: Ears, pre-mute\n[Ears]\nsend: Main, off"
  (rule, path) = each(
    ("Hall must hear", "Ch 1 -> Main"),
    ("Only Hall, Earpieces may hear", "Ch 1 (pre-mute) -> Ears -> Main"),
    ("Hall must not hear", "Ch 1 (pre-mute) -> Ears -> Main"),
    ("Earpieces must hear", "Ch 1 (pre-mute) -> Ears -> Main"),
  )

  text = trace(rig, saved_scene(rig, "Hall must not hear: Talkback\n{rule}: Pastor", scene), 0)
  expect text.contains("Blocked path: Pastor -> {path} -> Hall") and not text.contains("leaks")
}

const quiet_sheet = "Hall, Earpieces must hear: Pastor\nToo quiet below: -40"

test "levels add up along a path, but not for a feed that is tapped before them" {
  scene = "[Ch 1]\nfader: -30\nsend: Main, +2\nsend: Ears, pre-fader, -40\n[group: All]\nmembers: Ch 1, Main\nfader: -6.5"
  expect report_on(quiet_sheet, scene) == """
    Sunday: 1 problem (checked 2 must hear, 0 must not hear)

      TOO QUIET: Hall must hear Pastor, but gets it below -40 dB (sheet.txt:1)
        Turned down at: the fader of Ch 1, to -30 dB
        Turned down at: the fader of group All, to -6.5 dB
        Turned down at: the fader of group All, to -6.5 dB
        Path: Pastor -> Ch 1 -> Main -> Hall
    """
}

test "the largest levels add up without overflow" {
  level = "-92233720368547758"
  scene = "[Ch 1]\nfader: {level}\nsend: Main, {level}\nsend: Ears, pre-fader"
  expect report_on(quiet_sheet, scene).count("TOO QUIET") == 1
}

test "a leak is a leak however quiet it is" {
  sheet = "Nobody may hear: Pastor\nToo quiet below: -40"
  expect report_on(sheet, "[Ch 1]\nfader: -90\nsend: Main").contains("LEAK: Hall hears Pastor")
}

// Talkback leaks to the stream, and no point on its path is safe if anyone else needs that cable.
fn silenced_with(cable_lines: Str, away: Str, scene_file: Str) -> Text? {
  rig = rigs.read("""
    mics: Choir, Drums, Talkback
    sockets: Box, Splitter, Pedal
    channels: Ch 1, Ch 2
    buses: Sub, Band
    outputs: Earpieces, Stream
    effects: Pedal
    Talkback -> Band -> Earpieces
    Band -> Stream
    {cable_lines}
    """)
  sheet = "Stream must hear: Drums, Choir\nOnly Earpieces may hear: Talkback\nAway: {away}"
  report = check(rig, saved_scene(rig, sheet, scene_file)).text
  copy (try report.cut_text("also silences: ").1).lines()[0]
}

test "a return opens each channel or bus that a source is cabled to, through any sockets" {
  cable_lines = each(
    "Drums -> Box -> Splitter -> Ch 1 -> Band",
    "Drums -> Pedal -> Ch 1 -> Band",
    "Drums -> Sub -> Band",
    "Drums -> Box -> Splitter -> Box\nSplitter -> Ch 2\nSplitter -> Sub -> Band",
  )
  scene = "[Ch 1]\nmuted: yes\n[Ch 2]\nmuted: yes\n[Sub]\nfader: off"
  expect silenced_with(cable_lines, "Drums", scene) == "Drums in Stream"
}

test "a return opens a strip further on only by a group that it shares with an own channel" {
  chain = "Drums -> Ch 1 -> Sub -> Band"
  expect silenced_with(chain, "Drums", "[Sub]\nmuted: yes") is none
  expect silenced_with(chain, "Drums", "[group: Kit]\nmembers: Sub\nmuted: yes") is none
  expect silenced_with(chain, "Drums", "[group: Kit]\nmembers: Sub, Ch 1\nmuted: yes")
    == "Drums in Stream"
}

test "each return is judged alone, and only for the source that returns" {
  chain = "Drums -> Ch 1 -> Ch 2 -> Band\nChoir -> Ch 2"
  expect silenced_with(chain, "Drums, Choir", "[Ch 2]\nmuted: yes") == "Choir in Stream"
  expect silenced_with(chain, "Choir", "[Ch 2]\nmuted: yes") == "Choir in Stream"
}

test "a voice that is lost both now and on its return is listed once, in the usual order" {
  cable_lines = "Drums -> Ch 1, pre-mute -> Band\nChoir -> Ch 2 -> Band"
  expect silenced_with(cable_lines, "Drums, Choir", "[Ch 1]\nmuted: yes\n[Ch 2]\nmuted: yes")
    == "Choir in Stream, Drums in Stream"
}

test "a voice that is lost now is listed, though it would have another way on its return" {
  cable_lines = "Drums -> Ch 1, pre-mute -> Band\nCh 1 -> Stream"
  expect silenced_with(cable_lines, "Drums", "[Ch 1]\nmuted: yes") == "Drums in Stream"
}

fn warns_of_loop(cable_lines: Str, scene_file: Str) -> Bool {
  rig = rigs.read("{cables}\nbuses: Reverb, Delay\n{cable_lines}")
  report = check(rig, saved_scene(rig, "Hall must hear: Pastor", scene_file)).text
  expect report.count("Blocked path") == 1
  report.contains("    Opening this also makes a loop\n    Blocked path")
}

test "a loop is warned of if it takes all of the controls together to open it" {
  expect warns_of_loop("Ch 1 -> Ears\nMain -> Ears", "[Ears]\nsend: Main, off\n[Main]\nmuted: yes")
}

test "a loop is warned of if a group opens it, though the voice doesn't get to it" {
  group = "[group: All]\nmembers: Ch 1, Delay\nmuted: yes"
  expect warns_of_loop("Ch 1 -> Main\nDelay -> Delay", group)
  expect not warns_of_loop("Ch 1 -> Main", "{group}\n[Delay]\nsend: Delay, off")
}

test "a loop that is open already isn't warned of, but a new one that crosses it is" {
  ring = "Ch 1 -> Main -> Delay -> Main"
  expect not warns_of_loop(ring, "[Ch 1]\nmuted: yes")
  expect warns_of_loop("{ring} -> Ch 1", "[Ch 1]\nmuted: yes")
}

test "a voice that is effect only is warned of a wet loop" {
  cable_lines = "effect: Reverb\nCh 1 -> Reverb -> Main\nReverb -> Ears -> Reverb\nCh 1 -> Ears"
  scene = "[Ears]\nmuted: yes\nsend: Main"
  expect warns_of_loop(cable_lines, scene)
}
