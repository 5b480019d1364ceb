// These tests run the real main on a simulated machine.
import server/scenarios { CommandResult, run_command, start_command }

with scenarios

// The folder church/. Each of `scenes` is the name of a file in scenes/, and its text.
data Folder { cables: Text, sheet: Text, scenes: List<(Text, Text)> }

fn Folder.new(cables: Str, sheet: Str, scenes: [(Str, Str)]) -> Folder {
  Folder { cables, sheet, scenes: scenes.map(((name, text)) => (copy name, copy text)) }
}

// Runs `steps` on a new machine that has this folder.
fn Folder.visit(self, steps: fn()) {
  paths = @scenes.map(((name, _)) => "church/scenes/{name}")
  var files: List<(Str, [u8])> = [("church/cables.txt", @cables), ("church/sheet.txt", @sheet)]
  for at, (_, text) in @scenes { files.push((paths[at], text)) }
  scenarios.run(main, autostart: false, files: files, steps)
}

fn Folder.run(self, command: Str) -> CommandResult {
  var outcome = CommandResult {}
  @visit(() => { outcome = run_command(command) })
  outcome
}

fn succeeded(report: Str) -> CommandResult { CommandResult { stdout: "{report}\n" } }

fn found_problems(report: Str) -> CommandResult {
  CommandResult { exit_code: 1, stdout: "{report}\n" }
}

fn refused(message: Str) -> CommandResult {
  CommandResult { exit_code: 2, stderr: "patchcheck: {message}\n" }
}

const pastor_cables =
  "mics: Pastor\nchannels: Ch 1\nbuses: Main\noutputs: Hall\nPastor -> Ch 1\nMain -> Hall"

const church = Folder {
  cables: pastor_cables,
  sheet: "Hall must hear: Pastor",
  scenes: [
    ("Sermon.txt", "[Ch 1]\nsend: Main"),
    ("Vigil.scn", ""),
    ("Worship.txt", "[Ch 1]\nsend: Main\nmuted: yes"),
  ],
}

const good_sermon = "Sermon: ok (checked 1 must hear, 0 must not hear)"

test "every scene is checked, and a problem in any exits with 1" {
  report = """
    {good_sermon}

    Worship: 1 problem (checked 1 must hear, 0 must not hear)

      MISSING: Hall must hear Pastor, but doesn't (sheet.txt:1)
        Stops at: the mute of Ch 1, which is on
        Blocked path: Pastor -> Ch 1 -> Main -> Hall

    Not checked: scenes/Vigil.scn isn't a .txt file
    """
  expect church.run("check church") == found_problems(report)
}

test "one scene can be checked alone" {
  expect church.run("check church sermon") == succeeded(good_sermon)
}

test "bad input exits with 2, and prints no report" {
  church.visit(() => {
    expect run_command("check chapel") == refused("chapel/cables.txt: no such file or folder")
    expect run_command("check church Vigil")
      == refused(`there is no scene called "Vigil". The scenes are Sermon, Worship`)
    expect run_command("check").exit_code == 2

    scenarios.write_file("church/scenes/Worship.txt", "[Ch 1]\nsend: Mian")
    expect run_command("check church")
      == refused(`scenes/Worship.txt:2: "Mian" isn't named in the cable list`)
  })
}

test "a report that can't be written exits with 3" {
  church.visit(() => {
    process = start_command("check church")
    process.close_output()
    expect process.wait_for_exit(1m) == 3
  })
}

test "a trace follows one source, and exits with 0 even if it stops" {
  report = """
    Pastor in Worship:

      Hall: not heard
        Stops at: the mute of Ch 1, which is on
        Blocked path: Pastor -> Ch 1 -> Main -> Hall
    """
  church.visit(() => {
    expect run_command("trace church worship pastor") == succeeded(report)
    expect run_command("trace church Worship Main")
      == refused(`there is no source called "Main". The sources are Pastor`)
  })
}

const talkback_cables = """
  mics: Pastor, Choir, Talkback
  channels: Ch 1, Ch 2, Ch 3
  buses: Main, Ears, Reverb
  outputs: Hall, Earpieces, Stream
  Pastor -> Ch 1
  Choir -> Ch 2
  Talkback -> Ch 3
  Main -> Hall
  Ears -> Earpieces
  Main, pre-fader -> Stream
  """

const talkback_sheet = "Only Earpieces may hear: Talkback\nHall, Stream must hear: Choir, Pastor"

test "a leak isn't blamed on the hall's cable when a send can be closed at no cost" {
  scene =
    "[Ch 1]\nsend: Main\n[Ch 2]\nsend: Main\n[Main]\nsend: Ears\n[Ch 3]\nsend: Ears\nsend: Main"
  report = """
    Sermon: 3 problems (checked 4 must hear, 2 must not hear)

      LEAK: Hall hears Talkback, but must not (sheet.txt:1)
        Gets through at: the send from Ch 3 to Main (scenes/Sermon.txt:9)
        Path: Talkback -> Ch 3 -> Main -> Hall

      LEAK: Stream hears Talkback, but must not (sheet.txt:1)
        Gets through at: the send from Ch 3 to Main (scenes/Sermon.txt:9)
        Path: Talkback -> Ch 3 -> Main (pre-fader) -> Stream

      DOUBLED: Earpieces hears Talkback by more than one path
        Splits into: the send from Ch 3 to Ears (scenes/Sermon.txt:8)
        And: the send from Ch 3 to Main (scenes/Sermon.txt:9)
        Path: Talkback -> Ch 3 -> Ears -> Earpieces
        Another path: Talkback -> Ch 3 -> Main -> Ears -> Earpieces
    """
  folder = Folder(talkback_cables, talkback_sheet, [("Sermon.txt", scene)])
  expect folder.run("check church") == found_problems(report)
}

test "with no safe point on its path, a leak lists the voices that closing it would cost" {
  scene = "[Ch 1]\nsend: Main\n[Ch 2]\nsend: Main\n[Main]\nsend: Ears\n[Ch 3]\nsend: Main"
  report = """
    Sermon: 2 problems (checked 4 must hear, 2 must not hear)

      LEAK: Hall hears Talkback, but must not (sheet.txt:1)
        Gets through at: the cable from Main to Hall (cables.txt:8)
        Closing it also silences: Pastor in Hall, Choir in Hall
        Path: Talkback -> Ch 3 -> Main -> Hall

      LEAK: Stream hears Talkback, but must not (sheet.txt:1)
        Gets through at: the cable from Main to Stream (cables.txt:10)
        Closing it also silences: Pastor in Stream, Choir in Stream
        Path: Talkback -> Ch 3 -> Main (pre-fader) -> Stream
    """
  folder = Folder(talkback_cables, talkback_sheet, [("Sermon.txt", scene)])
  expect folder.run("check church") == found_problems(report)
}

test "a microphone's own cable is named when it's the only safe point" {
  shared_receiver = """
    mics: Pastor, Vestry
    sockets: Receiver
    channels: Ch 1
    buses: Main
    outputs: Hall
    Pastor -> Receiver -> Ch 1
    Vestry -> Receiver
    Main -> Hall
    """
  sheet = "Nobody may hear: Vestry\nHall must hear: Pastor"
  scene = "[Ch 1]\nsend: Main"
  report = """
    Sermon: 1 problem (checked 1 must hear, 1 must not hear)

      LEAK: Hall hears Vestry, but must not (sheet.txt:1)
        Gets through at: the cable from Vestry to Receiver (cables.txt:7)
        Path: Vestry -> Receiver -> Ch 1 -> Main -> Hall
    """
  folder = Folder(shared_receiver, sheet, [("Sermon.txt", scene)])
  expect folder.run("check church") == found_problems(report)
}

test "a voice that is already missing isn't lost by closing a leak" {
  sheet = "Only Hall may hear: Choir\nStream must hear: Pastor"
  scene = "[Ch 1]\nmuted: yes\nsend: Main\n[Ch 2]\nsend: Main"
  report = """
    Sermon: 2 problems (checked 1 must hear, 2 must not hear)

      LEAK: Stream hears Choir, but must not (sheet.txt:1)
        Gets through at: the cable from Main to Stream (cables.txt:10)
        Path: Choir -> Ch 2 -> Main (pre-fader) -> Stream

      MISSING: Stream must hear Pastor, but doesn't (sheet.txt:2)
        Stops at: the mute of Ch 1, which is on
        Blocked path: Pastor -> Ch 1 -> Main (pre-fader) -> Stream
    """
  folder = Folder(talkback_cables, sheet, [("Sermon.txt", scene)])
  expect folder.run("check church") == found_problems(report)
}

test "a safe point where the leak goes astray is preferred to an earlier safe one" {
  scene = "[Ch 1]\nsend: Main\n[Ch 2]\nsend: Main\n[Ch 3]\nsend: Ears\nsend: Reverb\n[Reverb]\nsend: Ears\n[Ears]\nsend: Main"
  report = """
    Sermon: 3 problems (checked 4 must hear, 2 must not hear)

      LEAK: Hall hears Talkback, but must not (sheet.txt:1)
        Gets through at: the send from Ears to Main (scenes/Sermon.txt:11)
        Path: Talkback -> Ch 3 -> Ears -> Main -> Hall
        Another path: Talkback -> Ch 3 -> Reverb -> Ears -> Main -> Hall

      LEAK: Stream hears Talkback, but must not (sheet.txt:1)
        Gets through at: the send from Ears to Main (scenes/Sermon.txt:11)
        Path: Talkback -> Ch 3 -> Ears -> Main (pre-fader) -> Stream
        Another path: Talkback -> Ch 3 -> Reverb -> Ears -> Main (pre-fader) -> Stream

      DOUBLED: Earpieces hears Talkback by more than one path
        Splits into: the send from Ch 3 to Ears (scenes/Sermon.txt:6)
        And: the send from Ch 3 to Reverb (scenes/Sermon.txt:7)
        Path: Talkback -> Ch 3 -> Ears -> Earpieces
        Another path: Talkback -> Ch 3 -> Reverb -> Ears -> Earpieces
    """
  folder = Folder(talkback_cables, talkback_sheet, [("Sermon.txt", scene)])
  expect folder.run("check church") == found_problems(report)
}

test "a voice that may be heard is protected, and one that the sheet leaves out isn't" {
  sheet = "Only Hall, Earpieces may hear: Talkback\nOnly Hall, Earpieces, Stream may hear: Choir"
  scene = "[Ch 1]\nsend: Main\n[Ch 2]\nsend: Main\n[Main]\nsend: Ears\n[Ch 3]\nsend: Main"
  report = """
    Sermon: 1 problem (checked 0 must hear, 1 must not hear)

      LEAK: Stream hears Talkback, but must not (sheet.txt:1)
        Gets through at: the cable from Main to Stream (cables.txt:10)
        Closing it also silences: Choir in Stream
        Path: Talkback -> Ch 3 -> Main (pre-fader) -> Stream
    """
  folder = Folder(talkback_cables, sheet, [("Sermon.txt", scene)])
  expect folder.run("check church") == found_problems(report)
}

test "a heading that spells a scene with a comma in its name isn't taken for two other scenes" {
  church.visit(() => {
    scenarios.write_file("church/scenes/Sermon, Worship.txt", "[Ch 1]\nsend: Main")
    scenarios.write_file("church/sheet.txt", "[Sermon, Worship]\nNobody may hear: Pastor")
    expect run_command(`check church "Sermon, Worship"`) == refused(
      `sheet.txt:1: a heading can't name "Sermon, Worship", so take the comma out of its file's name`
    )
  })
}

test "a stray e in a level isn't read as a power of ten" {
  church.visit(() => {
    scenarios.write_file("church/sheet.txt", "Hall must hear: Pastor\nToo quiet below: -40")
    scenarios.write_file("church/scenes/Sermon.txt", "[Ch 1]\nsend: Main\nfader: -5e0")
    expect run_command("check church Sermon")
      == refused("scenes/Sermon.txt:3: expected a level such as -5, +2.5 dB or off")
  })
}

const private_talkback = "Only Earpieces may hear: Talkback"
const talkback_in_ears = "[Ch 3]\nsend: Ears"
const talkback_in_main = "[Ch 3]\nsend: Main"
const private_sermon = "Sermon: ok (checked 0 must hear, 2 must not hear)"

test "a scene with no rules has a problem, which comes before its others" {
  sheet = "Too quiet below: -40\n[Sermon]\n{private_talkback}"
  vigil = "{talkback_in_main}\n[Reverb]\nsend: Reverb"
  report = """
    {private_sermon}

    Vigil: 2 problems (checked 0 must hear, 0 must not hear)

      NO RULES: the sheet doesn't say who must or must not be heard in this scene

      LOOP: Reverb -> Reverb
        Through: the send from Reverb to Reverb (scenes/Vigil.txt:4)
    """
  folder = Folder(talkback_cables, sheet, [("Sermon.txt", talkback_in_ears), ("Vigil.txt", vigil)])
  expect folder.run("check church") == found_problems(report)
}

test "a scene with no rules can still be traced" {
  sheet = "[Sermon]\n{private_talkback}"
  vigil = "{talkback_in_main}\nsend: Ears"
  report = """
    Talkback in Vigil:

      Hall: heard
        Path: Talkback -> Ch 3 -> Main -> Hall

      Earpieces: heard
        Path: Talkback -> Ch 3 -> Ears -> Earpieces

      Stream: heard
        Path: Talkback -> Ch 3 -> Main (pre-fader) -> Stream
    """
  scenes: List<(Str, Str)> = [("Sermon.txt", ""), ("Vigil.txt", vigil)]
  folder = Folder(talkback_cables, sheet, scenes)
  expect folder.run("trace church Vigil Talkback") == succeeded(report)
}

test "a scene with no rules, or only with leave to be heard, isn't all clear" {
  rules = each("", "Only Hall, Earpieces, Stream may hear: Talkback")
  sheet = "[Sermon]\n{private_talkback}\n[Vigil]\n{rules}"
  report = """
    Vigil: 1 problem (checked 0 must hear, 0 must not hear)

      NO RULES: the sheet doesn't say who must or must not be heard in this scene
    """
  folder = Folder(talkback_cables, sheet, [("Sermon.txt", ""), ("Vigil.txt", talkback_in_main)])
  expect folder.run("check church Vigil") == found_problems(report)
}

test "a check of all scenes isn't all clear if a file or a subfolder wasn't checked" {
  unread = each("Vigil.rtf", "Old/Vigil.txt")
  report = "{private_sermon}\n\nNot checked: scenes/{unread.cut('/').0} isn't a .txt file"
  scenes: List<(Str, Str)> = [("Sermon.txt", talkback_in_ears), (unread, talkback_in_main)]
  folder = Folder(talkback_cables, private_talkback, scenes)
  expect folder.run("check church") == found_problems(report)
}

test "a hidden file doesn't spoil an all-clear" {
  scenes: List<(Str, Str)> = [("Sermon.txt", talkback_in_ears), (".DS_Store", "")]
  folder = Folder(talkback_cables, private_talkback, scenes)
  expect folder.run("check church") == succeeded(private_sermon)
}

test "a check of one scene ignores unread files, and other scenes that have no rules" {
  scenes: List<(Str, Str)> = [
    ("Sermon.txt", talkback_in_ears),
    ("Vigil.rtf", talkback_in_main),
    ("Wedding.txt", talkback_in_main),
  ]

  folder = Folder(talkback_cables, "[Sermon]\n{private_talkback}", scenes)
  expect folder.run("check church Sermon") == succeeded(private_sermon)
}

test "a group's mute counts once, however many of its members are on the way" {
  scene = """
    [Ch 1]
    send: Reverb
    send: Main, pre-mute, off
    [Reverb]
    send: Main
    [group: All]
    members: Ch 1, Reverb, Main
    muted: yes
    """
  report = """
    Sermon: 1 problem (checked 1 must hear, 0 must not hear)

      MISSING: Hall must hear Pastor, but doesn't (sheet.txt:1)
        Stops at: the mute of group All, which is on
        Blocked path: Pastor -> Ch 1 -> Reverb -> Main -> Hall
    """
  folder = Folder(talkback_cables, "Hall must hear: Pastor", [("Sermon.txt", scene)])
  expect folder.run("check church") == found_problems(report)
}

const pastor_and_talkback = "{private_talkback}\nHall must hear: Pastor"

test "two faders are named in place of one send that would leak" {
  scene = """
    [Ch 1]
    fader: off
    send: Main
    send: Ears, pre-fader
    [Ch 3]
    send: Ears
    [Ears]
    send: Main, off
    [group: Speech]
    members: Ch 1
    fader: off
    """
  report = """
    Sermon: 1 problem (checked 1 must hear, 2 must not hear)

      MISSING: Hall must hear Pastor, but doesn't (sheet.txt:2)
        Stops at: the fader of Ch 1, which is off
        And at: the fader of group Speech, which is off
        Blocked path: Pastor -> Ch 1 -> Main -> Hall
    """
  folder = Folder(talkback_cables, pastor_and_talkback, [("Sermon.txt", scene)])
  expect folder.run("check church") == found_problems(report)
}

const both_in_ears = "[Ch 1]\nsend: Ears\n[Ch 3]\nsend: Ears\n[Ears]\nsend: Main, off"

test "controls that only leak together get a warning" {
  report = """
    Sermon: 1 problem (checked 1 must hear, 2 must not hear)

      MISSING: Hall must hear Pastor, but doesn't (sheet.txt:2)
        Stops at: the send from Ears to Main (scenes/Sermon.txt:6), which is off
        And at: the mute of Main, which is on
        Opening this also leaks: Talkback in Hall, Talkback in Stream
        Blocked path: Pastor -> Ch 1 -> Ears -> Main -> Hall
    """
  folder = Folder(talkback_cables, pastor_and_talkback, [
    ("Sermon.txt", "{both_in_ears}\n[Main]\nmuted: yes"),
  ])
  expect folder.run("check church") == found_problems(report)
}

test "a warning covers a group's other members and the missing voice, but not an old leak" {
  sheet = "Nobody may hear: Choir\nHall must hear: Pastor\nStream must not hear: Pastor"
  scene = """
    [Ch 1]
    send: Main
    [Ch 2]
    send: Main
    send: Ears, pre-mute
    [group: Stage]
    members: Ch 1, Ch 2
    muted: yes
    """
  report = """
    Sermon: 2 problems (checked 1 must hear, 4 must not hear)

      LEAK: Earpieces hears Choir, but must not (sheet.txt:1)
        Gets through at: the send from Ch 2 to Ears (scenes/Sermon.txt:5)
        Path: Choir -> Ch 2 (pre-mute) -> Ears -> Earpieces
          the mute of group Stage is on, but Ch 2 feeds Ears from before that

      MISSING: Hall must hear Pastor, but doesn't (sheet.txt:2)
        Stops at: the mute of group Stage, which is on
        Opening this also leaks: Pastor in Stream, Choir in Hall, Choir in Stream
        Blocked path: Pastor -> Ch 1 -> Main -> Hall
    """
  folder = Folder(talkback_cables, sheet, [("Sermon.txt", scene)])
  expect folder.run("check church") == found_problems(report)
}

test "a trace only warns of leaks for an output that must hear the source" {
  report = """
    Pastor in Sermon:

      Hall: not heard
        Stops at: the send from Ears to Main (scenes/Sermon.txt:6), which is off
        Opening this also leaks: Talkback in Hall, Talkback in Stream
        Blocked path: Pastor -> Ch 1 -> Ears -> Main -> Hall

      Earpieces: heard
        Path: Pastor -> Ch 1 -> Ears -> Earpieces

      Stream: not heard
        Stops at: the send from Ears to Main (scenes/Sermon.txt:6), which is off
        Blocked path: Pastor -> Ch 1 -> Ears -> Main (pre-fader) -> Stream
    """
  folder = Folder(talkback_cables, pastor_and_talkback, [("Sermon.txt", both_in_ears)])
  expect folder.run("trace church Sermon Pastor") == succeeded(report)
}

const effect_cables = """
  mics: Pastor, Singer, Talkback
  channels: Ch 1, Ch 2, Ch 3
  buses: Main, Ears, Mix, Vocals, Reverb, Delay
  outputs: Hall, Earpieces, Stream
  effects: Delay, Reverb
  Pastor -> Ch 1
  Singer -> Ch 2
  Talkback -> Ch 3
  Main -> Hall
  Ears -> Earpieces
  Mix -> Stream
  """

test "a source that is marked as an effect stops the check" {
  cables = effect_cables.replace("effects: Delay, Reverb", "effects: Reverb, Talkback")
  folder = Folder(cables, private_talkback, [("Worship.txt", talkback_in_ears)])
  expect folder.run("check church")
    == refused(`cables.txt:5: "Talkback" is a source, so it can't be an effect`)
}

test "a missing voice is given a dry path, and is warned of wet leaks" {
  sheet = "Hall must hear: Pastor\nStream must not hear: Pastor\nEarpieces must hear: Singer"
  scene = """
    [Ch 1]
    muted: yes
    send: Main, off
    send: Reverb
    [Ch 2]
    send: Delay, off
    [Delay]
    send: Ears
    [Reverb]
    send: Main
    send: Mix
    """
  report = """
    Sermon: 2 problems (checked 2 must hear, 1 must not hear)

      MISSING: Hall must hear Pastor, but doesn't (sheet.txt:1)
        Stops at: the mute of Ch 1, which is on
        And at: the send from Ch 1 to Main (scenes/Sermon.txt:3), which is off
        Opening this also leaks: Pastor in Stream
        Blocked path: Pastor -> Ch 1 -> Main -> Hall

      MISSING: Earpieces must hear Singer, but doesn't (sheet.txt:3)
        Stops at: Ch 2, which feeds only Delay
        Only effects lead from there to Ears, which is fed by only Delay
    """
  folder = Folder(effect_cables, sheet, [("Sermon.txt", scene)])
  expect folder.run("check church") == found_problems(report)
}

test "a voice that is sent both to the mix and to effects isn't doubled" {
  sheet = "Only Earpieces may hear: Talkback\nToo quiet below: -40\nHall, Stream must hear: Pastor, Singer"
  scene = """
    [Ch 1]
    send: Main
    send: Mix
    send: Reverb, -50
    [Ch 2]
    send: Main
    send: Mix
    send: Ears, pre-fader
    send: Reverb, -15
    send: Delay, -20
    [Ch 3]
    send: Ears
    [Delay]
    send: Main
    send: Reverb
    [Reverb]
    send: Main
    send: Mix
    send: Ears
    """
  report = "Worship: ok (checked 4 must hear, 2 must not hear)"
  folder = Folder(effect_cables, sheet, [("Worship.txt", scene)])
  expect folder.run("check church") == succeeded(report)
}

test "leaks and loops count wet paths, and doubling doesn't" {
  sheet = "Only Earpieces may hear: Talkback\nHall must hear: Singer"
  scene = """
    [Ch 2]
    send: Main
    send: Vocals
    send: Reverb
    [Ch 3]
    send: Ears
    send: Reverb, -60
    [Vocals]
    send: Main
    [Reverb]
    send: Main
    send: Delay
    [Delay]
    send: Reverb
    """
  report = """
    Worship: 3 problems (checked 1 must hear, 2 must not hear)

      LEAK: Hall hears Talkback, but must not (sheet.txt:1)
        Gets through at: the send from Ch 3 to Reverb (scenes/Worship.txt:7)
        Path: Talkback -> Ch 3 -> Reverb -> Main -> Hall

      DOUBLED: Hall hears Singer by more than one path
        Splits into: the send from Ch 2 to Main (scenes/Worship.txt:2)
        And: the send from Ch 2 to Vocals (scenes/Worship.txt:3)
        Path: Singer -> Ch 2 -> Main -> Hall
        Another path: Singer -> Ch 2 -> Vocals -> Main -> Hall

      LOOP: Reverb -> Delay -> Reverb
        Through: the send from Reverb to Delay (scenes/Worship.txt:12)
        Through: the send from Delay to Reverb (scenes/Worship.txt:14)
    """
  folder = Folder(effect_cables, sheet, [("Worship.txt", scene)])
  expect folder.run("check church") == found_problems(report)
}

test "a wanted voice with only wet paths open is effect only, which comes after missing" {
  sheet = "Hall must hear: Pastor, Singer\nEarpieces must hear: Talkback"
  scene = """
    [Ch 1]
    send: Reverb
    [Ch 2]
    fader: off
    send: Main
    send: Reverb, pre-fader
    [Ch 3]
    muted: yes
    send: Ears
    [Reverb]
    send: Main
    send: Mix
    """
  report = """
    Worship: 3 problems (checked 3 must hear, 0 must not hear)

      MISSING: Earpieces must hear Talkback, but doesn't (sheet.txt:2)
        Stops at: the mute of Ch 3, which is on
        Blocked path: Talkback -> Ch 3 -> Ears -> Earpieces

      EFFECT ONLY: Hall must hear Pastor, but only gets it through an effect (sheet.txt:1)
        Path: Pastor -> Ch 1 -> Reverb -> Main -> Hall
        Stops at: Ch 1, which feeds only Reverb
        Only effects lead from there to Main, which is fed by only Ch 2, Reverb

      EFFECT ONLY: Hall must hear Singer, but only gets it through an effect (sheet.txt:1)
        Path: Singer -> Ch 2 (pre-fader) -> Reverb -> Main -> Hall
          the fader of Ch 2 is off, but Ch 2 feeds Reverb from before that
        Stops at: the fader of Ch 2, which is off
        Blocked path: Singer -> Ch 2 -> Main -> Hall
    """
  folder = Folder(effect_cables, sheet, [("Worship.txt", scene)])
  expect folder.run("check church") == found_problems(report)
}

test "a loud wet path doesn't save a quiet dry one, and an effect that is fed can be doubled" {
  sheet = "Hall must hear: Singer\nToo quiet below: -40"
  scene = """
    [Ch 2]
    send: Vocals
    send: Reverb
    [Vocals]
    fader: -45
    send: Main
    [Main]
    send: Mix
    [Reverb]
    send: Main
    send: Mix
    [Delay]
    send: Main
    send: Mix
    """
  report = """
    Worship: 2 problems (checked 1 must hear, 0 must not hear)

      TOO QUIET: Hall must hear Singer, but gets it below -40 dB (sheet.txt:1)
        Turned down at: the fader of Vocals, to -45 dB
        Path: Singer -> Ch 2 -> Vocals -> Main -> Hall

      DOUBLED: Stream hears Reverb by more than one path
        Splits into: the send from Reverb to Mix (scenes/Worship.txt:11)
        And: the send from Reverb to Main (scenes/Worship.txt:10)
        Path: Reverb -> Mix -> Stream
        Another path: Reverb -> Main -> Mix -> Stream
    """
  folder = Folder(effect_cables, sheet, [("Worship.txt", scene)])
  expect folder.run("check church") == found_problems(report)
}

test "doubled effects follow doubled sources, in the order that they were marked" {
  scene = """
    [Ch 2]
    send: Reverb
    [Ch 3]
    send: Ears
    send: Vocals
    [Vocals]
    send: Ears
    [Main]
    send: Mix
    [Reverb]
    send: Main
    send: Mix
    send: Delay
    [Delay]
    send: Mix
    send: Main
    send: Ears
    send: Vocals
    """
  folder = Folder(effect_cables, private_talkback, [("Worship.txt", scene)])
  report = folder.run("check church").stdout
  expect report.lines().filter(line => line.contains("DOUBLED")) == [
    "  DOUBLED: Earpieces hears Talkback by more than one path",
    "  DOUBLED: Earpieces hears Delay by more than one path",
    "  DOUBLED: Stream hears Delay by more than one path",
    "  DOUBLED: Stream hears Reverb by more than one path",
  ]
}

test "closing a voice's last dry path counts as silencing it" {
  sheet = "Only Earpieces may hear: Talkback\nHall must hear: Pastor"
  scene = """
    [Ch 1]
    send: Ears
    send: Reverb
    [Ch 3]
    send: Ears
    [Ears]
    send: Main
    [Reverb]
    send: Main
    """
  report = """
    Sermon: 1 problem (checked 1 must hear, 2 must not hear)

      LEAK: Hall hears Talkback, but must not (sheet.txt:1)
        Gets through at: the send from Ears to Main (scenes/Sermon.txt:7)
        Closing it also silences: Pastor in Hall
        Path: Talkback -> Ch 3 -> Ears -> Main -> Hall
    """
  folder = Folder(effect_cables, sheet, [("Sermon.txt", scene)])
  expect folder.run("check church") == found_problems(report)
}

test "a voice that may be heard, and has only a wet path, is still protected" {
  sheet = "{private_talkback}\nOnly Hall, Earpieces may hear: Singer"
  scene = "[Ch 2]\nsend: Reverb\n[Reverb]\nsend: Ears\n[Ch 3]\nsend: Ears\n[Ears]\nsend: Main"
  folder = Folder(effect_cables, sheet, [("Worship.txt", scene)])
  report = folder.run("check church").stdout
  expect report.starts_with("Worship: 1 problem") and report.contains("silences: Singer in Hall\n")
}

test "a trace shows dry paths, and names the effects that a source also goes through" {
  sheet = "Hall, Stream must hear: Singer"
  scene = """
    [Ch 2]
    send: Main
    send: Mix, off
    send: Reverb
    send: Delay
    [Reverb]
    send: Main
    send: Mix
    send: Ears
    [Delay]
    send: Main
    """
  report = """
    Singer in Worship:

      Hall: heard
        Path: Singer -> Ch 2 -> Main -> Hall
        Also through: Delay, Reverb

      Earpieces: heard only through an effect
        Path: Singer -> Ch 2 -> Reverb -> Ears -> Earpieces

      Stream: heard only through an effect
        Path: Singer -> Ch 2 -> Reverb -> Mix -> Stream
        Stops at: the send from Ch 2 to Mix (scenes/Worship.txt:3), which is off
        Blocked path: Singer -> Ch 2 -> Mix -> Stream
    """
  folder = Folder(effect_cables, sheet, [("Worship.txt", scene)])
  expect folder.run("trace church Worship Singer") == succeeded(report)
}

test "a trace only keeps its advice to dry paths for an output that must hear the source" {
  scene = "[Ch 2]\nsend: Reverb, off\n[Reverb]\nsend: Main\nsend: Mix"
  report = """
    Singer in Worship:

      Hall: not heard
        Stops at: Ch 2, which feeds only Reverb
        Only effects lead from there to Main, which is fed by only Reverb

      Earpieces: not heard
        Stops at: Ch 2, which feeds only Reverb
        No cable or send leads from there to Ears, which is fed by nothing

      Stream: not heard
        Stops at: the send from Ch 2 to Reverb (scenes/Worship.txt:2), which is off
        Blocked path: Singer -> Ch 2 -> Reverb -> Mix -> Stream
    """
  folder = Folder(effect_cables, "Hall must hear: Singer", [("Worship.txt", scene)])
  expect folder.run("trace church Worship Singer") == succeeded(report)
}

test "an insert and a stereo instrument aren't reported if they're written as the README says" {
  cables = """
    sources: Pastor, Keys left, Keys right
    sockets: Compressor
    channels: Ch 1, Ch 2, Ch 3
    buses: Main
    outputs: Hall
    Pastor -> Compressor -> Ch 1
    Keys left -> Ch 2
    Keys right -> Ch 3
    Main -> Hall
    """
  sheet = "Hall must hear: Pastor, Keys left, Keys right"
  scene = "[Ch 1]\nsend: Main\n[Ch 2]\nsend: Main\n[Ch 3]\nsend: Main"
  folder = Folder(cables, sheet, [("Worship.txt", scene)])
  expect folder.run("check church")
    == succeeded("Worship: ok (checked 3 must hear, 0 must not hear)")
}

const band_cables = """
  mics: Pastor, Choir, Drums, Talkback
  channels: Ch 1, Ch 2, Ch 3, Ch 4
  buses: Main, Ears, Mix, Reverb
  outputs: Hall, Earpieces, Stream
  effects: Reverb
  Pastor -> Ch 1
  Choir -> Ch 2
  Drums -> Ch 3
  Talkback -> Ch 4
  Main -> Hall
  Ears -> Earpieces
  Mix -> Stream
  """

const in_both_mixes = "send: Main\nsend: Mix"
const muted_in_both_mixes = "muted: yes\n{in_both_mixes}"

// A scene that is good for the pastor and the talkback, with these settings for the other two.
fn band_scene(choir: Str, drums: Str) -> Text {
  "[Ch 1]\n{in_both_mixes}\n[Ch 2]\n{choir}\n[Ch 3]\n{drums}\n[Ch 4]\nsend: Ears\n"
}

test "a scene's first line ends with those who are away in it" {
  sheet = "Hall must hear: Pastor\n[Sermon, Worship]\nAway: Choir\n[Worship]\nAway: Drums"
  scene = band_scene(in_both_mixes, muted_in_both_mixes)
  folder = Folder(band_cables, sheet, [("Sermon.txt", scene), ("Worship.txt", scene)])
  expect folder.run("check church Sermon")
    == succeeded("Sermon: ok (checked 1 must hear, 0 must not hear; away: Choir)")
}

test "those who are away are listed once each, in the cable list's order and spelling" {
  sheet = "Away: talkback, DRUMS\nHall must hear: Pastor\n[Worship]\nAway: Drums, choir"
  report = "Worship: ok (checked 1 must hear, 0 must not hear; away: Choir, Drums, Talkback)"
  folder = Folder(band_cables, sheet, [("Worship.txt", band_scene("", ""))])
  expect folder.run("check church") == succeeded(report)
}

test "anything but a source that is said to be away stops the check" {
  (names, message) = each(
    ("Ch 3", `"Ch 3" is a channel, so it can't be used as a source`),
    ("Choir, Drusm", `"Drusm" isn't named in the cable list`),
  )

  sheet = "Hall, Stream must hear: Pastor, Choir, Drums\nAway: {names}"
  folder =
    Folder(band_cables, sheet, [("Worship.txt", band_scene(in_both_mixes, muted_in_both_mixes))])
  expect folder.run("check church") == refused("sheet.txt:2: {message}")
}

test "those who are away aren't missing, and their rules aren't counted" {
  sheet = "Away: Drums, Choir\n{private_talkback}\nHall, Stream must hear: Pastor, Choir, Drums"
  report = "Worship: ok (checked 2 must hear, 2 must not hear; away: Choir, Drums)"
  folder = Folder(band_cables, sheet, [
    ("Worship.txt", band_scene(muted_in_both_mixes, muted_in_both_mixes)),
  ])
  expect folder.run("check church") == succeeded(report)
}

test "those who are away aren't effect only or too quiet" {
  sheet = """
    {private_talkback}
    Too quiet below: -40
    Hall must hear: Pastor, Choir, Drums
    away: DRUMS
    [Worship]
    Away: choir, Drums
    """
  scene =
    band_scene("send: Main, off\nsend: Reverb", "fader: -50\nsend: Main") + "[Reverb]\nsend: Main"
  report = "Worship: ok (checked 1 must hear, 2 must not hear; away: Choir, Drums)"
  folder = Folder(band_cables, sheet, [("Worship.txt", scene)])
  expect folder.run("check church") == succeeded(report)
}

test "someone who is away in one scene is still wanted in another" {
  sheet = "{private_talkback}\nHall must hear: Pastor, Drums\n[Worship]\nAway: Drums"
  scene = band_scene(in_both_mixes, muted_in_both_mixes)
  report = """
    Sermon: 1 problem (checked 2 must hear, 2 must not hear)

      MISSING: Hall must hear Drums, but doesn't (sheet.txt:2)
        Stops at: the mute of Ch 3, which is on
        Blocked path: Drums -> Ch 3 -> Main -> Hall

    Worship: ok (checked 1 must hear, 2 must not hear; away: Drums)
    """
  folder = Folder(band_cables, sheet, [("Sermon.txt", scene), ("Worship.txt", scene)])
  expect folder.run("check church") == found_problems(report)
}

test "a line that names someone who is away still holds for the others on it" {
  sheet = "{private_talkback}\nAway: Drums\nHall must hear: Pastor, Drums, Choir"
  report = """
    Worship: 1 problem (checked 2 must hear, 2 must not hear; away: Drums)

      MISSING: Hall must hear Choir, but doesn't (sheet.txt:3)
        Stops at: the mute of Ch 2, which is on
        Blocked path: Choir -> Ch 2 -> Main -> Hall
    """
  folder = Folder(band_cables, sheet, [
    ("Worship.txt", band_scene(muted_in_both_mixes, muted_in_both_mixes)),
  ])
  expect folder.run("check church") == found_problems(report)
}

test "a source that is away can still leak or be doubled, and closing a leak still protects it" {
  sheet = "Away: Choir, Drums\nHall must hear: Drums\nHall must not hear: Choir"
  scene = "[Ch 2]\nsend: Main\n[Ch 3]\nsend: Main\nsend: Mix\n[Mix]\nsend: Main"
  report = """
    Worship: 2 problems (checked 0 must hear, 1 must not hear; away: Choir, Drums)

      LEAK: Hall hears Choir, but must not (sheet.txt:3)
        Gets through at: the send from Ch 2 to Main (scenes/Worship.txt:2)
        Path: Choir -> Ch 2 -> Main -> Hall

      DOUBLED: Hall hears Drums by more than one path
        Splits into: the send from Ch 3 to Main (scenes/Worship.txt:4)
        And: the send from Ch 3 to Mix (scenes/Worship.txt:5)
        Path: Drums -> Ch 3 -> Main -> Hall
        Another path: Drums -> Ch 3 -> Mix -> Main -> Hall
    """
  folder = Folder(band_cables, sheet, [("Worship.txt", scene)])
  expect folder.run("check church") == found_problems(report)

  // Here the only point where the choir goes astray is one that the drums need.
  shared_mix = "[Ch 2]\nsend: Main\n[Ch 3]\nsend: Main\n[Main]\nsend: Ears"
  sharing =
    Folder(band_cables, "{sheet}\nEarpieces must hear: Choir", [("Worship.txt", shared_mix)])
  expect sharing.run("check church").stdout.contains("Closing it also silences: Drums in Hall\n")
}

test "a scene isn't all clear if its only rules are to hear those who are away" {
  scene = band_scene("", each(in_both_mixes, muted_in_both_mixes))
  report = """
    Worship: 1 problem (checked 0 must hear, 0 must not hear; away: Drums)

      NO RULES: everyone who must be heard in this scene is away
    """
  folder = Folder(band_cables, "Away: Drums\nHall must hear: Drums", [("Worship.txt", scene)])
  expect folder.run("check church") == found_problems(report)
}

test "only a scene that has a rule to hear someone says that they are all away" {
  report = """
    Sermon: 1 problem (checked 0 must hear, 0 must not hear; away: Pastor)

      NO RULES: everyone who must be heard in this scene is away

    Vigil: 1 problem (checked 0 must hear, 0 must not hear; away: Pastor)

      NO RULES: the sheet doesn't say who must or must not be heard in this scene
    """
  sheet = "Away: Pastor\n[Sermon]\nHall must hear: Pastor"
  scene = "[Ch 1]\nsend: Main"
  folder = Folder(pastor_cables, sheet, [("Sermon.txt", scene), ("Vigil.txt", scene)])
  expect folder.run("check church") == found_problems(report)
}

test "a trace takes no notice of who is away" {
  sheet = "Away: Choir\nHall must hear: Pastor, Choir"
  scene = """
    [Ch 1]
    send: Main
    [Ch 2]
    send: Main, off
    send: Reverb
    send: Ears
    send: Mix
    [Reverb]
    send: Main
    """
  report = """
    Choir in Worship:

      Hall: heard only through an effect
        Path: Choir -> Ch 2 -> Reverb -> Main -> Hall
        Stops at: the send from Ch 2 to Main (scenes/Worship.txt:4), which is off
        Blocked path: Choir -> Ch 2 -> Main -> Hall

      Earpieces: heard
        Path: Choir -> Ch 2 -> Ears -> Earpieces

      Stream: heard
        Path: Choir -> Ch 2 -> Mix -> Stream
    """
  folder = Folder(band_cables, sheet, [("Worship.txt", scene)])
  expect folder.run("trace church Worship Choir") == succeeded(report)
}

test "a second bus in a send isn't read as a level" {
  (first, second) = each(("Aux 1", "Aux 2"), ("1", "2"))
  cables = """
    mics: Talkback
    channels: Ch 1
    buses: {first}, {second}
    outputs: Earpieces, Stream
    Talkback -> Ch 1
    {first} -> Earpieces
    {second} -> Stream
    """
  scene = "[Ch 1]\nsend: {first}, 2"
  folder = Folder(cables, private_talkback, [("Sermon.txt", scene)])
  expect folder.run("check church") == refused(
    `scenes/Sermon.txt:2: "2" could be a level or a bus: write +2 for a level, or one send to a line`
  )
}

const drummer_away = "Stream must hear: Drums\n{private_talkback}\nAway: Drums"

test "a leak warns of cutting off someone who is away and muted, unless their send is off too" {
  cables = """
    mics: Drums, Talkback
    channels: Ch 1, Ch 2
    buses: Band
    outputs: Earpieces, Stream
    Drums -> Ch 1
    Talkback -> Ch 2
    Band -> Earpieces
    Band -> Stream
    """
  rehearsal = "[Ch 1]\nmuted: yes\nsend: Band, off\n[Ch 2]\nsend: Band, 0"
  worship = "[Ch 1]\nmuted: yes\nsend: Band, +2\n[Ch 2]\nsend: Band"
  report = """
    Rehearsal: 1 problem (checked 0 must hear, 1 must not hear; away: Drums)

      LEAK: Stream hears Talkback, but must not (sheet.txt:2)
        Gets through at: the cable from Band to Stream (cables.txt:8)
        Path: Talkback -> Ch 2 -> Band -> Stream

    Worship: 1 problem (checked 0 must hear, 1 must not hear; away: Drums)

      LEAK: Stream hears Talkback, but must not (sheet.txt:2)
        Gets through at: the cable from Band to Stream (cables.txt:8)
        Closing it also silences: Drums in Stream
        Path: Talkback -> Ch 2 -> Band -> Stream
    """
  folder = Folder(cables, drummer_away, [("Rehearsal.txt", rehearsal), ("Worship.txt", worship)])
  expect folder.run("check church") == found_problems(report)
}

test "a leak's point keeps clear of the way that someone who is away will need" {
  cables = """
    mics: Drums, Talkback
    sockets: Stage 1
    channels: Ch 1, Ch 2
    buses: Band, Ears
    outputs: Earpieces, Stream
    Drums -> Stage 1 -> Ch 1
    Talkback -> Ch 2
    Ears -> Earpieces
    Band -> Stream
    """
  scene = """
    [Ch 1]
    fader: off
    send: Band
    [Ch 2]
    send: Band
    send: Ears
    [Band]
    send: Ears, 2 dB
    [group: Kit]
    members: Ch 1
    muted: yes
    """
  report = """
    Worship: 2 problems (checked 0 must hear, 1 must not hear; away: Drums)

      LEAK: Stream hears Talkback, but must not (sheet.txt:2)
        Gets through at: the send from Ch 2 to Band (scenes/Worship.txt:5)
        Path: Talkback -> Ch 2 -> Band -> Stream

      DOUBLED: Earpieces hears Talkback by more than one path
        Splits into: the send from Ch 2 to Ears (scenes/Worship.txt:6)
        And: the send from Ch 2 to Band (scenes/Worship.txt:5)
        Path: Talkback -> Ch 2 -> Ears -> Earpieces
        Another path: Talkback -> Ch 2 -> Band -> Ears -> Earpieces
    """
  folder = Folder(cables, drummer_away, [("Worship.txt", scene)])
  expect folder.run("check church") == found_problems(report)
}

const foyer_cables = """
  mics: Pastor, Talkback
  channels: Ch 1, Ch 2
  buses: Main, Ears
  outputs: Hall, Earpieces, Foyer
  Pastor -> Ch 1
  Talkback -> Ch 2
  Main -> Hall
  Ears -> Earpieces
  Main -> Foyer
  """

const broken_loop =
  "[Ch 1]\nsend: Ears\n[Ch 2]\nsend: Ears\n[Main]\nsend: Ears\n[Ears]\nsend: Main, off"

test "advice that would make a loop says so, after any new leaks" {
  sheet = "Hall must hear: Pastor\nHall must not hear: Talkback"
  report = """
    Sermon: 1 problem (checked 1 must hear, 1 must not hear)

      MISSING: Hall must hear Pastor, but doesn't (sheet.txt:1)
        Stops at: the send from Ears to Main (scenes/Sermon.txt:8), which is off
        Opening this also leaks: Talkback in Hall
        Opening this also makes a loop
        Blocked path: Pastor -> Ch 1 -> Ears -> Main -> Hall
    """
  folder = Folder(foyer_cables, sheet, [("Sermon.txt", broken_loop)])
  expect folder.run("check church") == found_problems(report)
}

test "a trace only warns of a loop for an output that must hear the source" {
  report = """
    Pastor in Sermon:

      Hall: not heard
        Stops at: the send from Ears to Main (scenes/Sermon.txt:8), which is off
        Opening this also makes a loop
        Blocked path: Pastor -> Ch 1 -> Ears -> Main -> Hall

      Earpieces: heard
        Path: Pastor -> Ch 1 -> Ears -> Earpieces

      Foyer: not heard
        Stops at: the send from Ears to Main (scenes/Sermon.txt:8), which is off
        Blocked path: Pastor -> Ch 1 -> Ears -> Main -> Foyer
    """
  folder = Folder(foyer_cables, "Hall must hear: Pastor", [("Sermon.txt", broken_loop)])
  expect folder.run("trace church Sermon Pastor") == succeeded(report)
}

test "a gap is put at a voice's own channel, and not at a splitter that it gets through" {
  cables = """
    mics: Pastor
    sockets: Splitter, Stage 1
    channels: Ch 1
    buses: Main, Ears
    outputs: Hall, Earpieces, Recorder
    Pastor -> Splitter -> Stage 1 -> Ch 1
    Splitter -> Recorder
    Main -> Hall
    Ears -> Earpieces
    """
  report = """
    Sermon: 1 problem (checked 2 must hear, 0 must not hear)

      MISSING: Hall must hear Pastor, but doesn't (sheet.txt:1)
        Stops at: Ch 1, which feeds only Ears
        No cable or send leads from there to Main, which is fed by nothing
    """
  folder =
    Folder(cables, "Hall, Earpieces must hear: Pastor", [("Sermon.txt", "[Ch 1]\nsend: Ears")])
  expect folder.run("check church") == found_problems(report)
}

test "a gap stays at the splitter if there are two own channels, but a wet one doesn't count" {
  cables = """
    mics: Pastor, Singer
    sockets: Split 1, Split 2, Pedal
    channels: Ch 1, Ch 2, Ch 3, Ch 4
    buses: Main, Ears
    outputs: Hall, Earpieces
    effects: Pedal
    Pastor -> Split 1 -> Ch 1
    Split 1 -> Ch 2
    Singer -> Split 2 -> Ch 3
    Split 2 -> Pedal -> Ch 4
    Main -> Hall
    Ears -> Earpieces
    """
  sheet = "Hall must hear: Pastor, Singer"
  scene = "[Ch 2]\nsend: Ears\n[Ch 3]\nsend: Ears\n[Ch 4]\nsend: Main"
  report = """
    Worship: 2 problems (checked 2 must hear, 0 must not hear)

      MISSING: Hall must hear Pastor, but doesn't (sheet.txt:1)
        Stops at: Split 1, which feeds only Ch 1, Ch 2
        No cable or send leads from there to Main, which is fed by only Ch 4

      EFFECT ONLY: Hall must hear Singer, but only gets it through an effect (sheet.txt:1)
        Path: Singer -> Split 2 -> Pedal -> Ch 4 -> Main -> Hall
        Stops at: Ch 3, which feeds only Ears
        Only effects lead from there to Main, which is fed by only Ch 4
    """
  folder = Folder(cables, sheet, [("Worship.txt", scene)])
  expect folder.run("check church") == found_problems(report)
}
