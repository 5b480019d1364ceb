// The point that is named for a leak, and what closing it would cost.
import server/scenarios
import ../main { Folder, found_problems }
import ./samples { effect_cables, private_talkback, talkback_cables }

with scenarios

const talkback_sheet = "Only Earpieces may hear: Talkback\nHall, Stream must hear: Choir, Pastor"

test "a leak isn't blamed on the hall's cable when a send can be closed at no cost" {
  scene =
    "[Ch 1]\nsend: Main\n[Ch 2]\nsend: Main\n[Main]\nsend: Ears\n[Ch 3]\nsend: Ears\nsend: Main"
  report = """
    Sermon: 3 problems (checked 4 must hear, 2 must not hear)

      LEAK: Hall hears Talkback, but must not (sheet.txt:1)
        Gets through at: the send from Ch 3 to Main (scenes/Sermon.txt:9)
        Path: Talkback -> Ch 3 -> Main -> Hall

      LEAK: Stream hears Talkback, but must not (sheet.txt:1)
        Gets through at: the send from Ch 3 to Main (scenes/Sermon.txt:9)
        Path: Talkback -> Ch 3 -> Main (pre-fader) -> Stream

      DOUBLED: Earpieces hears Talkback by more than one path
        Splits into: the send from Ch 3 to Ears (scenes/Sermon.txt:8)
        And: the send from Ch 3 to Main (scenes/Sermon.txt:9)
        Path: Talkback -> Ch 3 -> Ears -> Earpieces
        Another path: Talkback -> Ch 3 -> Main -> Ears -> Earpieces
    """
  folder = Folder(talkback_cables, talkback_sheet, [("Sermon.txt", scene)])
  expect folder.run("check church") == found_problems(report)
}

test "with no safe point on its path, a leak lists the voices that closing it would cost" {
  scene = "[Ch 1]\nsend: Main\n[Ch 2]\nsend: Main\n[Main]\nsend: Ears\n[Ch 3]\nsend: Main"
  report = """
    Sermon: 2 problems (checked 4 must hear, 2 must not hear)

      LEAK: Hall hears Talkback, but must not (sheet.txt:1)
        Gets through at: the cable from Main to Hall (cables.txt:8)
        Closing it also silences: Pastor in Hall, Choir in Hall
        Path: Talkback -> Ch 3 -> Main -> Hall

      LEAK: Stream hears Talkback, but must not (sheet.txt:1)
        Gets through at: the cable from Main to Stream (cables.txt:10)
        Closing it also silences: Pastor in Stream, Choir in Stream
        Path: Talkback -> Ch 3 -> Main (pre-fader) -> Stream
    """
  folder = Folder(talkback_cables, talkback_sheet, [("Sermon.txt", scene)])
  expect folder.run("check church") == found_problems(report)
}

test "a microphone's own cable is named when it's the only safe point" {
  shared_receiver = """
    mics: Pastor, Vestry
    sockets: Receiver
    channels: Ch 1
    buses: Main
    outputs: Hall
    Pastor -> Receiver -> Ch 1
    Vestry -> Receiver
    Main -> Hall
    """
  sheet = "Nobody may hear: Vestry\nHall must hear: Pastor"
  scene = "[Ch 1]\nsend: Main"
  report = """
    Sermon: 1 problem (checked 1 must hear, 1 must not hear)

      LEAK: Hall hears Vestry, but must not (sheet.txt:1)
        Gets through at: the cable from Vestry to Receiver (cables.txt:7)
        Path: Vestry -> Receiver -> Ch 1 -> Main -> Hall
    """
  folder = Folder(shared_receiver, sheet, [("Sermon.txt", scene)])
  expect folder.run("check church") == found_problems(report)
}

test "a voice that is already missing isn't lost by closing a leak" {
  sheet = "Only Hall may hear: Choir\nStream must hear: Pastor"
  scene = "[Ch 1]\nmuted: yes\nsend: Main\n[Ch 2]\nsend: Main"
  report = """
    Sermon: 2 problems (checked 1 must hear, 2 must not hear)

      LEAK: Stream hears Choir, but must not (sheet.txt:1)
        Gets through at: the cable from Main to Stream (cables.txt:10)
        Path: Choir -> Ch 2 -> Main (pre-fader) -> Stream

      MISSING: Stream must hear Pastor, but doesn't (sheet.txt:2)
        Stops at: the mute of Ch 1, which is on
        Blocked path: Pastor -> Ch 1 -> Main (pre-fader) -> Stream
    """
  folder = Folder(talkback_cables, sheet, [("Sermon.txt", scene)])
  expect folder.run("check church") == found_problems(report)
}

test "a safe point where the leak goes astray is preferred to an earlier safe one" {
  scene = "[Ch 1]\nsend: Main\n[Ch 2]\nsend: Main\n[Ch 3]\nsend: Ears\nsend: Reverb\n[Reverb]\nsend: Ears\n[Ears]\nsend: Main"
  report = """
    Sermon: 3 problems (checked 4 must hear, 2 must not hear)

      LEAK: Hall hears Talkback, but must not (sheet.txt:1)
        Gets through at: the send from Ears to Main (scenes/Sermon.txt:11)
        Path: Talkback -> Ch 3 -> Ears -> Main -> Hall
        Another path: Talkback -> Ch 3 -> Reverb -> Ears -> Main -> Hall

      LEAK: Stream hears Talkback, but must not (sheet.txt:1)
        Gets through at: the send from Ears to Main (scenes/Sermon.txt:11)
        Path: Talkback -> Ch 3 -> Ears -> Main (pre-fader) -> Stream
        Another path: Talkback -> Ch 3 -> Reverb -> Ears -> Main (pre-fader) -> Stream

      DOUBLED: Earpieces hears Talkback by more than one path
        Splits into: the send from Ch 3 to Ears (scenes/Sermon.txt:6)
        And: the send from Ch 3 to Reverb (scenes/Sermon.txt:7)
        Path: Talkback -> Ch 3 -> Ears -> Earpieces
        Another path: Talkback -> Ch 3 -> Reverb -> Ears -> Earpieces
    """
  folder = Folder(talkback_cables, talkback_sheet, [("Sermon.txt", scene)])
  expect folder.run("check church") == found_problems(report)
}

test "a voice that may be heard is protected, and one that the sheet leaves out isn't" {
  sheet = "Only Hall, Earpieces may hear: Talkback\nOnly Hall, Earpieces, Stream may hear: Choir"
  scene = "[Ch 1]\nsend: Main\n[Ch 2]\nsend: Main\n[Main]\nsend: Ears\n[Ch 3]\nsend: Main"
  report = """
    Sermon: 1 problem (checked 0 must hear, 1 must not hear)

      LEAK: Stream hears Talkback, but must not (sheet.txt:1)
        Gets through at: the cable from Main to Stream (cables.txt:10)
        Closing it also silences: Choir in Stream
        Path: Talkback -> Ch 3 -> Main (pre-fader) -> Stream
    """
  folder = Folder(talkback_cables, sheet, [("Sermon.txt", scene)])
  expect folder.run("check church") == found_problems(report)
}

test "closing a voice's last dry path counts as silencing it" {
  sheet = "Only Earpieces may hear: Talkback\nHall must hear: Pastor"
  scene = """
    [Ch 1]
    send: Ears
    send: Reverb
    [Ch 3]
    send: Ears
    [Ears]
    send: Main
    [Reverb]
    send: Main
    """
  report = """
    Sermon: 1 problem (checked 1 must hear, 2 must not hear)

      LEAK: Hall hears Talkback, but must not (sheet.txt:1)
        Gets through at: the send from Ears to Main (scenes/Sermon.txt:7)
        Closing it also silences: Pastor in Hall
        Path: Talkback -> Ch 3 -> Ears -> Main -> Hall
    """
  folder = Folder(effect_cables, sheet, [("Sermon.txt", scene)])
  expect folder.run("check church") == found_problems(report)
}

test "a voice that may be heard, and has only a wet path, is still protected" {
  sheet = "{private_talkback}\nOnly Hall, Earpieces may hear: Singer"
  scene = "[Ch 2]\nsend: Reverb\n[Reverb]\nsend: Ears\n[Ch 3]\nsend: Ears\n[Ears]\nsend: Main"
  folder = Folder(effect_cables, sheet, [("Worship.txt", scene)])
  report = folder.run("check church").stdout
  expect report.starts_with("Worship: 1 problem") and report.contains("silences: Singer in Hall\n")
}

const drummer_away = "Stream must hear: Drums\n{private_talkback}\nAway: Drums"

test "a leak warns of cutting off someone who is away and muted, unless their send is off too" {
  cables = """
    mics: Drums, Talkback
    channels: Ch 1, Ch 2
    buses: Band
    outputs: Earpieces, Stream
    Drums -> Ch 1
    Talkback -> Ch 2
    Band -> Earpieces
    Band -> Stream
    """
  rehearsal = "[Ch 1]\nmuted: yes\nsend: Band, off\n[Ch 2]\nsend: Band, 0"
  worship = "[Ch 1]\nmuted: yes\nsend: Band, +2\n[Ch 2]\nsend: Band"
  report = """
    Rehearsal: 1 problem (checked 0 must hear, 1 must not hear; away: Drums)

      LEAK: Stream hears Talkback, but must not (sheet.txt:2)
        Gets through at: the cable from Band to Stream (cables.txt:8)
        Path: Talkback -> Ch 2 -> Band -> Stream

    Worship: 1 problem (checked 0 must hear, 1 must not hear; away: Drums)

      LEAK: Stream hears Talkback, but must not (sheet.txt:2)
        Gets through at: the cable from Band to Stream (cables.txt:8)
        Closing it also silences: Drums in Stream
        Path: Talkback -> Ch 2 -> Band -> Stream
    """
  folder = Folder(cables, drummer_away, [("Rehearsal.txt", rehearsal), ("Worship.txt", worship)])
  expect folder.run("check church") == found_problems(report)
}

test "a leak's point keeps clear of the way that someone who is away will need" {
  cables = """
    mics: Drums, Talkback
    sockets: Stage 1
    channels: Ch 1, Ch 2
    buses: Band, Ears
    outputs: Earpieces, Stream
    Drums -> Stage 1 -> Ch 1
    Talkback -> Ch 2
    Ears -> Earpieces
    Band -> Stream
    """
  scene = """
    [Ch 1]
    fader: off
    send: Band
    [Ch 2]
    send: Band
    send: Ears
    [Band]
    send: Ears, 2 dB
    [group: Kit]
    members: Ch 1
    muted: yes
    """
  report = """
    Worship: 2 problems (checked 0 must hear, 1 must not hear; away: Drums)

      LEAK: Stream hears Talkback, but must not (sheet.txt:2)
        Gets through at: the send from Ch 2 to Band (scenes/Worship.txt:5)
        Path: Talkback -> Ch 2 -> Band -> Stream

      DOUBLED: Earpieces hears Talkback by more than one path
        Splits into: the send from Ch 2 to Ears (scenes/Worship.txt:6)
        And: the send from Ch 2 to Band (scenes/Worship.txt:5)
        Path: Talkback -> Ch 2 -> Ears -> Earpieces
        Another path: Talkback -> Ch 2 -> Band -> Ears -> Earpieces
    """
  folder = Folder(cables, drummer_away, [("Worship.txt", scene)])
  expect folder.run("check church") == found_problems(report)
}

test "a return opens a group's mute only if the group has an own channel" {
  cables = """
    mics: Drums, Talkback
    channels: Ch 1, Ch 2
    buses: Sub, Band
    outputs: Earpieces, Stream
    Drums -> Ch 1
    Talkback -> Ch 2
    Band -> Earpieces
    Band -> Stream
    """
  sheet = "Stream must hear: Drums\nOnly Earpieces may hear: Talkback\nAway: Drums"
  rehearsal = """
    [Ch 1]
    muted: yes
    send: Sub
    [Ch 2]
    send: Band
    [Sub]
    send: Band
    [group: Kit]
    members: Sub
    muted: yes
    """
  worship = """
    [Ch 1]
    muted: yes
    send: Sub
    [Ch 2]
    send: Band
    [Sub]
    send: Band
    [group: Kit]
    members: Ch 1, Sub
    muted: yes
    """
  report = """
    Rehearsal: 1 problem (checked 0 must hear, 1 must not hear; away: Drums)

      LEAK: Stream hears Talkback, but must not (sheet.txt:2)
        Gets through at: the cable from Band to Stream (cables.txt:8)
        Path: Talkback -> Ch 2 -> Band -> Stream

    Worship: 1 problem (checked 0 must hear, 1 must not hear; away: Drums)

      LEAK: Stream hears Talkback, but must not (sheet.txt:2)
        Gets through at: the cable from Band to Stream (cables.txt:8)
        Closing it also silences: Drums in Stream
        Path: Talkback -> Ch 2 -> Band -> Stream
    """
  folder = Folder(cables, sheet, [("Rehearsal.txt", rehearsal), ("Worship.txt", worship)])
  expect folder.run("check church") == found_problems(report)
}
