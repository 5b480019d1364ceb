// The advice for a missing voice: the controls to open, its warnings, and the sides of a gap.
import server/scenarios
import ../main { Folder, found_problems }
import ./samples { both_in_ears, effect_cables, pastor_and_talkback, talkback_cables }

with scenarios

test "a group's mute counts once, however many of its members are on the way" {
  scene = """
    [Ch 1]
    send: Reverb
    send: Main, pre-mute, off
    [Reverb]
    send: Main
    [group: All]
    members: Ch 1, Reverb, Main
    muted: yes
    """
  report = """
    Sermon: 1 problem (checked 1 must hear, 0 must not hear)

      MISSING: Hall must hear Pastor, but doesn't (sheet.txt:1)
        Stops at: the mute of group All, which is on
        Blocked path: Pastor -> Ch 1 -> Reverb -> Main -> Hall
    """
  folder = Folder(talkback_cables, "Hall must hear: Pastor", [("Sermon.txt", scene)])
  expect folder.run("check church") == found_problems(report)
}

test "two faders are named in place of one send that would leak" {
  scene = """
    [Ch 1]
    fader: off
    send: Main
    send: Ears, pre-fader
    [Ch 3]
    send: Ears
    [Ears]
    send: Main, off
    [group: Speech]
    members: Ch 1
    fader: off
    """
  report = """
    Sermon: 1 problem (checked 1 must hear, 2 must not hear)

      MISSING: Hall must hear Pastor, but doesn't (sheet.txt:2)
        Stops at: the fader of Ch 1, which is off
        And at: the fader of group Speech, which is off
        Blocked path: Pastor -> Ch 1 -> Main -> Hall
    """
  folder = Folder(talkback_cables, pastor_and_talkback, [("Sermon.txt", scene)])
  expect folder.run("check church") == found_problems(report)
}

test "controls that only leak together get a warning" {
  report = """
    Sermon: 1 problem (checked 1 must hear, 2 must not hear)

      MISSING: Hall must hear Pastor, but doesn't (sheet.txt:2)
        Stops at: the send from Ears to Main (scenes/Sermon.txt:6), which is off
        And at: the mute of Main, which is on
        Opening this also leaks: Talkback in Hall, Talkback in Stream
        Blocked path: Pastor -> Ch 1 -> Ears -> Main -> Hall
    """
  folder = Folder(talkback_cables, pastor_and_talkback, [
    ("Sermon.txt", "{both_in_ears}\n[Main]\nmuted: yes"),
  ])
  expect folder.run("check church") == found_problems(report)
}

test "a warning covers a group's other members and the missing voice, but not an old leak" {
  sheet = "Nobody may hear: Choir\nHall must hear: Pastor\nStream must not hear: Pastor"
  scene = """
    [Ch 1]
    send: Main
    [Ch 2]
    send: Main
    send: Ears, pre-mute
    [group: Stage]
    members: Ch 1, Ch 2
    muted: yes
    """
  report = """
    Sermon: 2 problems (checked 1 must hear, 4 must not hear)

      LEAK: Earpieces hears Choir, but must not (sheet.txt:1)
        Gets through at: the send from Ch 2 to Ears (scenes/Sermon.txt:5)
        Path: Choir -> Ch 2 (pre-mute) -> Ears -> Earpieces
          the mute of group Stage is on, but Ch 2 feeds Ears from before that

      MISSING: Hall must hear Pastor, but doesn't (sheet.txt:2)
        Stops at: the mute of group Stage, which is on
        Opening this also leaks: Pastor in Stream, Choir in Hall, Choir in Stream
        Blocked path: Pastor -> Ch 1 -> Main -> Hall
    """
  folder = Folder(talkback_cables, sheet, [("Sermon.txt", scene)])
  expect folder.run("check church") == found_problems(report)
}

test "a missing voice is given a dry path, and is warned of wet leaks" {
  sheet = "Hall must hear: Pastor\nStream must not hear: Pastor\nEarpieces must hear: Singer"
  scene = """
    [Ch 1]
    muted: yes
    send: Main, off
    send: Reverb
    [Ch 2]
    send: Delay, off
    [Delay]
    send: Ears
    [Reverb]
    send: Main
    send: Mix
    """
  report = """
    Sermon: 2 problems (checked 2 must hear, 1 must not hear)

      MISSING: Hall must hear Pastor, but doesn't (sheet.txt:1)
        Stops at: the mute of Ch 1, which is on
        And at: the send from Ch 1 to Main (scenes/Sermon.txt:3), which is off
        Opening this also leaks: Pastor in Stream
        Blocked path: Pastor -> Ch 1 -> Main -> Hall

      MISSING: Earpieces must hear Singer, but doesn't (sheet.txt:3)
        Stops at: Ch 2, which feeds only Delay
        Only effects lead from there to Ears, which is fed by only Delay
    """
  folder = Folder(effect_cables, sheet, [("Sermon.txt", scene)])
  expect folder.run("check church") == found_problems(report)
}

test "a gap is put at a voice's own channel, and not at a splitter that it gets through" {
  cables = """
    mics: Pastor
    sockets: Splitter, Stage 1
    channels: Ch 1
    buses: Main, Ears
    outputs: Hall, Earpieces, Recorder
    Pastor -> Splitter -> Stage 1 -> Ch 1
    Splitter -> Recorder
    Main -> Hall
    Ears -> Earpieces
    """
  report = """
    Sermon: 1 problem (checked 2 must hear, 0 must not hear)

      MISSING: Hall must hear Pastor, but doesn't (sheet.txt:1)
        Stops at: Ch 1, which feeds only Ears
        No cable or send leads from there to Main, which is fed by nothing
    """
  folder =
    Folder(cables, "Hall, Earpieces must hear: Pastor", [("Sermon.txt", "[Ch 1]\nsend: Ears")])
  expect folder.run("check church") == found_problems(report)
}

test "a gap stays at the splitter if there are two own channels, but a wet one doesn't count" {
  cables = """
    mics: Pastor, Singer
    sockets: Split 1, Split 2, Pedal
    channels: Ch 1, Ch 2, Ch 3, Ch 4
    buses: Main, Ears
    outputs: Hall, Earpieces
    effects: Pedal
    Pastor -> Split 1 -> Ch 1
    Split 1 -> Ch 2
    Singer -> Split 2 -> Ch 3
    Split 2 -> Pedal -> Ch 4
    Main -> Hall
    Ears -> Earpieces
    """
  sheet = "Hall must hear: Pastor, Singer"
  scene = "[Ch 2]\nsend: Ears\n[Ch 3]\nsend: Ears\n[Ch 4]\nsend: Main"
  report = """
    Worship: 2 problems (checked 2 must hear, 0 must not hear)

      MISSING: Hall must hear Pastor, but doesn't (sheet.txt:1)
        Stops at: Split 1, which feeds only Ch 1, Ch 2
        No cable or send leads from there to Main, which is fed by only Ch 4

      EFFECT ONLY: Hall must hear Singer, but only gets it through an effect (sheet.txt:1)
        Path: Singer -> Split 2 -> Pedal -> Ch 4 -> Main -> Hall
        Stops at: Ch 3, which feeds only Ears
        Only effects lead from there to Main, which is fed by only Ch 4
    """
  folder = Folder(cables, sheet, [("Worship.txt", scene)])
  expect folder.run("check church") == found_problems(report)
}
