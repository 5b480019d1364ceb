// Which findings count the paths through an effect, and which only count dry ones.
import server/scenarios
import ../main { Folder, found_problems, succeeded }
import ./samples { effect_cables, private_talkback }

with scenarios

test "a voice that is sent both to the mix and to effects isn't doubled" {
  sheet = "Only Earpieces may hear: Talkback\nToo quiet below: -40\nHall, Stream must hear: Pastor, Singer"
  scene = """
    [Ch 1]
    send: Main
    send: Mix
    send: Reverb, -50
    [Ch 2]
    send: Main
    send: Mix
    send: Ears, pre-fader
    send: Reverb, -15
    send: Delay, -20
    [Ch 3]
    send: Ears
    [Delay]
    send: Main
    send: Reverb
    [Reverb]
    send: Main
    send: Mix
    send: Ears
    """
  report = "Worship: ok (checked 4 must hear, 2 must not hear)"
  folder = Folder(effect_cables, sheet, [("Worship.txt", scene)])
  expect folder.run("check church") == succeeded(report)
}

test "leaks and loops count wet paths, and doubling doesn't" {
  sheet = "Only Earpieces may hear: Talkback\nHall must hear: Singer"
  scene = """
    [Ch 2]
    send: Main
    send: Vocals
    send: Reverb
    [Ch 3]
    send: Ears
    send: Reverb, -60
    [Vocals]
    send: Main
    [Reverb]
    send: Main
    send: Delay
    [Delay]
    send: Reverb
    """
  report = """
    Worship: 3 problems (checked 1 must hear, 2 must not hear)

      LEAK: Hall hears Talkback, but must not (sheet.txt:1)
        Gets through at: the send from Ch 3 to Reverb (scenes/Worship.txt:7)
        Path: Talkback -> Ch 3 -> Reverb -> Main -> Hall

      DOUBLED: Hall hears Singer by more than one path
        Splits into: the send from Ch 2 to Main (scenes/Worship.txt:2)
        And: the send from Ch 2 to Vocals (scenes/Worship.txt:3)
        Path: Singer -> Ch 2 -> Main -> Hall
        Another path: Singer -> Ch 2 -> Vocals -> Main -> Hall

      LOOP: Reverb -> Delay -> Reverb
        Through: the send from Reverb to Delay (scenes/Worship.txt:12)
        Through: the send from Delay to Reverb (scenes/Worship.txt:14)
    """
  folder = Folder(effect_cables, sheet, [("Worship.txt", scene)])
  expect folder.run("check church") == found_problems(report)
}

test "a wanted voice with only wet paths open is effect only, which comes after missing" {
  sheet = "Hall must hear: Pastor, Singer\nEarpieces must hear: Talkback"
  scene = """
    [Ch 1]
    send: Reverb
    [Ch 2]
    fader: off
    send: Main
    send: Reverb, pre-fader
    [Ch 3]
    muted: yes
    send: Ears
    [Reverb]
    send: Main
    send: Mix
    """
  report = """
    Worship: 3 problems (checked 3 must hear, 0 must not hear)

      MISSING: Earpieces must hear Talkback, but doesn't (sheet.txt:2)
        Stops at: the mute of Ch 3, which is on
        Blocked path: Talkback -> Ch 3 -> Ears -> Earpieces

      EFFECT ONLY: Hall must hear Pastor, but only gets it through an effect (sheet.txt:1)
        Path: Pastor -> Ch 1 -> Reverb -> Main -> Hall
        Stops at: Ch 1, which feeds only Reverb
        Only effects lead from there to Main, which is fed by only Ch 2, Reverb

      EFFECT ONLY: Hall must hear Singer, but only gets it through an effect (sheet.txt:1)
        Path: Singer -> Ch 2 (pre-fader) -> Reverb -> Main -> Hall
          the fader of Ch 2 is off, but Ch 2 feeds Reverb from before that
        Stops at: the fader of Ch 2, which is off
        Blocked path: Singer -> Ch 2 -> Main -> Hall
    """
  folder = Folder(effect_cables, sheet, [("Worship.txt", scene)])
  expect folder.run("check church") == found_problems(report)
}

test "a loud wet path doesn't save a quiet dry one, and an effect that is fed can be doubled" {
  sheet = "Hall must hear: Singer\nToo quiet below: -40"
  scene = """
    [Ch 2]
    send: Vocals
    send: Reverb
    [Vocals]
    fader: -45
    send: Main
    [Main]
    send: Mix
    [Reverb]
    send: Main
    send: Mix
    [Delay]
    send: Main
    send: Mix
    """
  report = """
    Worship: 2 problems (checked 1 must hear, 0 must not hear)

      TOO QUIET: Hall must hear Singer, but gets it below -40 dB (sheet.txt:1)
        Turned down at: the fader of Vocals, to -45 dB
        Path: Singer -> Ch 2 -> Vocals -> Main -> Hall

      DOUBLED: Stream hears Reverb by more than one path
        Splits into: the send from Reverb to Mix (scenes/Worship.txt:11)
        And: the send from Reverb to Main (scenes/Worship.txt:10)
        Path: Reverb -> Mix -> Stream
        Another path: Reverb -> Main -> Mix -> Stream
    """
  folder = Folder(effect_cables, sheet, [("Worship.txt", scene)])
  expect folder.run("check church") == found_problems(report)
}

test "doubled effects follow doubled sources, in the order that they were marked" {
  scene = """
    [Ch 2]
    send: Reverb
    [Ch 3]
    send: Ears
    send: Vocals
    [Vocals]
    send: Ears
    [Main]
    send: Mix
    [Reverb]
    send: Main
    send: Mix
    send: Delay
    [Delay]
    send: Mix
    send: Main
    send: Ears
    send: Vocals
    """
  folder = Folder(effect_cables, private_talkback, [("Worship.txt", scene)])
  report = folder.run("check church").stdout
  expect report.lines().filter(line => line.contains("DOUBLED")) == [
    "  DOUBLED: Earpieces hears Talkback by more than one path",
    "  DOUBLED: Earpieces hears Delay by more than one path",
    "  DOUBLED: Stream hears Delay by more than one path",
    "  DOUBLED: Stream hears Reverb by more than one path",
  ]
}

test "an insert and a stereo instrument aren't reported if they're written as the README says" {
  cables = """
    sources: Pastor, Keys left, Keys right
    sockets: Compressor
    channels: Ch 1, Ch 2, Ch 3
    buses: Main
    outputs: Hall
    Pastor -> Compressor -> Ch 1
    Keys left -> Ch 2
    Keys right -> Ch 3
    Main -> Hall
    """
  sheet = "Hall must hear: Pastor, Keys left, Keys right"
  scene = "[Ch 1]\nsend: Main\n[Ch 2]\nsend: Main\n[Ch 3]\nsend: Main"
  folder = Folder(cables, sheet, [("Worship.txt", scene)])
  expect folder.run("check church")
    == succeeded("Worship: ok (checked 3 must hear, 0 must not hear)")
}
