// The loops that are open, and those that following the advice would open.
import server/scenarios
import ../main { Folder, found_problems }
import ./samples { broken_loop, foyer_cables }

with scenarios

test "crossed loops are listed until each of their sends is shown" {
  cables = """
    mics: Pastor
    channels: Ch 1
    buses: Main, Aux A, Aux B, Aux C
    outputs: Hall
    Pastor -> Ch 1
    Main -> Hall
    """
  sheet = "Hall must hear: Pastor"
  scene = """
    [Ch 1]
    send: Main
    [Aux A]
    send: Aux B
    send: Aux C
    [Aux B]
    send: Aux A
    send: Aux C
    [Aux C]
    send: Aux A
    send: Aux B, -80
    """
  report = """
    Sermon: 3 problems (checked 1 must hear, 0 must not hear)

      LOOP: Aux A -> Aux B -> Aux A
        Through: the send from Aux A to Aux B (scenes/Sermon.txt:4)
        Through: the send from Aux B to Aux A (scenes/Sermon.txt:7)

      LOOP: Aux A -> Aux C -> Aux A
        Through: the send from Aux A to Aux C (scenes/Sermon.txt:5)
        Through: the send from Aux C to Aux A (scenes/Sermon.txt:10)

      LOOP: Aux B -> Aux C -> Aux B
        Through: the send from Aux B to Aux C (scenes/Sermon.txt:8)
        Through: the send from Aux C to Aux B (scenes/Sermon.txt:11)
    """
  folder = Folder(cables, sheet, [("Sermon.txt", scene)])
  expect folder.run("check church") == found_problems(report)
}

test "advice warns of a loop that it would open, and not of one that is open already" {
  cables = """
    mics: Singer
    channels: Ch 1
    buses: Main, Vocals, Reverb, Delay
    outputs: Hall
    effects: Reverb, Delay
    Singer -> Ch 1
    Main -> Hall
    """
  sheet = "Hall must hear: Singer"
  rehearsal = """
    [Ch 1]
    send: Vocals
    send: Reverb
    [Vocals]
    muted: yes
    send: Main
    [Reverb]
    send: Main
    [Delay]
    send: Delay
    """
  worship = """
    [Ch 1]
    send: Vocals
    send: Reverb
    [Vocals]
    muted: yes
    send: Main
    send: Delay
    [Reverb]
    send: Main
    [Delay]
    send: Vocals
    """
  report = """
    Rehearsal: 2 problems (checked 1 must hear, 0 must not hear)

      EFFECT ONLY: Hall must hear Singer, but only gets it through an effect (sheet.txt:1)
        Path: Singer -> Ch 1 -> Reverb -> Main -> Hall
        Stops at: the mute of Vocals, which is on
        Blocked path: Singer -> Ch 1 -> Vocals -> Main -> Hall

      LOOP: Delay -> Delay
        Through: the send from Delay to Delay (scenes/Rehearsal.txt:10)

    Worship: 1 problem (checked 1 must hear, 0 must not hear)

      EFFECT ONLY: Hall must hear Singer, but only gets it through an effect (sheet.txt:1)
        Path: Singer -> Ch 1 -> Reverb -> Main -> Hall
        Stops at: the mute of Vocals, which is on
        Opening this also makes a loop
        Blocked path: Singer -> Ch 1 -> Vocals -> Main -> Hall
    """
  folder = Folder(cables, sheet, [("Rehearsal.txt", rehearsal), ("Worship.txt", worship)])
  expect folder.run("check church") == found_problems(report)
}

test "advice that would make a loop says so, after any new leaks" {
  sheet = "Hall must hear: Pastor\nHall must not hear: Talkback"
  report = """
    Sermon: 1 problem (checked 1 must hear, 1 must not hear)

      MISSING: Hall must hear Pastor, but doesn't (sheet.txt:1)
        Stops at: the send from Ears to Main (scenes/Sermon.txt:8), which is off
        Opening this also leaks: Talkback in Hall
        Opening this also makes a loop
        Blocked path: Pastor -> Ch 1 -> Ears -> Main -> Hall
    """
  folder = Folder(foyer_cables, sheet, [("Sermon.txt", broken_loop)])
  expect folder.run("check church") == found_problems(report)
}
