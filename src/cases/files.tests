// How the words and levels in the files are read.
import server/scenarios
import ../main { Folder, found_problems }

with scenarios

test "levels add up along a path, and a scene's stricter limit counts" {
  cables = """
    mics: Pastor, Choir
    channels: Ch 1, Ch 2
    buses: Main, Ears
    outputs: Hall, Earpieces
    Pastor -> Ch 1
    Choir -> Ch 2
    Main -> Hall
    Ears -> Earpieces
    """
  sheet =
    "Too quiet below: -60\nHall, Earpieces must hear: Pastor, Choir\n[Sermon]\nToo quiet below: -40"
  scene = """
    [Ch 1]
    fader: -30
    send: Main, +2
    send: Ears, pre-fader, -40
    [Ch 2]
    fader: -33.5
    send: Main
    send: Ears, pre-fader
    [group: Speech]
    members: Ch 1, Main
    fader: -6.5
    """
  report = """
    Sermon: 1 problem (checked 4 must hear, 0 must not hear)

      TOO QUIET: Hall must hear Pastor, but gets it below -40 dB (sheet.txt:2)
        Turned down at: the fader of Ch 1, to -30 dB
        Turned down at: the fader of group Speech, to -6.5 dB
        Turned down at: the fader of group Speech, to -6.5 dB
        Path: Pastor -> Ch 1 -> Main -> Hall
    """
  folder = Folder(cables, sheet, [("Sermon.txt", scene)])
  expect folder.run("check church") == found_problems(report)
}

test "files from Notepad are read, whatever their capitals and spaces" {
  cables = "\u{feff}# Typed in Notepad\r\nMICS: Mic #2, Lead vocal\r\n\r\nchannels: Ch 1, Ch 2\r\nbus: Main\r\noutput: Hall\r\nmic  #2->ch 1\r\nLEAD VOCAL -> Ch 2\r\nMain -> hall\r\n"
  sheet = "# Keep the spare out\r\nnobody may hear: MIC #2\r\nhall MUST hear: lead  vocal\r\n"
  scene = "[CH 1]\r\nFader: -90 dB\r\nsend: main\r\n[ch 2]\r\nfader: -inf\r\nSend: MAIN, -3dB, Post-Fader\r\n"
  report = """
    Sermon: 2 problems (checked 1 must hear, 1 must not hear)

      LEAK: Hall hears Mic #2, but must not (sheet.txt:2)
        Gets through at: the send from Ch 1 to Main (scenes/Sermon.txt:3)
        Path: Mic #2 -> Ch 1 -> Main -> Hall

      MISSING: Hall must hear Lead vocal, but doesn't (sheet.txt:3)
        Stops at: the fader of Ch 2, which is off
        Blocked path: Lead vocal -> Ch 2 -> Main -> Hall
    """
  folder = Folder(cables, sheet, [("Sermon.txt", scene)])
  expect folder.run("check church") == found_problems(report)
}
