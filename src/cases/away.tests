// What `Away:` excuses, and what it doesn't. leaks.tests has how a return is protected.
import server/scenarios
import ../main { Folder, found_problems, succeeded }
import ./samples { band_cables, band_scene, in_both_mixes, muted_in_both_mixes, private_talkback }

with scenarios

test "a scene's first line ends with those who are away in it" {
  sheet = "Hall must hear: Pastor\n[Sermon, Worship]\nAway: Choir\n[Worship]\nAway: Drums"
  scene = band_scene(in_both_mixes, muted_in_both_mixes)
  folder = Folder(band_cables, sheet, [("Sermon.txt", scene), ("Worship.txt", scene)])
  expect folder.run("check church Sermon")
    == succeeded("Sermon: ok (checked 1 must hear, 0 must not hear; away: Choir)")
}

test "those who are away are listed once each, in the cable list's order and spelling" {
  sheet = "Away: talkback, DRUMS\nHall must hear: Pastor\n[Worship]\nAway: Drums, choir"
  report = "Worship: ok (checked 1 must hear, 0 must not hear; away: Choir, Drums, Talkback)"
  folder = Folder(band_cables, sheet, [("Worship.txt", band_scene("", ""))])
  expect folder.run("check church") == succeeded(report)
}

test "those who are away aren't missing, and their rules aren't counted" {
  sheet = "Away: Drums, Choir\n{private_talkback}\nHall, Stream must hear: Pastor, Choir, Drums"
  report = "Worship: ok (checked 2 must hear, 2 must not hear; away: Choir, Drums)"
  folder = Folder(band_cables, sheet, [
    ("Worship.txt", band_scene(muted_in_both_mixes, muted_in_both_mixes)),
  ])
  expect folder.run("check church") == succeeded(report)
}

test "those who are away aren't effect only or too quiet" {
  sheet = """
    {private_talkback}
    Too quiet below: -40
    Hall must hear: Pastor, Choir, Drums
    away: DRUMS
    [Worship]
    Away: choir, Drums
    """
  scene =
    band_scene("send: Main, off\nsend: Reverb", "fader: -50\nsend: Main") + "[Reverb]\nsend: Main"
  report = "Worship: ok (checked 1 must hear, 2 must not hear; away: Choir, Drums)"
  folder = Folder(band_cables, sheet, [("Worship.txt", scene)])
  expect folder.run("check church") == succeeded(report)
}

test "someone who is away in one scene is still wanted in another" {
  sheet = "{private_talkback}\nHall must hear: Pastor, Drums\n[Worship]\nAway: Drums"
  scene = band_scene(in_both_mixes, muted_in_both_mixes)
  report = """
    Sermon: 1 problem (checked 2 must hear, 2 must not hear)

      MISSING: Hall must hear Drums, but doesn't (sheet.txt:2)
        Stops at: the mute of Ch 3, which is on
        Blocked path: Drums -> Ch 3 -> Main -> Hall

    Worship: ok (checked 1 must hear, 2 must not hear; away: Drums)
    """
  folder = Folder(band_cables, sheet, [("Sermon.txt", scene), ("Worship.txt", scene)])
  expect folder.run("check church") == found_problems(report)
}

test "a line that names someone who is away still holds for the others on it" {
  sheet = "{private_talkback}\nAway: Drums\nHall must hear: Pastor, Drums, Choir"
  report = """
    Worship: 1 problem (checked 2 must hear, 2 must not hear; away: Drums)

      MISSING: Hall must hear Choir, but doesn't (sheet.txt:3)
        Stops at: the mute of Ch 2, which is on
        Blocked path: Choir -> Ch 2 -> Main -> Hall
    """
  folder = Folder(band_cables, sheet, [
    ("Worship.txt", band_scene(muted_in_both_mixes, muted_in_both_mixes)),
  ])
  expect folder.run("check church") == found_problems(report)
}

test "a source that is away can still leak or be doubled, and closing a leak still protects it" {
  sheet = "Away: Choir, Drums\nHall must hear: Drums\nHall must not hear: Choir"
  scene = "[Ch 2]\nsend: Main\n[Ch 3]\nsend: Main\nsend: Mix\n[Mix]\nsend: Main"
  report = """
    Worship: 2 problems (checked 0 must hear, 1 must not hear; away: Choir, Drums)

      LEAK: Hall hears Choir, but must not (sheet.txt:3)
        Gets through at: the send from Ch 2 to Main (scenes/Worship.txt:2)
        Path: Choir -> Ch 2 -> Main -> Hall

      DOUBLED: Hall hears Drums by more than one path
        Splits into: the send from Ch 3 to Main (scenes/Worship.txt:4)
        And: the send from Ch 3 to Mix (scenes/Worship.txt:5)
        Path: Drums -> Ch 3 -> Main -> Hall
        Another path: Drums -> Ch 3 -> Mix -> Main -> Hall
    """
  folder = Folder(band_cables, sheet, [("Worship.txt", scene)])
  expect folder.run("check church") == found_problems(report)

  // Here the only point where the choir goes astray is one that the drums need.
  shared_mix = "[Ch 2]\nsend: Main\n[Ch 3]\nsend: Main\n[Main]\nsend: Ears"
  sharing =
    Folder(band_cables, "{sheet}\nEarpieces must hear: Choir", [("Worship.txt", shared_mix)])
  expect sharing.run("check church").stdout.contains("Closing it also silences: Drums in Hall\n")
}
