// Scenes that have nothing to be checked against.
import server/scenarios
import ../main { Folder, found_problems, succeeded }
import ./samples {
  band_cables, band_scene, in_both_mixes, muted_in_both_mixes, pastor_cables, private_sermon,
  private_talkback, talkback_cables, talkback_in_ears, talkback_in_main,
}

with scenarios

test "a scene with no rules has a problem, which comes before its others" {
  sheet = "Too quiet below: -40\n[Sermon]\n{private_talkback}"
  vigil = "{talkback_in_main}\n[Reverb]\nsend: Reverb"
  report = """
    {private_sermon}

    Vigil: 2 problems (checked 0 must hear, 0 must not hear)

      NO RULES: the sheet doesn't say who must or must not be heard in this scene

      LOOP: Reverb -> Reverb
        Through: the send from Reverb to Reverb (scenes/Vigil.txt:4)
    """
  folder = Folder(talkback_cables, sheet, [("Sermon.txt", talkback_in_ears), ("Vigil.txt", vigil)])
  expect folder.run("check church") == found_problems(report)
}

test "a scene with no rules, or only with leave to be heard, isn't all clear" {
  rules = each("", "Only Hall, Earpieces, Stream may hear: Talkback")
  sheet = "[Sermon]\n{private_talkback}\n[Vigil]\n{rules}"
  report = """
    Vigil: 1 problem (checked 0 must hear, 0 must not hear)

      NO RULES: the sheet doesn't say who must or must not be heard in this scene
    """
  folder = Folder(talkback_cables, sheet, [("Sermon.txt", ""), ("Vigil.txt", talkback_in_main)])
  expect folder.run("check church Vigil") == found_problems(report)
}

test "a scene isn't all clear if its only rules are to hear those who are away" {
  scene = band_scene("", each(in_both_mixes, muted_in_both_mixes))
  report = """
    Worship: 1 problem (checked 0 must hear, 0 must not hear; away: Drums)

      NO RULES: everyone who must be heard in this scene is away
    """
  folder = Folder(band_cables, "Away: Drums\nHall must hear: Drums", [("Worship.txt", scene)])
  expect folder.run("check church") == found_problems(report)
}

test "only a scene that has a rule to hear someone says that they are all away" {
  report = """
    Sermon: 1 problem (checked 0 must hear, 0 must not hear; away: Pastor)

      NO RULES: everyone who must be heard in this scene is away

    Vigil: 1 problem (checked 0 must hear, 0 must not hear; away: Pastor)

      NO RULES: the sheet doesn't say who must or must not be heard in this scene
    """
  sheet = "Away: Pastor\n[Sermon]\nHall must hear: Pastor"
  scene = "[Ch 1]\nsend: Main"
  folder = Folder(pastor_cables, sheet, [("Sermon.txt", scene), ("Vigil.txt", scene)])
  expect folder.run("check church") == found_problems(report)
}

test "a scene with no rules can still be traced" {
  sheet = "[Sermon]\n{private_talkback}"
  vigil = "{talkback_in_main}\nsend: Ears"
  report = """
    Talkback in Vigil:

      Hall: heard
        Path: Talkback -> Ch 3 -> Main -> Hall

      Earpieces: heard
        Path: Talkback -> Ch 3 -> Ears -> Earpieces

      Stream: heard
        Path: Talkback -> Ch 3 -> Main (pre-fader) -> Stream
    """
  scenes: List<(Str, Str)> = [("Sermon.txt", ""), ("Vigil.txt", vigil)]
  folder = Folder(talkback_cables, sheet, scenes)
  expect folder.run("trace church Vigil Talkback") == succeeded(report)
}
