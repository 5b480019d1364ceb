// Which scenes are checked, and the files that are left unread.
import server/scenarios { run_command }
import ../main { Folder, found_problems, succeeded }
import ./samples {
  church, private_sermon, private_talkback, talkback_cables, talkback_in_ears, talkback_in_main,
}

with scenarios

const good_sermon = "Sermon: ok (checked 1 must hear, 0 must not hear)"

test "every scene is checked, and a problem in any exits with 1" {
  report = """
    {good_sermon}

    Worship: 1 problem (checked 1 must hear, 0 must not hear)

      MISSING: Hall must hear Pastor, but doesn't (sheet.txt:1)
        Stops at: the mute of Ch 1, which is on
        Blocked path: Pastor -> Ch 1 -> Main -> Hall

    Not checked: scenes/Vigil.scn isn't a .txt file
    """
  expect church.run("check church") == found_problems(report)
}

test "one scene can be checked alone" {
  expect church.run("check church sermon") == succeeded(good_sermon)
}

test "a check of all scenes isn't all clear if a file or a subfolder wasn't checked" {
  unread = each("Vigil.rtf", "Old/Vigil.txt")
  report = "{private_sermon}\n\nNot checked: scenes/{unread.cut('/').0} isn't a .txt file"
  scenes: List<(Str, Str)> = [("Sermon.txt", talkback_in_ears), (unread, talkback_in_main)]
  folder = Folder(talkback_cables, private_talkback, scenes)
  expect folder.run("check church") == found_problems(report)
}

test "a hidden file doesn't spoil an all-clear" {
  scenes: List<(Str, Str)> = [("Sermon.txt", talkback_in_ears), (".DS_Store", "")]
  folder = Folder(talkback_cables, private_talkback, scenes)
  expect folder.run("check church") == succeeded(private_sermon)
}

test "a check of one scene ignores unread files, and other scenes that have no rules" {
  scenes: List<(Str, Str)> = [
    ("Sermon.txt", talkback_in_ears),
    ("Vigil.rtf", talkback_in_main),
    ("Wedding.txt", talkback_in_main),
  ]

  folder = Folder(talkback_cables, "[Sermon]\n{private_talkback}", scenes)
  expect folder.run("check church Sermon") == succeeded(private_sermon)
}

test "a copied scene gets only the rules at the top, and one beside scenes/ isn't mentioned" {
  cables = """
    mics: Pastor, Choir
    channels: Ch 1, Ch 2
    buses: Main, Ears
    outputs: Hall, Earpieces
    Pastor -> Ch 1
    Choir -> Ch 2
    Main -> Hall
    Ears -> Earpieces
    """
  sheet = "Hall must hear: Choir\n[Worship]\nNobody may hear: Pastor"
  scene = "[Ch 1]\nsend: Main\n[Ch 2]\nsend: Main"
  report = """
    Worship copy: ok (checked 1 must hear, 0 must not hear)

    Worship: 1 problem (checked 1 must hear, 2 must not hear)

      LEAK: Hall hears Pastor, but must not (sheet.txt:3)
        Gets through at: the send from Ch 1 to Main (scenes/Worship.txt:2)
        Path: Pastor -> Ch 1 -> Main -> Hall
    """
  folder = Folder(cables, sheet, [("Worship.txt", scene), ("Worship copy.txt", scene)])
  folder.visit(() => {
    scenarios.write_file("church/Vigil.txt", scene)
    expect run_command("check church") == found_problems(report)
  })
}
