// Runs that give no report: 2 for a mistake, and 3 if the report can't be written.
import server/scenarios { run_command, start_command }
import ../main { Folder, refused }
import ./samples {
  band_cables, band_scene, church, effect_cables, in_both_mixes, muted_in_both_mixes,
  private_talkback, talkback_in_ears,
}

with scenarios

test "bad input exits with 2, and prints no report" {
  church.visit(() => {
    expect run_command("check chapel") == refused("chapel/cables.txt: no such file or folder")
    expect run_command("check church Vigil")
      == refused(`there is no scene called "Vigil". The scenes are Sermon, Worship`)
    expect run_command("check").exit_code == 2

    scenarios.write_file("church/scenes/Worship.txt", "[Ch 1]\nsend: Mian")
    expect run_command("check church")
      == refused(`scenes/Worship.txt:2: "Mian" isn't named in the cable list`)
  })
}

test "a heading that spells a scene with a comma in its name isn't taken for two other scenes" {
  church.visit(() => {
    scenarios.write_file("church/scenes/Sermon, Worship.txt", "[Ch 1]\nsend: Main")
    scenarios.write_file("church/sheet.txt", "[Sermon, Worship]\nNobody may hear: Pastor")
    expect run_command(`check church "Sermon, Worship"`) == refused(
      `sheet.txt:1: a heading can't name "Sermon, Worship", so take the comma out of its file's name`
    )
  })
}

test "a stray e in a level isn't read as a power of ten" {
  church.visit(() => {
    scenarios.write_file("church/sheet.txt", "Hall must hear: Pastor\nToo quiet below: -40")
    scenarios.write_file("church/scenes/Sermon.txt", "[Ch 1]\nsend: Main\nfader: -5e0")
    expect run_command("check church Sermon")
      == refused("scenes/Sermon.txt:3: expected a level such as -5, +2.5 dB or off")
  })
}

test "a second bus in a send isn't read as a level" {
  (first, second) = each(("Aux 1", "Aux 2"), ("1", "2"))
  cables = """
    mics: Talkback
    channels: Ch 1
    buses: {first}, {second}
    outputs: Earpieces, Stream
    Talkback -> Ch 1
    {first} -> Earpieces
    {second} -> Stream
    """
  scene = "[Ch 1]\nsend: {first}, 2"
  folder = Folder(cables, private_talkback, [("Sermon.txt", scene)])
  expect folder.run("check church") == refused(
    `scenes/Sermon.txt:2: "2" could be a level or a bus: write +2 for a level, or one send to a line`
  )
}

test "a source that is marked as an effect stops the check" {
  cables = effect_cables.replace("effects: Delay, Reverb", "effects: Reverb, Talkback")
  folder = Folder(cables, private_talkback, [("Worship.txt", talkback_in_ears)])
  expect folder.run("check church")
    == refused(`cables.txt:5: "Talkback" is a source, so it can't be an effect`)
}

test "anything but a source that is said to be away stops the check" {
  (names, message) = each(
    ("Ch 3", `"Ch 3" is a channel, so it can't be used as a source`),
    ("Choir, Drusm", `"Drusm" isn't named in the cable list`),
  )

  sheet = "Hall, Stream must hear: Pastor, Choir, Drums\nAway: {names}"
  folder =
    Folder(band_cables, sheet, [("Worship.txt", band_scene(in_both_mixes, muted_in_both_mixes))])
  expect folder.run("check church") == refused("sheet.txt:2: {message}")
}

test "a report that can't be written exits with 3" {
  church.visit(() => {
    process = start_command("check church")
    process.close_output()
    expect process.wait_for_exit(1m) == 3
  })
}

test "a contradiction in one scene stops a check of another, though its source is away" {
  cables = """
    mics: Pastor, Choir
    channels: Ch 1, Ch 2
    buses: Main, Ears
    outputs: Hall, Earpieces
    Pastor -> Ch 1
    Choir -> Ch 2
    Main -> Hall
    Ears -> Earpieces
    """
  sheet = "Only Earpieces may hear: Choir\nAway: Choir\n[Worship]\nHall must hear: Choir"
  sermon = "[Ch 2]\nsend: Ears"
  worship = "[Ch 2]\nsend: Main"
  folder = Folder(cables, sheet, [("Sermon.txt", sermon), ("Worship.txt", worship)])
  expect folder.run("check church Sermon")
    == refused("sheet.txt:4: in Worship, Hall both must and must not hear Choir (see line 1)")
}
