// These tests run the real main on a simulated machine.
import server/scenarios { CommandResult, run_command, start_command }

const cables =
  "mics: Pastor\nchannels: Ch 1\nbuses: Main\noutputs: Hall\nPastor -> Ch 1\nMain -> Hall"

fn with_church(scene: fn()) {
  files: [(Str, [u8]); 5] = [
    ("church/cables.txt", cables),
    ("church/sheet.txt", "Hall must hear: Pastor"),
    ("church/scenes/Sermon.txt", "[Ch 1]\nsend: Main"),
    ("church/scenes/Vigil.scn", ""),
    ("church/scenes/Worship.txt", "[Ch 1]\nsend: Main\nmuted: yes"),
  ]

  scenarios.run(main, autostart: false, files: files, scene)
}

const good_sermon = "Sermon: ok (checked 1 must hear, 0 must not hear)\n"

test "every scene is checked, and a problem in any exits with 1" with scenarios {
  stdout = """
    {good_sermon}
    Worship: 1 problem (checked 1 must hear, 0 must not hear)

      MISSING: Hall must hear Pastor, but doesn't (sheet.txt:1)
        Stops at: the mute of Ch 1, which is on
        Blocked path: Pastor -> Ch 1 -> Main -> Hall

    Not checked: scenes/Vigil.scn isn't a .txt file

    """
  with_church(() => {
    expect run_command("check church") == CommandResult { exit_code: 1, stdout }
  })
}

test "one scene can be checked alone" with scenarios {
  with_church(() => {
    expect run_command("check church sermon") == CommandResult { stdout: good_sermon }
  })
}

fn refused(message: Str) -> CommandResult {
  CommandResult { exit_code: 2, stderr: "patchcheck: {message}\n" }
}

test "bad input exits with 2, and prints no report" with scenarios {
  with_church(() => {
    expect run_command("check chapel") == refused("chapel/cables.txt: no such file or folder")
    expect run_command("check church Vigil")
      == refused(`there is no scene called "Vigil". The scenes are Sermon, Worship`)
    expect run_command("check").exit_code == 2

    scenarios.write_file("church/scenes/Worship.txt", "[Ch 1]\nsend: Mian")
    expect run_command("check church")
      == refused(`scenes/Worship.txt:2: "Mian" isn't named in the cable list`)
  })
}

test "a report that can't be written exits with 3" with scenarios {
  with_church(() => {
    process = start_command("check church")
    process.close_output()
    expect process.wait_for_exit(1m) == 3
  })
}

test "a trace follows one source, and exits with 0 even if it stops" with scenarios {
  stdout = """
    Pastor in Worship:

      Hall: not heard
        Stops at: the mute of Ch 1, which is on
        Blocked path: Pastor -> Ch 1 -> Main -> Hall

    """
  with_church(() => {
    expect run_command("trace church worship pastor") == CommandResult { stdout }
    expect run_command("trace church Worship Main")
      == refused(`there is no source called "Main". The sources are Pastor`)
  })
}
