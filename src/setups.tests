import system { FakeDisk }

const pastor_in_hall = scenes.Voice { source: 0, output: 2 }

fn disk_with_two_scenes() -> FakeDisk {
  var disk = FakeDisk.new()
  disk.files["church/cables.txt"] = copy "mics: Pastor\nchannels: Ch 1\noutputs: Hall".bytes
  disk.files["church/sheet.txt"] = copy "[Sermon]\nHall must hear: Pastor".bytes
  disk.files["church/scenes/Worship.txt"] = copy "[Ch 1]\nmuted: yes".bytes
  disk.files["church/scenes/Sermon.TXT"] = []
  disk
}

with Fs, Disk, FileInfo, FileControl = disk_with_two_scenes()

fn refusal_with(file: Str, contents: [u8]) -> Text {
  Fs.files["church/{file}"] = copy contents
  _ = load("church") catch e { return e.message }
  "none"
}

test "each scene has its own settings and rules, and is named after its file" {
  setup = load("church")
  expect setup.scenes.map(saved => saved.file) == ["scenes/Sermon.TXT", "scenes/Worship.txt"]
  expect setup.find_scene("sermon").sheet.wish(pastor_in_hall) == :must_hear
  expect setup.find_scene("worship").sheet.wish(pastor_in_hall) is none
  expect setup.find_scene("worship").scene.places[1].controls.is_muted
  expect setup.find_scene("Vigil") fails Refusal {
    message: `there is no scene called "Vigil". The scenes are Sermon, Worship`,
  }
}

test "other files among the scenes are listed as skipped, unless they're hidden" {
  Fs.files["church/scenes/._Worship.txt"] = [0]
  Fs.files["church/scenes/Vigil\n.scn"] = [0]
  expect load("church").skipped == ["scenes/Vigil\u{fffd}.scn"]
}

test "a mistake is given with its file and line" {
  file = each("cables.txt", "sheet.txt", "scenes/Vigil.txt")
  expect refusal_with(file, "# note\nwhat?").starts_with("{file}:2: expected")
}

test "a file that isn't UTF-8 is refused" {
  expect refusal_with("sheet.txt", [0xff, 0xfe]).starts_with("church/sheet.txt: ")
}

test "two scenes can't share a name" {
  expect refusal_with("scenes/worship.txt", "") == `two scenes are called "worship"`
}

test "a folder with no scenes isn't all clear" {
  Fs.files.retain((name, _) => not name.starts_with("church/scenes/"))
  expect refusal_with("scenes/Sermon.doc", "") == "scenes has no .txt file to check"
}
