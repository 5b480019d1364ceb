// Spoils the example folder in every place. Each mistake has to stop the check, and none may crash
// it.
import system { FakeDisk }
import ./reports
import ./rigs
import ./scene_files
import ./setups { SavedScene }
import ./sheets

const example = embed "../example/"

fn example_disk() -> FakeDisk {
  var disk = FakeDisk.new()
  for (name, contents) in example { disk.files["church/{name}"] = copy contents }
  disk
}

with Fs, Disk, FileInfo, FileControl = example_disk()

fn each_file() -> Text {
  each("cables.txt", "sheet.txt", "scenes/Sermon.txt", "scenes/Worship.txt")
}

fn lines_of(file: Str) -> List<Text> {
  Fs.files["church/{file}"].utf8_lossy().lines().map(line => copy line)
}

// Why the folder is refused once one line of a file is replaced.
fn refusal_with(file: Str, lines: [Text], at: Int, replacement: Text) -> Text {
  Fs.files["church/{file}"] =
    (lines[..at] + [replacement] + lines[at + 1..]).join("\n").into_bytes()
  _ = setups.load("church") catch refusal { return refusal.message }
  "\"{replacement}\" was accepted"
}

test "the example is accepted as it is" { expect setups.load("church").scenes.size == 2 }

test "a line that can't be understood is refused wherever it is" {
  file = each_file()
  nonsense = each("ask Tunde", "note: ask Tunde", "[ask Tunde]", "[Ch 1", "Pastor ->", ":", "[]")
  lines = lines_of(file)
  for at, line in lines {
    expect refusal_with(file, lines, at, "{nonsense}\n{line}").starts_with("{file}:{at + 1}: ")
    expect refusal_with(file, lines, at, "{line}\n{nonsense}").starts_with("{file}:{at + 2}: ")
  }
}

// A stray letter can only do no harm in a comment, or in a group's name, which nothing refers to.
test "a stray letter anywhere in a name, a keyword or a level is refused" {
  run_as_written()
  file = each_file()
  letter = each("abcdefghijklmnopqrstuvwxyz".char_list())
  lines = lines_of(file)
  for at, line in lines {
    if line.starts_with("#") { continue }
    last = if line.starts_with("[group:") { "[group".size } else { line.size }
    for column in 0..=last {
      misspelled = "{line[..column]}{letter}{line[column..]}"
      expect not refusal_with(file, lines, at, misspelled).ends_with("was accepted")
    }
  }
}

test "a file that is gone is refused, and so is a folder in place of a scene" {
  gone = each("cables.txt", "sheet.txt", "scenes", "scenes/Worship.txt")
  Fs.files.retain((name, _) => not name.starts_with("church/{gone}"))
  if gone == "scenes/Worship.txt" { Fs.files["church/{gone}/old.txt"] = [] }
  message = {
    _ = setups.load("church")
    "accepted"
  } catch refusal {
    refusal.message
  }

  expect message.starts_with("church/{gone}: ")
}

const example_cables: [u8] = embed "../example/cables.txt"
const example_sheet: [u8] = embed "../example/sheet.txt"
const example_scene: [u8] = embed "../example/scenes/Sermon.txt"

// Changes one byte of a valid file, or cuts it short there. It may be refused, but can't panic.
test "damaged files are checked or refused" (which: u8, position: u16, new_byte: u8?) {
  var files: List<List<u8>> = [copy example_cables, copy example_sheet, copy example_scene]
  edit damaged = files[which % 3]
  at = Int(position) % damaged.size
  if new_byte is some(byte) { damaged[at] = byte } else { damaged.truncate(at) }

  texts = files.map(file => file.utf8_lossy())
  _ = {
    rig = rigs.read(texts[0])
    saved = SavedScene {
      name: "S",
      file: "S.txt",
      scene: scene_files.read(rig, texts[2]),
      sheet: sheets.read(rig, ["Sermon", "Worship"], texts[1])[0],
    }

    reports.check(rig, saved)
  } catch mistake {
    expect mistake.line >= 1
    return
  }
}

type Number = Int where 1 <= it <= 99

// How a mixer might name its buses, as in "Aux 2", "Mix 02" or just "2".
table Naming  | stem: Str | width: Int {
  aux         | "Aux "    | 1
  mix         | "Mix "    | 2
  bare        | ""        | 1
  bare_padded | ""        | 2
}

// People write "Aux 1, 2" for two buses. Wherever a line takes that for one bus, what the other
// carries goes unchecked. So each of these folders has to be refused, or to mean what it says.
test "a list of numbered names is refused, or read whole" (
  naming: Naming,
  first: Number,
  others: List<Number>,
) {
  numbers = Set.of([first] + others.first_items(2)).keys().map(n => n.zero_pad(naming.width))
  names = numbers.map(number => "{naming.stem}{number}")
  listed = "{naming.stem}{numbers.join(each(", ", ","))}"
  (cable, setting) = each(
    ("", "send: {listed}"),
    ("", "send: {listed}, pre-fader"),
    ("", "send: {listed}, -6"),
    ("", "send: {listed.replace(",", ", pre-fader,")}"),
    ("Desk -> {listed}", ""),
    ("{listed} -> Desk", ""),
    ("", "[group: All]\nmembers: {listed}"),
    ("", "[{listed}]\nmuted: yes"),
  )

  rig = rigs.read("channels: Desk\nbuses: {names.join(", ")}\n{cable}") catch _ {
    expect names.size > 1
    return
  }

  scene = scene_files.read(rig, "[Desk]\n{setting}") catch _ {
    expect names.size > 1
    return
  }

  for id, place in scene.places {
    expect place.name == "Desk"
      or scene.feeds.any(feed => feed.from == id or feed.to == id)
      or place.controls.is_muted
      or not place.groups.is_empty()
  }
}
