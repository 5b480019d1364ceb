// What README.md tells a newcomer to do.
import server/scenarios
import ../main { Folder, found_problems, refused, succeeded }
import ./samples { church }

with scenarios

const readme: [u8] = embed "../../README.md"

// The first indented block that comes after these words, without its indent.
fn block_after(words: Str) -> Text {
  text = readme.utf8_lossy()
  rest = text.cut_text(words).1 else panic("README.md doesn't say {words}")
  var block = ""
  for line in rest.lines() {
    if line.strip_prefix("    ") is some(shown) {
      block.add("{shown}\n")
    } else if not block.is_empty() {
      if not line.is_empty() { break }
      block.add("\n")
    }
  }

  copy block.trim_end()
}

fn shown_for(command: Str) -> Text { block_after("$ out/patchcheck {command}\n") }

test "the first check runs as it's shown" {
  cables = block_after("**church/cables.txt**")
  sheet = block_after("**church/sheet.txt**")
  scene = block_after("**church/scenes/Sermon.txt**")
  folder = Folder(cables, sheet, [("Sermon.txt", scene)])
  expect folder.run("check church") == found_problems(shown_for("check church"))
  expect folder.run("trace church Sermon Pastor")
    == succeeded(shown_for("trace church Sermon Pastor"))

  fixed_scene = scene.cut_last('\n').0.replace("muted: yes", "muted: no")
  fixed = Folder(cables, sheet, [("Sermon.txt", fixed_scene)])
  expect fixed.run("check church Sermon") == succeeded(shown_for("check church Sermon"))
}

test "a reverb unit with two returns is doubled, unless the returns are marked in its place" {
  cables = """
    mics: Singer
    sockets: Unit
    channels: Ch 1, Left, Right
    buses: Main, Reverb
    outputs: Hall
    Singer -> Ch 1
    Reverb -> Unit -> Left
    Unit -> Right
    Main -> Hall
    """
  sheet = "Hall must hear: Singer"
  scene = "[Ch 1]\nsend: Main\nsend: Reverb\n[Left]\nsend: Main\n[Right]\nsend: Main"
  unit_marked = Folder("{cables}\neffect: Unit", sheet, [("Worship.txt", scene)])
  expect unit_marked.run("check church").stdout.contains("DOUBLED: Hall hears Unit by")
  returns_marked = Folder("{cables}\neffects: Left, Right", sheet, [("Worship.txt", scene)])
  expect returns_marked.run("check church")
    == succeeded("Worship: ok (checked 1 must hear, 0 must not hear)")
}

test "a direction mark is refused, even in a comment" {
  mark = each("\u{200e}", "\u{202a}", "\u{2066}")
  folder = Folder { ..church, sheet: "{church.sheet}\n# Ask Tunde on {mark}0800 000 0000" }
  expect folder.run("check church")
    == refused("sheet.txt:2: this line has a hidden control character, so please type it again")
}
