// Reads the folder that the volunteers keep: the cable list, the sheet and the scenes.
import io
import printf
import ./rigs { Rig }
import ./scene_files
import ./scenes { PlaceId, Scene }
import ./sheets { Sheet }
import ./syntax { Mistake, key }

pub const cables_file = "cables.txt"
pub const sheet_file = "sheet.txt"
const scenes_folder = "scenes"

// `file` is where the scene is within the folder, for messages.
pub data SavedScene { name: Text, file: Text, scene: Scene, sheet: Sheet }

// `skipped` has the files that are kept with the scenes, but aren't scenes.
pub data Setup { rig: Rig, scenes: List<SavedScene>, skipped: List<Text> }

// A reason why nothing can be checked.
pub data Refusal { message: Text }

pub spec fn Setup.has_distinct_names(self) -> Bool {
  every j, later in @scenes {
    every i in 0..j { key(@scenes[i].name) != key(later.name) }
  }
}

pub fn load(folder: Path) -> Setup {
  claim if succeeds { result.scenes.size > 0 and result.has_distinct_names() }

  // No mistake in a file is passed over, and nor is a file that can't be read.
  claim if succeeds {
    rigs.read never failed
      and sheets.read never failed
      and scene_files.read never failed
      and io.read_text never failed
  }

  // Each scene has the rules that the sheet gives under its own name.
  claim if succeeds {
    any io.read_text(path, _) returned text {
      path == sheet_path(folder)
        and every saved in result.scenes { saved.sheet.is_true_to(result.rig, text, saved.name) }
    }
  }

  // The cables are those of the folder's cable list.
  claim if succeeds {
    any io.read_text(path, _) returned text {
      path == cables_path(folder) and rigs.read(text) returns rig and identical(result.rig, rig)
    }
  }

  // The harms: a scene is saved in the folder and is never checked, or another is checked for it.
  claim if succeeds {
    any io.list_names(path) returned listed {
      path == scenes_path(folder) and every file in listed {
        if is_to_be_checked(file) {
          any saved in result.scenes { saved.comes_from(folder, file, result.rig) }
        }
      }
    }
  }

  // The harm: a scene is saved under a name that isn't read, and nobody is told.
  claim if succeeds {
    any io.list_names(path) returned listed {
      path == scenes_path(folder) and result.skipped.is_empty() == are_all_to_be_checked(listed)
    }
  }

  rig = rigs.read(read(cables_path(folder))) catch Mistake(e) { fail locate(cables_file, e) }
  (files, skipped) = list_scenes(folder)
  names = files.map(file => scene_name(file))
  sheet_text = read(sheet_path(folder))
  scene_sheets = sheets.read(rig, names, sheet_text) catch Mistake(e) { fail locate(sheet_file, e) }

  var saved = List<SavedScene>()
  for index, name in files {
    invariant saved.size == index and every i in 0..index { saved[i].name == names[i] }
    invariant every i in 0..index { saved[i].comes_from(folder, files[i], rig) }
    invariant every each in saved { each.sheet.is_true_to(rig, sheet_text, each.name) }

    file = shown_path(name)
    scene = scene_files.read(rig, read(scene_path(folder, name))) catch Mistake(e) {
      fail locate(file, e)
    }

    saved.push(SavedScene { name: names[index], file, scene, sheet: scene_sheets[index] })
  }

  Setup { rig, scenes: saved, skipped: skipped.map(name => shown_path(name)) }
}

fn cables_path(folder: Path) -> Path { "{folder}/{cables_file}" }

fn sheet_path(folder: Path) -> Path { "{folder}/{sheet_file}" }

fn scenes_path(folder: Path) -> Path { "{folder}/{scenes_folder}" }

fn scene_path(folder: Path, file: Str) -> Path { "{scenes_path(folder)}/{file}" }

// Whether a scene has a file's name, and is what was read from that file and joined to the cables.
spec fn SavedScene.comes_from(self, folder: Path, file: Text, rig: Rig) -> Bool {
  @name == scene_name(file) and any io.read_text(path, _) returned text {
    path == scene_path(folder, file)
      and scene_files.read(rig, text) returns scene
      and identical(@scene, scene)
  }
}

spec fn is_to_be_checked(file: Text) -> Bool {
  file.lower_ascii().ends_with(".txt") and not file.starts_with(".")
}

spec fn are_all_to_be_checked(files: [Text]) -> Bool {
  every file in files { file.starts_with(".") or is_to_be_checked(file) }
}

// Returns the names of the scenes' files, and of the other files that aren't hidden.
fn list_scenes(folder: Path) -> (List<Text>, List<Text>) {
  claim if succeeds {
    every j, later in result.0 {
      every i in 0..j { key(scene_name(result.0[i])) != key(scene_name(later)) }
    }
  }

  claim if succeeds {
    any io.list_names(path) returned listed {
      path == scenes_path(folder)
        and every file in listed { result.0.has(file) == is_to_be_checked(file) }
        and result.1.is_empty() == are_all_to_be_checked(listed)
    }
  }

  listed = io.list_names(scenes_path(folder)) catch e { fail Refusal { message: e.unquoted() } }

  visible = listed.filter(name => not name.starts_with("."))
  files = visible.filter(is_scene_file)
  if files.is_empty() {
    fail Refusal { message: "{scenes_folder} has no .txt file to check" }
  }

  var seen = Set<Text>()
  for at, file in files {
    invariant every i in 0..at { seen.has(key(scene_name(files[i]))) }
    invariant every j in 0..at {
      every i in 0..j { key(scene_name(files[i])) != key(scene_name(files[j])) }
    }

    if not seen.add(key(scene_name(file))) {
      fail Refusal { message: "two scenes are called \"{scene_name(file)}\"" }
    }
  }

  (files, visible.filter(name => not is_scene_file(name)))
}

fn is_scene_file(name: Text) -> Bool { name.lower_ascii().ends_with(".txt") }

fn scene_name(file: Str) -> Text { printf.replace_control_chars(file.cut_last('.').0) }

fn shown_path(file: Str) -> Text { "{scenes_folder}/{printf.replace_control_chars(file)}" }

fn read(path: Path) -> Text {
  io.read_text(path) catch e { fail Refusal { message: e.unquoted() } }
}

fn locate(file: Str, mistake: Mistake) -> Refusal {
  Refusal { message: "{file}:{mistake.line}: {mistake.message}" }
}

pub fn Setup.find_scene(self, name: Str) -> read SavedScene {
  @scenes.first_where(saved => key(saved.name) == key(name)) else {
    known = @scenes.map(saved => saved.name).join(", ")
    fail Refusal { message: "there is no scene called \"{name}\". The scenes are {known}" }
  }
}

pub fn Setup.find_source(self, name: Str) -> PlaceId {
  if @rig.named(name) is some(place) and @rig.items[place].kind is :source { return place }
  known = @rig.places_of(:source).map(place => @rig.items[place].name).join(", ")
  fail Refusal { message: "there is no source called \"{name}\". The sources are {known}" }
}
