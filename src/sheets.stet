// Reads the sheet that says who must be heard where, and who mustn't.
import ./rigs { Kind, Rig }
import ./scene_files
import ./scenes { Decibels, PlaceId }
import ./syntax { Line, Mistake, key }

pub type Wish = wanted | allowed | forbidden
pub data Rule { wish: Wish, line: Int }

// What the sheet asks of one scene.
pub type Sheet {
  rules: Map<(PlaceId, PlaceId), Rule> = Map(),
  pub readonly quietest: Decibels? = none,  // The lowest level at which a wanted voice may arrive.
}

pub fn Sheet.rule(self, source: PlaceId, output: PlaceId) -> Rule? { @rules.get((source, output)) }

pub fn Sheet.wish(self, source: PlaceId, output: PlaceId) -> Wish? { @rule(source, output)?.wish }

// Whether an output must or may hear a source.
pub fn Sheet.is_meant_for(self, source: PlaceId, output: PlaceId) -> Bool {
  @wish(source, output) is some(:wanted | :allowed)
}

pub fn Sheet.count(self, wish: Wish) -> Int { @rules.count((_, rule) => rule.wish == wish) }

// Returns a Sheet for each scene. Lines above the first heading are about all of them.
pub fn read(rig: Rig, scene_names: [Text], file: Str) -> List<Sheet> {
  lines = syntax.read_lines(file)
  var sheets = List.filled(scene_names.size, Sheet {})
  var chosen = List.filled_by(scene_names.size, scene => scene)
  for line in lines {
    if line.heading() is some(heading) {
      chosen = line.items(heading).map(name => find_scene(scene_names, line, name))
      continue
    }

    if read_quietest(line) is some(limit) {
      // Every line has to hold, so the strictest limit is the one that counts.
      for scene in chosen {
        sheets[scene].quietest = max(sheets[scene].quietest else limit, limit)
      }

      continue
    }

    for (source, output, wish) in read_wishes(rig, line) {
      for scene in chosen {
        if sheets[scene].add(source, output, Rule { wish, line: line.number }) is some(earlier) {
          pair = "{rig.items[output].name} both must and must not hear {rig.items[source].name}"
          fail line.mistake("in {scene_names[scene]}, {pair} (see line {earlier.line})")
        }
      }
    }
  }

  if sheets.all(sheet => sheet.rules.is_empty()) {
    fail Mistake {
      line: 1,
      message: `the sheet is empty: expected a rule such as "Hall must hear: Pastor"`,
    }
  }

  sheets
}

fn find_scene(scene_names: [Text], line: Line, name: Str) -> Size {
  scene_names.find_where(scene => key(scene) == key(name))
    else fail line.mistake("there is no scene called \"{name}\"")
}

// Adds a rule, unless it contradicts an earlier one, which is then returned.
fn Sheet.add(edit self, source: PlaceId, output: PlaceId, rule: Rule) -> Rule? {
  // A rule is never lost, and no later line can undo one.
  claim if result is none and rule.wish is not :allowed { @wish(source, output) == rule.wish }
  claim every pair, earlier in old @rules {
    earlier.wish is :allowed or @rules.get(pair) == earlier
  }

  if @rule(source, output) is some(earlier) and earlier.wish is not :allowed {
    return if rule.wish is :allowed or rule.wish == earlier.wish { none } else { earlier }
  }

  @rules[(source, output)] = rule
  none
}

// Reads a line such as "Too quiet below: -40", and returns none for any other kind of line.
fn read_quietest(line: Line) -> Decibels? {
  (label, value) = try syntax.split_setting(line.text)
  if key(label) != "too quiet below" { return none }
  some(:at(limit)) =
    scene_files.read_level(value) else fail line.mistake("expected a level such as -40")
  limit
}

// Whether a list such as "Hall, Stream" has a name for this place.
spec fn lists(rig: Rig, line: Line, names: Str, place: PlaceId) -> Bool {
  line.items(names) returns items and any name in items { rig.named(name) == place }
}

// What the words before a line's colon ask of one output.
spec fn label_asks(rig: Rig, line: Line, label: Str, output: PlaceId) -> Wish? {
  if label.strip_suffix(" must hear") is some(names) {
    return if lists(rig, line, names, output) { :wanted } else { none }
  }

  if label.strip_suffix(" must not hear") is some(names) {
    return if lists(rig, line, names, output) { :forbidden } else { none }
  }

  listeners = try label.strip_suffix(" may hear")
  if listeners == "nobody" { return :forbidden }
  if lists(rig, line, try listeners.strip_prefix("only "), output) { :allowed } else { :forbidden }
}

// What a line asks about one source and one output.
pub spec fn asks(rig: Rig, line: Line, source: PlaceId, output: PlaceId) -> Wish? {
  (label, names) = try syntax.split_setting(line.text)
  if rig.is_a(source, :source) and rig.is_a(output, :output) and lists(rig, line, names, source) {
    label_asks(rig, line, key(label), output)
  } else {
    none
  }
}

// Returns each source and output that a line speaks of, with what it says about them.
fn read_wishes(rig: Rig, line: Line) -> List<(PlaceId, PlaceId, Wish)> {
  claim if succeeds {
    every source: PlaceId {
      every output: PlaceId {
        every wish: Wish {
          result.has((source, output, wish)) == (asks(rig, line, source, output) == wish)
        }
      }
    }
  }

  (label, names) = syntax.split_setting(line.text) else fail not_a_rule(line)
  outputs = read_outputs(rig, line, key(label))
  sources = find_all(rig, line, names, :source)
  sources.flat_map(source => outputs.map(((output, wish)) => (source, output, wish)))
}

fn read_outputs(rig: Rig, line: Line, label: Str) -> List<(PlaceId, Wish)> {
  claim if succeeds {
    every output: PlaceId {
      every wish: Wish {
        result.has((output, wish))
          == (rig.is_a(output, :output) and label_asks(rig, line, label, output) == wish)
      }
    }
  }

  // The harm: a source is private, and an output that nobody named is left free to hear it.
  claim every output: PlaceId {
    if label == "nobody may hear" and rig.is_a(output, :output) {
      succeeds and result.has((output, :forbidden))
    }
  }

  claim every names: Text {
    every output: PlaceId {
      if succeeds and label == "only {names} may hear" and rig.is_a(output, :output) {
        lists(rig, line, names, output) or result.has((output, :forbidden))
      }
    }
  }

  if label.strip_suffix(" must hear") is some(names) {
    return find_all(rig, line, names, :output).map(output => (output, Wish.wanted))
  }

  if label.strip_suffix(" must not hear") is some(names) {
    return find_all(rig, line, names, :output).map(output => (output, Wish.forbidden))
  }

  listeners = label.strip_suffix(" may hear") else fail not_a_rule(line)
  allowed: List<PlaceId> = if listeners == "nobody" {
    []
  } else {
    find_all(rig, line, listeners.strip_prefix("only ") else fail not_a_rule(line), :output)
  }

  rig.places_of(:output)
    .map(output => (output, if allowed.has(output) { Wish.allowed } else { Wish.forbidden }))
}

fn not_a_rule(line: Line) -> Mistake {
  line.mistake(
    "expected \"X must hear:\", \"X must not hear:\", \"Only X may hear:\" or \"Nobody may hear:\""
  )
}

fn find_all(rig: Rig, line: Line, names: Str, kind: Kind) -> List<PlaceId> {
  claim if succeeds {
    every place: PlaceId { result.has(place) == lists(rig, line, names, place) }
  }

  // A misspelled name is never passed over.
  claim if succeeds {
    every name in line.items(names) { rig.named(name) is some(place) and rig.is_a(place, kind) }
  }

  var places = List<PlaceId>()
  for name in line.items(names) {
    place = rig.find(line, name)
    if rig.items[place].kind != kind {
      fail rig.misuse(line, place, "it can't be used as {kind.noun}")
    }

    places.push(place)
  }

  places
}
