// Reads the sheet that says who must be heard where, and who mustn't.
part sheet_meaning

import ./rigs { Kind, Rig }
import ./scenes { Decibels, PlaceId, Voice }
import ./syntax { Line, Mistake, key }

// What a line of the sheet says, whoever is away. For who is wanted, ask `Sheet.is_wanted`.
pub type Wish = must_hear | may_hear | must_not_hear

pub data Rule { wish: Wish, line: Int }

// What the sheet asks of one scene.
pub type Sheet {
  rules: Map<Voice, Rule> = Map(),
  pub readonly quietest: Decibels? = none,  // The lowest level at which a wanted voice may arrive.
  pub readonly away: Set<PlaceId> = Set(),  // Their rules are still among `rules`.
}

pub fn Sheet.rule(self, voice: Voice) -> Rule? { @rules.get(voice) }

pub fn Sheet.wish(self, voice: Voice) -> Wish? {
  // This joins the checks' claims, which use `wish`, to the reader's, which use `rules`.
  claim result == @rules.get(voice)?.wish

  @rule(voice)?.wish
}

// A voice is wanted if its output must hear it, and its source isn't away.
pub fn Sheet.is_wanted(self, voice: Voice) -> Bool {
  @wish(voice) == :must_hear and not @away.has(voice.source)
}

// Whether an output must or may hear a source, even one that is away.
pub fn Sheet.is_meant_for(self, voice: Voice) -> Bool {
  @wish(voice) is some(:must_hear | :may_hear)
}

// Whether some output must not hear some source, or must hear one that isn't away. No scene can
// break any other rule.
pub spec fn Sheet.asks_something_spec(self) -> Bool {
  any voice: Voice { @is_wanted(voice) or @wish(voice) == :must_not_hear }
}

pub fn Sheet.asks_something(self) -> Bool {
  claim result == @asks_something_spec()

  @count_wanted() > 0 or @count(:must_not_hear) > 0
}

// Whether some output must hear some source, even one that is away.
pub spec fn Sheet.has_must_hear_spec(self) -> Bool {
  any voice: Voice { @wish(voice) == :must_hear }
}

pub fn Sheet.has_must_hear(self) -> Bool {
  claim result == @has_must_hear_spec()

  @rules.any((_, rule) => rule.wish is :must_hear)
}

pub fn Sheet.count(self, wish: Wish) -> Int { @rules.count((_, rule) => rule.wish == wish) }

pub fn Sheet.count_wanted(self) -> Int {
  @rules.count((voice, rule) => rule.wish is :must_hear and not @away.has(voice.source))
}

pub spec fn are_distinct(names: [Text]) -> Bool {
  every j in 0..names.size {
    every i in 0..j { key(names[i]) != key(names[j]) }
  }
}

// Returns a Sheet for each scene. Lines above the first heading are about all of them.
pub fn read(rig: Rig, scene_names: [Text], file: Str) -> List<Sheet> {
  proved require are_distinct(scene_names)
  claim if succeeds {
    result.size == scene_names.size
      and every scene, name in scene_names { result[scene].is_true_to(rig, file, name) }
  }

  lines = syntax.read_lines(file)
  var sheets = List.filled(scene_names.size, Sheet {})
  var chosen = List.filled_by(scene_names.size, scene => Size(scene))
  for at, line in lines {
    invariant sheets.size == scene_names.size
    invariant every scene, name in scene_names { chosen.has(scene) == is_for(lines[..at], name) }
    invariant every scene, name in scene_names { sheets[scene].loses_nothing(rig, lines, at, name) }
    invariant every scene, name in scene_names { sheets[scene].adds_nothing(rig, lines, name) }
    invariant every scene, name in scene_names {
      sheets[scene].quietest == strictest(lines[..at], name)
    }

    invariant every scene, name in scene_names {
      every source: PlaceId {
        sheets[scene].away.has(source) == is_away(rig, lines[..at], name, source)
      }
    }

    if line.heading() is some(heading) {
      chosen = find_scenes(scene_names, line, heading)
    } else if read_quietest(line) is some(limit) {
      prove every voice: Voice { asks(rig, line, voice) is none }
      prove every source: PlaceId { not says_away(rig, line, source) }
      add_limit(edit sheets, chosen, limit)
    } else if read_away(rig, line) is some(sources) {
      prove every voice: Voice { asks(rig, line, voice) is none }
      add_away(edit sheets, chosen, sources)
    } else {
      add_rules(edit sheets, chosen, rig, scene_names, line)
    }
  }

  if sheets.all(sheet => sheet.rules.is_empty()) {
    fail Mistake {
      line: 1,
      message: `the sheet is empty: expected a rule such as "Hall must hear: Pastor"`,
    }
  }

  sheets
}

fn find_scenes(scene_names: [Text], line: Line, heading: Str) -> List<Size> {
  claim if succeeds and are_distinct(scene_names) {
    every scene, name in scene_names { result.has(scene) == lists_scene(line, heading, name) }
  }

  // Split at its comma, such a name would be taken for other scenes.
  if scene_names.first_where(name => name.contains(",") and spells(heading, name)) is some(name) {
    fail line.mistake("a heading can't name \"{name}\", so take the comma out of its file's name")
  }

  var found = List<Size>()
  for name in line.items(heading) {
    scene = scene_names.find_where(scene => key(scene) == key(name))
      else fail line.mistake("there is no scene called \"{name}\"")
    found.push(scene)
  }

  found
}

// Whether the parts of a name, between its commas, are neighbors in a heading's list.
fn spells(heading: Str, name: Str) -> Bool { fenced(heading).contains(fenced(name)) }

// As in ",jan 10,2027,".
fn fenced(list: Str) -> Text { ",{list.split(',').map(part => key(part)).join(",")}," }

// Every line has to hold, so the strictest limit is the one that counts.
fn add_limit(edit sheets: List<Sheet>, chosen: [Size], limit: Decibels) {
  claim sheets.size == (old sheets).size
  claim every scene, sheet in sheets { identical(sheet.rules, (old sheets)[scene].rules) }
  claim every scene, sheet in sheets { identical(sheet.away, (old sheets)[scene].away) }
  claim every scene, before in old sheets {
    sheets[scene].quietest
      == if chosen.has(scene) {
        some(max(before.quietest else limit, limit))
      } else {
        before.quietest
      }
  }

  for scene in chosen {
    sheets[scene].quietest = max(sheets[scene].quietest else limit, limit)
  }
}

fn add_away(edit sheets: List<Sheet>, chosen: [Size], sources: [PlaceId]) {
  claim sheets.size == (old sheets).size
  claim every scene, sheet in sheets { identical(sheet.rules, (old sheets)[scene].rules) }
  claim every scene, sheet in sheets { sheet.quietest == (old sheets)[scene].quietest }
  claim every scene, before in old sheets {
    every source: PlaceId {
      sheets[scene].away.has(source)
        == (before.away.has(source) or (chosen.has(scene) and sources.has(source)))
    }
  }

  for scene in chosen { sheets[scene].away.extend(sources) }
}

// Whether `after` has what `before` had, and otherwise only what a line asks.
spec fn only_adds(before: Sheet, after: Sheet, rig: Rig, line: Line, is_chosen: Bool) -> Bool {
  every voice: Voice {
    after.rules.get(voice) == before.rules.get(voice)
      or (is_chosen
        and after.rules.get(voice) is some(rule)
        and rule.line == line.number
        and asks(rig, line, voice) == rule.wish
        and (before.rules.get(voice)?.wish is none | some(:may_hear)))
  }
}

fn add_rules(edit sheets: List<Sheet>, chosen: [Size], rig: Rig, scene_names: [Text], line: Line) {
  claim sheets.size == (old sheets).size
  claim every scene, sheet in sheets {
    only_adds((old sheets)[scene], sheet, rig, line, chosen.has(scene))
  }

  claim if succeeds {
    every scene, sheet in sheets {
      every voice: Voice {
        not chosen.has(scene) or sheet.keeps(voice, asks(rig, line, voice))
      }
    }
  }

  wishes = read_wishes(rig, line)
  for done, (voice, wish) in wishes {
    for at, scene in chosen {
      invariant every other, sheet in sheets {
        only_adds((old sheets)[other], sheet, rig, line, chosen.has(other))
      }

      invariant every i in 0..done {
        every other, sheet in sheets {
          not chosen.has(other) or sheet.keeps(wishes[i].0, wishes[i].1)
        }
      }

      invariant every i in 0..at {
        chosen[i] < sheets.size and sheets[chosen[i]].keeps(voice, wish)
      }

      if sheets[scene].add(voice, Rule { wish, line: line.number }) is some(earlier) {
        source = rig.items[voice.source].name
        output = rig.items[voice.output].name
        clash = "{output} both must and must not hear {source}"
        fail line.mistake("in {scene_names[scene]}, {clash} (see line {earlier.line})")
      }
    }
  }
}

// Adds a rule, unless it contradicts an earlier one, which is then returned.
fn Sheet.add(edit self, voice: Voice, rule: Rule) -> Rule? {
  // A rule is never lost, and no later line can undo one.
  claim if result is none and rule.wish is not :may_hear { @wish(voice) == rule.wish }
  claim every other, earlier in old @rules {
    earlier.wish is :may_hear or @rules.get(other) == earlier
  }

  if @rule(voice) is some(earlier) and earlier.wish is not :may_hear {
    return if rule.wish is :may_hear or rule.wish == earlier.wish { none } else { earlier }
  }

  @rules[voice] = rule
  none
}

// Reads a line such as "Too quiet below: -40", and returns none for any other kind of line.
fn read_quietest(line: Line) -> Decibels? {
  claim if succeeds and result is not none {
    syntax.split_setting(line.text) is some((label, _)) and key(label) == "too quiet below"
  }

  (label, value) = try syntax.split_setting(line.text)
  if key(label) != "too quiet below" { return none }
  some(:at(limit)) = syntax.read_level(value) else fail line.mistake("expected a level such as -40")
  limit
}

// Reads a line such as "Away: Drums, Choir", and returns none for any other kind of line.
fn read_away(rig: Rig, line: Line) -> List<PlaceId>? {
  claim if succeeds {
    every source: PlaceId {
      says_away(rig, line, source) == (result is some(sources) and sources.has(source))
    }
  }

  (label, names) = try syntax.split_setting(line.text)
  if key(label) != "away" { return none }
  find_all(rig, line, names, :source)
}

// Returns each voice that a line speaks of, with what it says about it.
fn read_wishes(rig: Rig, line: Line) -> List<(Voice, Wish)> {
  claim if succeeds {
    every voice: Voice {
      every wish: Wish {
        result.has((voice, wish)) == (asks(rig, line, voice) == wish)
      }
    }
  }

  (label, names) = syntax.split_setting(line.text) else fail not_a_rule(line)
  outputs = read_outputs(rig, line, key(label))
  sources = find_all(rig, line, names, :source)

  // The line asks the same of each source that it lists, and nothing of any other.
  prove every voice: Voice {
    every wish: Wish {
      (asks(rig, line, voice) == wish)
        == (sources.has(voice.source) and outputs.has((voice.output, wish)))
    }
  }

  sources.flat_map(source => outputs.map(((output, wish)) => (Voice { source, output }, wish)))
}

fn read_outputs(rig: Rig, line: Line, label: Str) -> List<(PlaceId, Wish)> {
  claim if succeeds {
    every output: PlaceId {
      every wish: Wish {
        result.has((output, wish))
          == (rig.is_a(output, :output) and label_asks(rig, line, label, output) == wish)
      }
    }
  }

  // The harm: a source is private, and an output that nobody named is left free to hear it.
  claim every output: PlaceId {
    if label == "nobody may hear" and rig.is_a(output, :output) {
      succeeds and result.has((output, :must_not_hear))
    }
  }

  claim every names: Text {
    every output: PlaceId {
      if succeeds and label == "only {names} may hear" and rig.is_a(output, :output) {
        lists(rig, line, names, output) or result.has((output, :must_not_hear))
      }
    }
  }

  if label.strip_suffix(" must hear") is some(names) {
    return find_all(rig, line, names, :output).map(output => (output, Wish.must_hear))
  }

  if label.strip_suffix(" must not hear") is some(names) {
    return find_all(rig, line, names, :output).map(output => (output, Wish.must_not_hear))
  }

  listeners = label.strip_suffix(" may hear") else fail not_a_rule(line)
  allowed: List<PlaceId> = if listeners == "nobody" {
    []
  } else {
    find_all(rig, line, listeners.strip_prefix("only ") else fail not_a_rule(line), :output)
  }

  rig.places_of(:output)
    .map(output => (output, if allowed.has(output) { Wish.may_hear } else { Wish.must_not_hear }))
}

fn not_a_rule(line: Line) -> Mistake {
  line.mistake(
    "expected \"X must hear:\", \"X must not hear:\", \"Only X may hear:\" or \"Nobody may hear:\""
  )
}

fn find_all(rig: Rig, line: Line, names: Str, kind: Kind) -> List<PlaceId> {
  claim if succeeds {
    every place: PlaceId { result.has(place) == lists(rig, line, names, place) }
  }

  // A misspelled name is never passed over.
  claim if succeeds {
    every name in line.items(names) { rig.named(name) is some(place) and rig.is_a(place, kind) }
  }

  var places = List<PlaceId>()
  for name in line.items(names) {
    place = rig.find(line, name)
    if rig.items[place].kind != kind {
      fail rig.misuse(line, place, "it can't be used as {kind.noun}")
    }

    places.push(place)
  }

  places
}
