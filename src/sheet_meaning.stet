// What a sheet's file means. None of this runs: the reader in sheets.stet is proved to agree with
// it.
part of sheets

// Whether a list such as "Hall, Stream" has a name for this place.
spec fn lists(rig: Rig, line: Line, names: Str, place: PlaceId) -> Bool {
  line.items(names) returns items and any name in items { rig.named(name) == place }
}

// What the words before a line's colon ask of one output.
spec fn label_asks(rig: Rig, line: Line, label: Str, output: PlaceId) -> Wish? {
  if label.strip_suffix(" must hear") is some(names) {
    return if lists(rig, line, names, output) { :must_hear } else { none }
  }

  if label.strip_suffix(" must not hear") is some(names) {
    return if lists(rig, line, names, output) { :must_not_hear } else { none }
  }

  listeners = try label.strip_suffix(" may hear")
  if listeners == "nobody" { return :must_not_hear }
  if lists(rig, line, try listeners.strip_prefix("only "), output) {
    :may_hear
  } else {
    :must_not_hear
  }
}

// What a line asks about one voice.
spec fn asks(rig: Rig, line: Line, voice: Voice) -> Wish? {
  opaque
  (label, names) = try syntax.split_setting(line.text)
  if rig.is_a(voice.source, :source)
      and rig.is_a(voice.output, :output)
      and lists(rig, line, names, voice.source) {
    label_asks(rig, line, key(label), voice.output)
  } else {
    none
  }
}

// Whether the line that comes after those `above` is for a scene: the latest heading names that
// scene, or there is no heading yet.
spec fn is_for(above: [Line], scene_name: Str) -> Bool {
  line = above.last() else return true
  heading = line.heading() else return is_for(above[..above.size - 1], scene_name)
  lists_scene(line, heading, scene_name)
}

spec fn lists_scene(line: Line, heading: Str, scene_name: Str) -> Bool {
  line.items(heading) returns names and any name in names { key(scene_name) == key(name) }
}

// What one of the sheet's lines asks of a scene.
spec fn asks_of(rig: Rig, lines: [Line], at: Int, scene_name: Str, voice: Voice) -> Wish? {
  opaque
  line = try lines.get(at)
  if line.heading() is none and is_for(lines[..at], scene_name) {
    asks(rig, line, voice)
  } else {
    none
  }
}

// Whether a wish is in force. "May" gives way to "must" and to "must not".
spec fn Sheet.keeps(self, voice: Voice, wish: Wish?) -> Bool {
  wish is none or (@rules.get(voice) is some(rule) and (wish == rule.wish or wish == :may_hear))
}

// Whether all that the first `count` lines ask of a scene is in force.
spec fn Sheet.loses_nothing(self, rig: Rig, lines: [Line], count: Int, scene_name: Str) -> Bool {
  every at in 0..count {
    every voice: Voice { @keeps(voice, asks_of(rig, lines, at, scene_name, voice)) }
  }
}

// Whether each rule is asked of this scene, by the line whose number it has.
spec fn Sheet.adds_nothing(self, rig: Rig, lines: [Line], scene_name: Str) -> Bool {
  every voice: Voice {
    if @rules.get(voice) is some(rule) { is_asked(rig, lines, scene_name, voice, rule) }
  }
}

spec fn is_asked(rig: Rig, lines: [Line], scene_name: Str, voice: Voice, rule: Rule) -> Bool {
  any at, line in lines {
    line.number == rule.line and asks_of(rig, lines, at, scene_name, voice) == rule.wish
  }
}

// The highest "Too quiet below" that these lines have for a scene.
spec fn strictest(lines: [Line], scene_name: Str) -> Decibels? {
  line = try lines.last()
  above = lines[..lines.size - 1]
  earlier = strictest(above, scene_name)
  if line.heading() is none
      and is_for(above, scene_name)
      and read_quietest(line) returns some(limit) {
    if earlier is some(other) and other > limit { other } else { limit }
  } else {
    earlier
  }
}

spec fn says_away(rig: Rig, line: Line, source: PlaceId) -> Bool {
  opaque
  syntax.split_setting(line.text) is some((label, names))
    and key(label) == "away"
    and lists(rig, line, names, source)
}

// Whether any of these lines is for a scene, and says that a source is away.
spec fn is_away(rig: Rig, lines: [Line], scene_name: Str, source: PlaceId) -> Bool {
  line = lines.last() else return false
  above = lines[..lines.size - 1]
  is_away(rig, above, scene_name, source)
    or (line.heading() is none and is_for(above, scene_name) and says_away(rig, line, source))
}

// Whether a scene's rules, and who is away in it, are exactly what the sheet's file has for it.
pub spec fn Sheet.is_true_to(self, rig: Rig, file: Str, scene_name: Str) -> Bool {
  opaque
  syntax.read_lines(file) returns lines
    and @loses_nothing(rig, lines, lines.size, scene_name)
    and @adds_nothing(rig, lines, scene_name)
    and @quietest == strictest(lines, scene_name)
    and every source: PlaceId { @away.has(source) == is_away(rig, lines, scene_name, source) }
}
