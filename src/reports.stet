// Puts what diagnoses.stet, loops.stet and traces.stet find into words for a volunteer.
part report_meaning

import ./checks { Finding }
import ./diagnoses { Advice, has_problem, is_well }
import ./leak_points { LeakPoint }
import ./levels
import ./loops
import ./rigs { Rig }
import ./scenes { Control, Decibels, FeedId, PlaceId, Voice }
import ./setups { SavedScene }
import ./stops { End, Harm, Stop }
import ./traces { Hearing }

pub data Report { text: Text, problem_count: Size }

// One problem, or one output of a trace.
data Entry { title: Text, details: List<Text> }

pub fn check(rig: Rig, saved: SavedScene) -> Report {
  claim is_report_on(result.text, rig, saved)

  // The harms: an all-clear for a scene that has a problem, and an alarm for one that has none.
  claim (result.problem_count == 0) == is_well(rig, saved)

  writer = Writer { rig, saved }
  entries = writer.problems()
  Report { text: lay_out(writer.summary(entries.size), entries), problem_count: entries.size }
}

// Shows how a source gets to each output, or where it stops, whatever the sheet says.
pub fn trace(rig: Rig, saved: SavedScene, source: PlaceId) -> Text {
  writer = Writer { rig, saved }
  var entries = List<Entry>()
  for (voice, hearing) in traces.follow(rig, saved, source) {
    entries.push(writer.trace_entry(voice, hearing))
  }

  lay_out("{writer.name(source)} in {saved.name}:", entries)
}

fn lay_out(heading: Str, entries: [Entry]) -> Text {
  claim result == "{heading}\n".bytes + entries.flat_map(entry => laid_out(entry))

  var text = "{heading}\n"
  for entry in entries {
    text.add("\n  {entry.title}\n")
    for detail in entry.details { text.add("    {detail}\n") }
  }

  text
}

type Writer { rig: read Rig, saved: read SavedScene }

fn Writer.summary(self, problem_count: Size) -> Text {
  claim result.starts_with("{@saved.name}: ok") == (problem_count == 0)

  verdict = if problem_count == 0 { "ok" } else { problem_count.with_noun("problem", "problems") }
  wanted = @saved.sheet.count_wanted()
  forbidden = @saved.sheet.count(:must_not_hear)
  away = @rig.places_of(:source).filter(source => @saved.sheet.away.has(source))
  reminder = if away.is_empty() { "" } else { "; away: {@names(away)}" }
  "{@saved.name}: {verdict} (checked {wanted} must hear, {forbidden} must not hear{reminder})"
}

fn Writer.problems(self) -> List<Entry> {
  claim @tells_all(result)
  claim result.is_empty() == is_well(@rig, @saved)

  @no_rules_entries() + @finding_entries() + @loop_entries()
}

fn Writer.no_rules_entries(self) -> List<Entry> {
  claim result.is_empty() == @saved.sheet.asks_something_spec()
  claim every entry in result { @tells_no_rules(entry) }

  if @saved.sheet.asks_something() { return [] }
  title: Text = if @saved.sheet.has_must_hear() {
    "NO RULES: everyone who must be heard in this scene is away"
  } else {
    "NO RULES: the sheet doesn't say who must or must not be heard in this scene"
  }

  [Entry { title, details: [] }]
}

fn Writer.finding_entries(self) -> List<Entry> {
  claim @has_every_finding(result)
  claim every entry in result { @is_true(entry) }
  claim result.is_empty() or any voice: Voice { has_problem(@rig, @saved, voice) }

  findings = diagnoses.find(@rig, @saved)
  analyses = diagnoses.analyze(@rig, @saved, findings)
  var entries = List<Entry>()
  for finding in findings {
    entries.push(@finding_entry(finding, diagnoses.advise(@rig, @saved, analyses, finding)))
  }

  entries
}

fn Writer.loop_entries(self) -> List<Entry> {
  claim @has_every_loop(result)
  claim every entry in result { @is_true(entry) }
  claim result.is_empty() == every path: List<FeedId> { not loops.is_loop(@saved.scene, path) }

  found = loops.find(@saved.scene)
  var entries = List<Entry>()
  for at, path in found {
    invariant entries.size == at and every i in 0..at { @tells_loop(entries[i], found[i]) }

    entries.push(@loop_entry(path))
  }

  entries
}

fn Writer.finding_entry(self, finding: Finding, advice: Advice?) -> Entry {
  proved require diagnoses.is_right(@rig, @saved, finding, advice)
  claim @tells(result, finding)

  source = @name(finding.voice.source)
  output = @name(finding.voice.output)
  match (finding.problem, advice) {
    (:leak(path, second), some(:point(point))) => Entry {
      title: "LEAK: {output} hears {source}, but must not ({@rule_line(finding)})",
      details: @leak_details(path, second, point),
    }
    (:missing, some(:stop(stop))) => Entry {
      title: "MISSING: {output} must hear {source}, but doesn't ({@rule_line(finding)})",
      details: @stop_details(finding.voice, stop),
    }
    (:effect_only(path), some(:stop(stop))) => Entry {
      title: "EFFECT ONLY: {output} must hear {source}, but only gets it through an effect ({@rule_line(finding)})",
      details: @effect_only_details(finding.voice, path, stop),
    }
    (:too_quiet(path, limit), none) => Entry {
      title: "TOO QUIET: {output} must hear {source}, but gets it below {decibels(limit)} ({@rule_line(finding)})",
      details: @cut_details(path) + @path_details("Path", path),
    }
    (:doubled(first, second), none) => Entry {
      title: "DOUBLED: {output} hears {source} by more than one path",
      details: @doubling_details(first, second),
    }
    else => panic("each finding has its own kind of advice")
  }
}

fn Writer.loop_entry(self, path: [FeedId]) -> Entry {
  Entry { title: "LOOP: {@path(path)}", details: path.map(id => "Through: {@feed(id)}") }
}

fn Writer.trace_entry(self, voice: Voice, hearing: Hearing) -> Entry {
  proved require traces.has_right_stop(@rig, @saved, voice, hearing)

  output = @name(voice.output)
  match hearing {
    :not_heard(stop) => Entry { title: "{output}: not heard", details: @stop_details(voice, stop) }
    :only_wet(path, advice) => Entry {
      title: "{output}: heard only through an effect",
      details: if advice is some(stop) {
        @effect_only_details(voice, path, stop)
      } else {
        @path_details("Path", path)
      },
    }
    :dry(path, second, through) => {
      var details = if second is some(other) {
        @doubling_details(path, other)
      } else {
        @path_details("Path", path)
      }

      if not through.is_empty() { details.push("Also through: {@names(through)}") }
      Entry { title: "{output}: heard", details }
    }
  }
}

fn Writer.leak_details(
  self,
  path: [FeedId],
  second: List<FeedId>?,
  point: LeakPoint,
) -> List<Text> {
  proved require leak_points.is_right(@rig, @saved.scene, @saved.sheet, path, point)
  claim @explains_leak(result, path)
  claim if second is some(other) { has_line(result, "Another path: {@path(other)}") }

  var details: List<Text> = ["Gets through at: {@feed(point.feed)}"]
  if not point.lost.is_empty() {
    details.push("Closing it also silences: {@voices(point.lost)}")
  }

  details.append(@path_details("Path", path))
  if second is some(other) { details.append(@path_details("Another path", other)) }
  details
}

fn Writer.effect_only_details(self, voice: Voice, path: [FeedId], stop: Stop) -> List<Text> {
  proved require stops.is_right(@rig, @saved.scene, @saved.sheet, voice, stop)
  claim @explains_effect_only(result, voice, path)

  @path_details("Path", path) + @stop_details(voice, stop)
}

fn Writer.stop_details(self, voice: Voice, stop: Stop) -> List<Text> {
  proved require stops.is_right(@rig, @saved.scene, @saved.sheet, voice, stop)
  claim @explains_stop(result, voice)

  @stop_lines(stop)
}

fn Writer.stop_lines(self, stop: Stop) -> List<Text> {
  claim @shows_stop(result, stop)

  match stop {
    :closed(path, controls, harm) => {
      var details = List<Text>()
      for index, control in controls {
        label = if index == 0 { "Stops at" } else { "And at" }
        details.push("{label}: {@closed(control)}")
      }

      if harm is some(Harm { leaks, makes_loop }) {
        if not leaks.is_empty() { details.push("Opening this also leaks: {@voices(leaks)}") }
        if makes_loop { details.push("Opening this also makes a loop") }
      }

      details.push("Blocked path: {@path(path)}")
      details
    }
    :unwired(source_end, output_end) => [
      "Stops at: {@end(source_end, "feeds")}",
      "No cable or send leads from there to {@end(output_end, "is fed by")}",
    ]
    :only_effects(source_end, output_end) => [
      "Stops at: {@end(source_end, "feeds")}",
      "Only effects lead from there to {@end(output_end, "is fed by")}",
    ]
  }
}

fn Writer.cut_details(self, path: [FeedId]) -> List<Text> {
  levels.along(@saved.scene, path)
    .filter(setting => setting.level < 0)
    .map(setting => "Turned down at: {@control(setting.control)}, to {decibels(setting.level)}")
}

fn Writer.doubling_details(self, first: [FeedId], second: [FeedId]) -> List<Text> {
  claim has_line(result, "Path: {@path(first)}")
  claim has_line(result, "Another path: {@path(second)}")

  // No feed leaves an output, so the paths part before either ends.
  var fork = 0
  while first[fork] == second[fork] { fork += 1 }
  split: List<Text> = ["Splits into: {@feed(first[fork])}", "And: {@feed(second[fork])}"]
  split + @path_details("Path", first) + @path_details("Another path", second)
}

// An open path, and a warning for each control that looks as if it should have closed it.
fn Writer.path_details(self, label: Str, path: [FeedId]) -> List<Text> {
  claim result.size > 0 and result[0] == "{label}: {@path(path)}"

  var details: List<Text> = ["{label}: {@path(path)}"]
  for id in path {
    feed = @saved.scene.feeds[id]
    for control in @saved.scene.bypassed_controls(id) {
      tapped = "{@name(feed.from)} feeds {@name(feed.to)} from before that"
      details.push("  {@control(control)} is {closed_state(control)}, but {tapped}")
    }
  }

  details
}

fn Writer.name(self, place: PlaceId) -> Text { @rig.items[place].name }

fn Writer.names(self, places: [PlaceId]) -> Text { places.map(place => @name(place)).join(", ") }

fn Writer.rule_line(self, finding: Finding) -> Text {
  rule = @saved.sheet.rule(finding.voice) else panic("a rule was broken")
  "{setups.sheet_file}:{rule.line}"
}

// As in "Talkback -> Ch 9 (pre-fader) -> Ears".
fn Writer.path(self, path: [FeedId]) -> Text {
  var text = @name(@saved.scene.feeds[path[0]].from)
  for id in path {
    feed = @saved.scene.feeds[id]
    if feed.tap is not :post_fader { text.add(" ({feed.tap.label})") }
    text.add(" -> {@name(feed.to)}")
  }

  text
}

fn Writer.feed(self, id: FeedId) -> Text {
  feed = @saved.scene.feeds[id]
  ends = "from {@name(feed.from)} to {@name(feed.to)}"
  match feed.carrier {
    :cable => "the cable {ends} ({setups.cables_file}:{feed.line})"
    :send(_) => "the send {ends} ({@saved.file}:{feed.line})"
  }
}

fn Writer.voices(self, voices: [Voice]) -> Text {
  voices.map(voice => "{@name(voice.source)} in {@name(voice.output)}").join(", ")
}

fn Writer.control(self, control: Control) -> Text {
  match control {
    :mute(place) => "the mute of {@name(place)}"
    :fader(place) => "the fader of {@name(place)}"
    :group_mute(group) => "the mute of group {@saved.scene.groups[group].name}"
    :group_fader(group) => "the fader of group {@saved.scene.groups[group].name}"
    :send(id) => @feed(id)
  }
}

fn Writer.closed(self, control: Control) -> Text {
  "{@control(control)}, which is {closed_state(control)}"
}

fn decibels(level: Decibels) -> Text { "{level.text().without_trailing_zeros()} dB" }

fn closed_state(control: Control) -> Text {
  if control is :mute(_) | :group_mute(_) { "on" } else { "off" }
}

fn Writer.end(self, end: End, verb: Str) -> Text {
  names = @names(end.neighbors)
  "{@name(end.place)}, which {verb} {if names.is_empty() { "nothing" } else { "only {names}" }}"
}
