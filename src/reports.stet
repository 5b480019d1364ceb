// Puts what the checks find into words for a volunteer.
import ./causes { End }
import ./checks { Finding }
import ./levels
import ./loops
import ./losses { Loss }
import ./paths
import ./rigs { Rig }
import ./scenes { Control, Decibels, FeedId, PlaceId }
import ./setups { SavedScene }

pub data Report { text: Text, problem_count: Size }

pub fn check(rig: Rig, saved: SavedScene) -> Report {
  sources = rig.places_of(:source)
  outputs = rig.places_of(:output)
  findings = checks.find_problems(saved.scene, saved.sheet, sources, outputs)
  found_loops = loops.find(saved.scene)
  problem_count = findings.size + found_loops.size

  var writer = Writer { rig, saved }
  if findings.any(finding => finding.problem is :leak(_, _)) {
    writer.lost = losses.by_feed(saved.scene, saved.sheet, sources, outputs)
  }

  writer.add_summary(problem_count)

  // Leaks come first, since they can't be taken back once the service has begun.
  for finding in findings.sorted_by(finding => urgency(finding.problem)) {
    writer.add_finding(finding)
  }

  for path in found_loops { writer.add_loop(path) }
  Report { text: take writer.text, problem_count }
}

// Shows how a source gets to each output, or where it stops, whatever the sheet says.
pub fn trace(rig: Rig, saved: SavedScene, source: PlaceId) -> Text {
  var writer = Writer { rig, saved, text: "{rig.items[source].name} in {saved.name}:\n" }
  for output in rig.places_of(:output) { writer.add_trace(source, output) }
  take writer.text
}

fn urgency(problem: checks.Problem) -> Int {
  match problem {
    :leak(_, _) => 0
    :missing => 1
    :too_quiet(_, _) => 2
    :doubled(_, _) => 3
  }
}

type Writer {
  rig: read Rig,
  saved: read SavedScene,
  lost: List<List<Loss>> = [],  // For each feed. It's only worked out if the scene has a leak.
  text: Text = "",
}

fn Writer.add_summary(edit self, problem_count: Size) {
  verdict = if problem_count == 0 { "ok" } else { problem_count.with_noun("problem", "problems") }
  wanted = @saved.sheet.count(:wanted)
  forbidden = @saved.sheet.count(:forbidden)
  @text.add("{@saved.name}: {verdict} (checked {wanted} must hear, {forbidden} must not hear)\n")
}

fn Writer.add_title(edit self, title: Str) { @text.add("\n  {title}\n") }

fn Writer.add_detail(edit self, detail: Str) { @text.add("    {detail}\n") }

fn Writer.add_finding(edit self, finding: Finding) {
  source = @name(finding.source)
  output = @name(finding.output)
  match finding.problem {
    :leak(path, second) => {
      @add_title("LEAK: {output} hears {source}, but must not ({@rule_line(finding)})")
      @add_leak(finding.source, path, second)
    }
    :missing => {
      @add_title("MISSING: {output} must hear {source}, but doesn't ({@rule_line(finding)})")
      @add_stop(finding.source, finding.output)
    }
    :too_quiet(path, limit) => {
      @add_title(
        "TOO QUIET: {output} must hear {source}, but gets it below {decibels(limit)} ({@rule_line(finding)})"
      )
      @add_cuts(path)
    }
    :doubled(first, second) => {
      @add_title("DOUBLED: {output} hears {source} by more than one path")
      @add_both_paths(first, second)
    }
  }
}

fn Writer.add_trace(edit self, source: PlaceId, output: PlaceId) {
  path = paths.find(@saved.scene, source, output) else {
    @add_title("{@name(output)}: not heard")
    @add_stop(source, output)
    return
  }

  @add_title("{@name(output)}: heard")
  if paths.find_second(@saved.scene, path, source, output) is some(second) {
    @add_both_paths(path, second)
  } else {
    @add_path("Path", path)
  }
}

fn Writer.add_leak(edit self, source: PlaceId, path: [FeedId], second: List<FeedId>?) {
  meant_for = @rig.places_of(:output).filter(output => @saved.sheet.is_meant_for(source, output))
  opening = causes.find_opening(@rig, @saved.scene, path, meant_for, @lost)
  @add_detail("Gets through at: {@feed(opening)}")
  voices = @lost[opening].map(loss => "{@name(loss.source)} in {@name(loss.output)}")
  if not voices.is_empty() { @add_detail("Closing it also silences: {voices.join(", ")}") }
  @add_path("Path", path)
  if second is some(other) { @add_path("Another path", other) }
}

fn Writer.add_stop(edit self, source: PlaceId, output: PlaceId) {
  match causes.find_stop(@rig, @saved.scene, source, output) {
    :closed(path, controls) => {
      for index, control in controls {
        label = if index == 0 { "Stops at" } else { "And at" }
        @add_detail("{label}: {@control(control)}, which is {closed_state(control)}")
      }

      @add_detail("Blocked path: {@path(path)}")
    }
    :unwired(source_end, output_end) => {
      @add_detail("Stops at: {@end(source_end, "feeds")}")
      @add_detail("No cable or send leads from there to {@end(output_end, "is fed by")}")
    }
  }
}

fn Writer.add_cuts(edit self, path: [FeedId]) {
  for setting in levels.along(@saved.scene, path) {
    if setting.level < 0 {
      @add_detail("Turned down at: {@control(setting.control)}, to {decibels(setting.level)}")
    }
  }

  @add_path("Path", path)
}

fn Writer.add_both_paths(edit self, first: [FeedId], second: [FeedId]) {
  // No feed leaves an output, so the paths part before either ends.
  var fork = 0
  while first[fork] == second[fork] { fork += 1 }
  @add_detail("Splits into: {@feed(first[fork])}")
  @add_detail("And: {@feed(second[fork])}")
  @add_path("Path", first)
  @add_path("Another path", second)
}

fn Writer.add_loop(edit self, path: [FeedId]) {
  @add_title("LOOP: {@path(path)}")
  for id in path { @add_detail("Through: {@feed(id)}") }
}

// Adds an open path, and warns of each control that looks as if it should have closed it.
fn Writer.add_path(edit self, label: Str, path: [FeedId]) {
  @add_detail("{label}: {@path(path)}")
  for id in path {
    feed = @saved.scene.feeds[id]
    for control in causes.bypassed_controls(@saved.scene, id) {
      tapped = "{@name(feed.from)} feeds {@name(feed.to)} from before that"
      @add_detail("  {@control(control)} is {closed_state(control)}, but {tapped}")
    }
  }
}

fn Writer.name(self, place: PlaceId) -> Text { @rig.items[place].name }

fn Writer.rule_line(self, finding: Finding) -> Text {
  rule = @saved.sheet.rule(finding.source, finding.output) else panic("a rule was broken")
  "{setups.sheet_file}:{rule.line}"
}

// As in "Talkback -> Ch 9 (pre-fader) -> Ears".
fn Writer.path(self, path: [FeedId]) -> Text {
  var text = @name(@saved.scene.feeds[path[0]].from)
  for id in path {
    feed = @saved.scene.feeds[id]
    if feed.tap is not :post_fader { text.add(" ({feed.tap.label})") }
    text.add(" -> {@name(feed.to)}")
  }

  text
}

fn Writer.feed(self, id: FeedId) -> Text {
  feed = @saved.scene.feeds[id]
  ends = "from {@name(feed.from)} to {@name(feed.to)}"
  match feed.carrier {
    :cable => "the cable {ends} ({setups.cables_file}:{feed.line})"
    :send(_) => "the send {ends} ({@saved.file}:{feed.line})"
  }
}

fn Writer.control(self, control: Control) -> Text {
  match control {
    :mute(place) => "the mute of {@name(place)}"
    :fader(place) => "the fader of {@name(place)}"
    :group_mute(group) => "the mute of group {@saved.scene.groups[group].name}"
    :group_fader(group) => "the fader of group {@saved.scene.groups[group].name}"
    :send(id) => @feed(id)
  }
}

fn decibels(level: Decibels) -> Text { "{level.text().without_trailing_zeros()} dB" }

fn closed_state(control: Control) -> Text {
  if control is :mute(_) | :group_mute(_) { "on" } else { "off" }
}

fn Writer.end(self, end: End, verb: Str) -> Text {
  names = end.neighbors.map(place => @name(place)).join(", ")
  "{@name(end.place)}, which {verb} {if names.is_empty() { "nothing" } else { "only {names}" }}"
}
