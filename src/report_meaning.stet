// What a report has to say. None of this runs: reports.stet is proved to agree with it. It shares
// the phrases for a name, a feed, a path, a control and a list of voices, which are only tested.
part of reports

// Whether a leak's lines give a point, then its losses if it has any, and then the path.
spec fn Writer.shows_point(self, details: [Text], path: List<FeedId>, point: LeakPoint) -> Bool {
  path_at = if point.lost.is_empty() { 1 } else { 2 }
  details.size > path_at
    and details[0] == "Gets through at: {@feed(point.feed)}"
    and (point.lost.is_empty() or details[1] == "Closing it also silences: {@voices(point.lost)}")
    and details[path_at] == "Path: {@path(path)}"
}

spec fn Writer.explains_leak(self, details: [Text], path: List<FeedId>) -> Bool {
  opaque
  any point: LeakPoint {
    leak_points.is_right(@rig, @saved.scene, @saved.sheet, path, point)
      and @shows_point(details, path, point)
  }
}

// Whether a missing voice's lines give each of its closed controls and then any new leaks and any
// warning of a loop, or both sides of its gap.
spec fn Writer.shows_stop(self, details: [Text], stop: Stop) -> Bool {
  match stop {
    :closed(path, controls, harm) => {
      warns_of_leaks = harm is some(found) and not found.leaks.is_empty()
      warns_of_loop = harm is some(found) and found.makes_loop
      details.size
          == controls.size
            + (if warns_of_leaks { 2 } else { 1 })
            + (if warns_of_loop { 1 } else { 0 })
        and (every at, control in controls {
          if at == 0 {
            details[at] == "Stops at: {@closed(control)}"
          } else {
            details[at] == "And at: {@closed(control)}"
          }
        })
        and (not warns_of_leaks
          or (harm is some(found)
            and details[controls.size] == "Opening this also leaks: {@voices(found.leaks)}"))
        and (not warns_of_loop or details[details.size - 2] == "Opening this also makes a loop")
        and details[details.size - 1] == "Blocked path: {@path(path)}"
    }
    :unwired(near, far) => details.size == 2
      and details[0] == "Stops at: {@end(near, "feeds")}"
      and details[1] == "No cable or send leads from there to {@end(far, "is fed by")}"
    :only_effects(near, far) => details.size == 2
      and details[0] == "Stops at: {@end(near, "feeds")}"
      and details[1] == "Only effects lead from there to {@end(far, "is fed by")}"
  }
}

spec fn Writer.explains_stop(self, details: [Text], voice: Voice) -> Bool {
  opaque
  any stop: Stop {
    stops.is_right(@rig, @saved.scene, @saved.sheet, voice, stop) and @shows_stop(details, stop)
  }
}

// Whether the lines give a wet path, and end by explaining why no dry one is open.
spec fn Writer.explains_effect_only(
  self,
  details: [Text],
  voice: Voice,
  path: List<FeedId>,
) -> Bool {
  opaque
  details.size > 0
    and details[0] == "Path: {@path(path)}"
    and any advice: List<Text> { details.ends_with(advice) and @explains_stop(advice, voice) }
}

spec fn has_line(lines: [Text], expected: [u8]) -> Bool {
  any line in lines { line == expected }
}

// Whether a finding is real, and an entry gives its kind, its source and output, and its cause.
spec fn Writer.tells(self, entry: Entry, finding: Finding) -> Bool {
  opaque
  if not has_problem(@rig, @saved, finding.voice)
      or not checks.is_real(@saved.scene, @saved.sheet, finding.voice, finding.problem) {
    return false
  }

  source = @name(finding.voice.source)
  output = @name(finding.voice.output)
  match finding.problem {
    :leak(path, second) => entry.title.starts_with("LEAK: {output} hears {source},")
      and @explains_leak(entry.details, path)
      and if second is some(other) {
        has_line(entry.details, "Another path: {@path(other)}")
      } else {
        true
      }
    :missing => entry.title.starts_with("MISSING: {output} must hear {source},")
      and @explains_stop(entry.details, finding.voice)
    :effect_only(path) => entry.title.starts_with("EFFECT ONLY: {output} must hear {source},")
      and @explains_effect_only(entry.details, finding.voice, path)
    :too_quiet(path, _) => entry.title.starts_with("TOO QUIET: {output} must hear {source},")
      and has_line(entry.details, "Path: {@path(path)}")
    :doubled(first, second) => entry.title.starts_with("DOUBLED: {output} hears {source} ")
      and has_line(entry.details, "Path: {@path(first)}")
      and has_line(entry.details, "Another path: {@path(second)}")
  }
}

spec fn Writer.tells_loop(self, entry: Entry, path: List<FeedId>) -> Bool {
  opaque
  loops.is_loop(@saved.scene, path) and entry.title == "LOOP: {@path(path)}"
}

// Whether a scene has nothing to check, and an entry gives the true reason.
spec fn Writer.tells_no_rules(self, entry: Entry) -> Bool {
  opaque
  not @saved.sheet.asks_something_spec()
    and if @saved.sheet.has_must_hear_spec() {
      entry.title == "NO RULES: everyone who must be heard in this scene is away"
    } else {
      entry.title == "NO RULES: the sheet doesn't say who must or must not be heard in this scene"
    }
}

spec fn Writer.is_true(self, entry: Entry) -> Bool {
  @tells_no_rules(entry)
    or (any finding: Finding { @tells(entry, finding) })
    or any path: List<FeedId> { @tells_loop(entry, path) }
}

spec fn Writer.has_finding(self, entries: [Entry], voice: Voice) -> Bool {
  any entry in entries {
    any finding: Finding { finding.voice == voice and @tells(entry, finding) }
  }
}

spec fn Writer.has_loop_through(self, entries: [Entry], id: FeedId) -> Bool {
  any entry in entries {
    any path: List<FeedId> { path.has(id) and @tells_loop(entry, path) }
  }
}

spec fn Writer.has_every_finding(self, entries: [Entry]) -> Bool {
  every voice: Voice {
    if has_problem(@rig, @saved, voice) { @has_finding(entries, voice) }
  }
}

spec fn Writer.has_every_loop(self, entries: [Entry]) -> Bool {
  every path: List<FeedId> {
    if loops.is_loop(@saved.scene, path) {
      every id in path { @has_loop_through(entries, id) }
    }
  }
}

// Whether these entries tell of every problem in the scene, and of nothing else.
spec fn Writer.tells_all(self, entries: [Entry]) -> Bool {
  (@saved.sheet.asks_something_spec() or (entries.size > 0 and @tells_no_rules(entries[0])))
    and @has_every_finding(entries)
    and @has_every_loop(entries)
    and every entry in entries { @is_true(entry) }
}

spec fn laid_out(entry: Entry) -> [u8] {
  "\n  {entry.title}\n".bytes + entry.details.flat_map(detail => "    {detail}\n".bytes)
}

// Whether a text is a scene's summary and then an entry for each of its problems, with nothing
// more.
pub spec fn is_report_on(text: [u8], rig: Rig, saved: SavedScene) -> Bool {
  opaque
  writer = Writer { rig, saved }
  any entries: List<Entry> {
    writer.tells_all(entries)
      and text
        == "{writer.summary(entries.size)}\n".bytes + entries.flat_map(entry => laid_out(entry))
  }
}
