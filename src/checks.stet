// Holds a scene against the sheet.
import ./levels
import ./loops
import ./paths { is_dry_path, is_heard, is_heard_dry, is_open_path, is_unavoidable }
import ./scene_changes { are_wired_alike }
import ./scenes { Control, Decibels, FeedId, PlaceId, Scene, Voice }
import ./sheets { Sheet }

pub type Problem =
  | leak(path: List<FeedId>, second: List<FeedId>?)
  | missing
  | effect_only(path: List<FeedId>)
  | too_quiet(path: List<FeedId>, limit: Decibels)
  | doubled(first: List<FeedId>, second: List<FeedId>)

pub data Finding { voice: Voice, problem: Problem }

// Whether a path is open and dry, and there is no dry way round any part of it.
pub spec fn is_only_path(scene: Scene, path: [FeedId], voice: Voice) -> Bool {
  is_dry_path(scene, path, voice.source, voice.output) and every id in path {
    is_unavoidable(scene, id, voice.source, voice.output, :dry, [])
  }
}

pub spec fn is_heard_once(scene: Scene, voice: Voice) -> Bool {
  any path: List<FeedId> { is_only_path(scene, path, voice) }
}

// Whether a wanted voice arrives dry below the sheet's limit, without going round a loop.
pub spec fn is_too_quiet(scene: Scene, sheet: Sheet, path: [FeedId], voice: Voice) -> Bool {
  sheet.is_wanted(voice)
    and is_dry_path(scene, path, voice.source, voice.output)
    and paths.is_direct(scene, path, voice.source)
    and sheet.quietest is some(limit)
    and levels.gain(scene, path) < limit.units
}

// Whether a problem is real, and the paths that come with it are too.
pub spec fn is_real(scene: Scene, sheet: Sheet, voice: Voice, problem: Problem) -> Bool {
  wish = sheet.wish(voice)
  match problem {
    :leak(path, second) => wish == :must_not_hear
      and is_open_path(scene, path, voice.source, voice.output)
      and if second is some(other) {
        is_open_path(scene, other, voice.source, voice.output)
      } else {
        true
      }
    :missing => sheet.is_wanted(voice) and not is_heard(scene, voice)
    :effect_only(path) => sheet.is_wanted(voice)
      and is_open_path(scene, path, voice.source, voice.output)
      and not is_heard_dry(scene, voice)
    :too_quiet(path, limit) => is_too_quiet(scene, sheet, path, voice)
      and sheet.quietest == limit
      and is_heard_once(scene, voice)
    :doubled(first, second) => wish != :must_not_hear
      and is_dry_path(scene, first, voice.source, voice.output)
      and is_dry_path(scene, second, voice.source, voice.output)
      and (any id in first { not second.has(id) })
      and not is_heard_once(scene, voice)
  }
}

pub spec fn is_fine(scene: Scene, sheet: Sheet, voice: Voice) -> Bool {
  if sheet.wish(voice) == :must_not_hear {
    not is_heard(scene, voice)
  } else if is_heard_dry(scene, voice) {
    is_heard_once(scene, voice)
      and every path: List<FeedId> { not is_too_quiet(scene, sheet, path, voice) }
  } else {
    not sheet.is_wanted(voice)
  }
}

pub fn judge(scene: Scene, sheet: Sheet, voice: Voice) -> Problem? {
  require voice.source < scene.places.size, voice.output < scene.places.size
  claim (result is none) == is_fine(scene, sheet, voice)
  claim if result is some(problem) { is_real(scene, sheet, voice, problem) }

  // A source that is away is still followed, since its microphone picks up the room.
  is_wanted = sheet.is_wanted(voice)
  shortest = paths.find(scene, voice.source, voice.output) else {
    return if is_wanted { :missing } else { none }
  }

  if sheet.wish(voice) == :must_not_hear {
    return :leak(shortest, paths.find_second(scene, shortest, voice.source, voice.output))
  }

  // The shortest path is usually dry, which saves a search.
  is_dry = shortest.all(id => scene.admits(:dry, scene.feeds[id].to))
  dry = if is_dry { some(shortest) } else { paths.find(scene, voice.source, voice.output, :dry) }
  path = dry else {
    return if is_wanted { :effect_only(shortest) } else { none }
  }

  if paths.find_second(scene, path, voice.source, voice.output, :dry) is some(other) {
    // A path with no way round any part of it would be all of `path`, which has a way round.
    prove every only: List<FeedId> {
      if is_only_path(scene, only, voice) { only == path }
    } by {
      paths.direct_paths_have_no_shortcut(scene, path, only, voice.source, voice.output)
    }

    return :doubled(path, other)
  }

  // No other path could be too quiet, since it would have all of this one's feeds.
  prove every quiet: List<FeedId> {
    if is_too_quiet(scene, sheet, quiet, voice) { quiet == path }
  } by {
    paths.direct_paths_have_no_shortcut(scene, quiet, path, voice.source, voice.output)
  }

  limit = try sheet.quietest
  if is_wanted and levels.is_below(scene, path, limit) { :too_quiet(path, limit) } else { none }
}

pub spec fn are_real(scene: Scene, sheet: Sheet, findings: [Finding]) -> Bool {
  every found in findings { is_real(scene, sheet, found.voice, found.problem) }
}

pub spec fn is_fine_or_reported(
  scene: Scene,
  sheet: Sheet,
  findings: [Finding],
  voice: Voice,
) -> Bool {
  is_fine(scene, sheet, voice) or any found in findings { found.voice == voice }
}

// Follows every source to every output, even where the sheet says nothing, since it may be doubled.
pub fn find_problems(
  scene: Scene,
  sheet: Sheet,
  sources: [PlaceId],
  outputs: [PlaceId],
) -> List<Finding> {
  require sources.all(place => place < scene.places.size),
    outputs.all(place => place < scene.places.size)
  claim are_real(scene, sheet, result)
  claim every found in result {
    sources.has(found.voice.source) and outputs.has(found.voice.output)
  }

  claim every voice: Voice {
    if sources.has(voice.source) and outputs.has(voice.output) {
      is_fine_or_reported(scene, sheet, result, voice)
    }
  }

  // The harm: a private source is heard, and nobody is told.
  claim every voice: Voice {
    if sources.has(voice.source)
        and outputs.has(voice.output)
        and sheet.wish(voice) == :must_not_hear
        and is_heard(scene, voice) {
      any found in result { found.voice == voice and found.problem is :leak(_, _) }
    }
  }

  var findings = List<Finding>()
  for source in sources {
    for output in outputs {
      voice = Voice { source, output }
      if judge(scene, sheet, voice) is some(problem) { findings.push(Finding { voice, problem }) }
    }
  }

  findings
}

// The harms: a scene fails for want of someone who is away, or an `Away:` line hides a leak, a
// doubled voice or any problem of someone who is there.
pub proof fn being_away_excuses_only_not_being_heard(
  scene: Scene,
  before: Sheet,
  after: Sheet,
  voice: Voice,
  problem: Problem,
) {
  require after.wish(voice) == before.wish(voice)
  require after.quietest == before.quietest and not before.away.has(voice.source)
  claim is_real(scene, after, voice, problem)
    == (is_real(scene, before, voice, problem)
      and (problem is :leak(_, _) | :doubled(_, _) or not after.away.has(voice.source)))
  claim if after.away.has(voice.source) and not is_heard(scene, voice) {
    is_fine(scene, after, voice)
  }
}

// The harm: a volunteer marks an effect, and a leak or a loop is no longer there to be reported.
pub proof fn marking_effects_hides_no_leak_or_loop(
  before: Scene,
  after: Scene,
  sheet: Sheet,
  path: List<FeedId>,
  voice: Voice,
) {
  require are_wired_alike(before, after)
  require every control: Control { after.is_closed(control) == before.is_closed(control) }
  claim if sheet.wish(voice) == :must_not_hear
      and is_open_path(before, path, voice.source, voice.output) {
    is_real(after, sheet, voice, :leak(path, none)) and not is_fine(after, sheet, voice)
  }

  claim if loops.is_loop(before, path) { loops.is_loop(after, path) }
}
