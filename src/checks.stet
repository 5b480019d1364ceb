// Holds a scene against the sheet.
import ./levels
import ./loops
import ./paths { is_dry_path, is_open_path, is_unavoidable }
import ./scenes { Control, Decibels, FeedId, PlaceId, Scene }
import ./sheets { Sheet }

pub type Problem =
  | leak(path: List<FeedId>, second: List<FeedId>?)
  | missing
  | effect_only(path: List<FeedId>)
  | too_quiet(path: List<FeedId>, limit: Decibels)
  | doubled(first: List<FeedId>, second: List<FeedId>)

// One source in one output, as in "Pastor in Hall".
pub data Voice { source: PlaceId, output: PlaceId }

pub data Finding { source: PlaceId, output: PlaceId, problem: Problem }

pub spec fn is_heard(scene: Scene, source: PlaceId, output: PlaceId) -> Bool {
  any path: List<FeedId> { is_open_path(scene, path, source, output) }
}

pub spec fn is_heard_dry(scene: Scene, source: PlaceId, output: PlaceId) -> Bool {
  any path: List<FeedId> { is_dry_path(scene, path, source, output) }
}

// Whether a path is open and dry, and there is no dry way round any part of it.
pub spec fn is_only_path(scene: Scene, path: [FeedId], source: PlaceId, output: PlaceId) -> Bool {
  is_dry_path(scene, path, source, output)
    and every id in path { is_unavoidable(scene, id, source, output, :dry, []) }
}

pub spec fn is_heard_once(scene: Scene, source: PlaceId, output: PlaceId) -> Bool {
  any path: List<FeedId> { is_only_path(scene, path, source, output) }
}

// Whether a wanted voice arrives dry below the sheet's limit, without going round a loop.
pub spec fn is_too_quiet(
  scene: Scene,
  sheet: Sheet,
  path: [FeedId],
  source: PlaceId,
  output: PlaceId,
) -> Bool {
  sheet.is_wanted(source, output)
    and is_dry_path(scene, path, source, output)
    and paths.is_direct(scene, path, source)
    and sheet.quietest is some(limit)
    and levels.gain(scene, path) < limit.units
}

// Whether a problem is real, and the paths that come with it are too.
pub spec fn is_real(
  scene: Scene,
  sheet: Sheet,
  source: PlaceId,
  output: PlaceId,
  problem: Problem,
) -> Bool {
  wish = sheet.wish(source, output)
  match problem {
    :leak(path, second) => wish == :must_not_hear
      and is_open_path(scene, path, source, output)
      and if second is some(other) { is_open_path(scene, other, source, output) } else { true }
    :missing => sheet.is_wanted(source, output) and not is_heard(scene, source, output)
    :effect_only(path) => sheet.is_wanted(source, output)
      and is_open_path(scene, path, source, output)
      and not is_heard_dry(scene, source, output)
    :too_quiet(path, limit) => is_too_quiet(scene, sheet, path, source, output)
      and sheet.quietest == limit
      and is_heard_once(scene, source, output)
    :doubled(first, second) => wish != :must_not_hear
      and is_dry_path(scene, first, source, output)
      and is_dry_path(scene, second, source, output)
      and (any id in first { not second.has(id) })
      and not is_heard_once(scene, source, output)
  }
}

pub spec fn is_fine(scene: Scene, sheet: Sheet, source: PlaceId, output: PlaceId) -> Bool {
  if sheet.wish(source, output) == :must_not_hear {
    not is_heard(scene, source, output)
  } else if is_heard_dry(scene, source, output) {
    is_heard_once(scene, source, output)
      and every path: List<FeedId> { not is_too_quiet(scene, sheet, path, source, output) }
  } else {
    not sheet.is_wanted(source, output)
  }
}

pub fn judge(scene: Scene, sheet: Sheet, source: PlaceId, output: PlaceId) -> Problem? {
  require source < scene.places.size, output < scene.places.size
  claim (result is none) == is_fine(scene, sheet, source, output)
  claim if result is some(problem) { is_real(scene, sheet, source, output, problem) }

  // A source that is away is still followed, since its microphone picks up the room.
  is_wanted = sheet.is_wanted(source, output)
  shortest = paths.find(scene, source, output) else {
    return if is_wanted { :missing } else { none }
  }

  if sheet.wish(source, output) == :must_not_hear {
    return :leak(shortest, paths.find_second(scene, shortest, source, output))
  }

  // The shortest path is usually dry, which saves a search.
  is_dry = shortest.all(id => scene.admits(:dry, scene.feeds[id].to))
  dry = if is_dry { some(shortest) } else { paths.find(scene, source, output, :dry) }
  path = dry else {
    return if is_wanted { :effect_only(shortest) } else { none }
  }

  if paths.find_second(scene, path, source, output, :dry) is some(other) {
    // A path with no way round any part of it would be all of `path`, which has a way round.
    prove every only: List<FeedId> {
      if is_only_path(scene, only, source, output) { only == path }
    } by {
      paths.direct_paths_have_no_shortcut(scene, path, only, source, output)
    }

    return :doubled(path, other)
  }

  // No other path could be too quiet, since it would have all of this one's feeds.
  prove every quiet: List<FeedId> {
    if is_too_quiet(scene, sheet, quiet, source, output) { quiet == path }
  } by {
    paths.direct_paths_have_no_shortcut(scene, quiet, path, source, output)
  }

  limit = try sheet.quietest
  if is_wanted and levels.is_below(scene, path, limit) { :too_quiet(path, limit) } else { none }
}

pub spec fn are_real(scene: Scene, sheet: Sheet, findings: [Finding]) -> Bool {
  every found in findings {
    is_real(scene, sheet, found.source, found.output, found.problem)
  }
}

pub spec fn is_fine_or_reported(
  scene: Scene,
  sheet: Sheet,
  findings: [Finding],
  source: PlaceId,
  output: PlaceId,
) -> Bool {
  is_fine(scene, sheet, source, output)
    or any found in findings { found.source == source and found.output == output }
}

// Follows every source to every output, even where the sheet says nothing, since it may be doubled.
pub fn find_problems(
  scene: Scene,
  sheet: Sheet,
  sources: [PlaceId],
  outputs: [PlaceId],
) -> List<Finding> {
  require sources.all(place => place < scene.places.size),
    outputs.all(place => place < scene.places.size)
  claim are_real(scene, sheet, result)
  claim every found in result { sources.has(found.source) and outputs.has(found.output) }
  claim every source in sources {
    every output in outputs { is_fine_or_reported(scene, sheet, result, source, output) }
  }

  // The harm: a private source is heard, and nobody is told.
  claim every source in sources {
    every output in outputs {
      if sheet.wish(source, output) == :must_not_hear and is_heard(scene, source, output) {
        any found in result {
          found.source == source and found.output == output and found.problem is :leak(_, _)
        }
      }
    }
  }

  var findings = List<Finding>()
  for source in sources {
    for output in outputs {
      if judge(scene, sheet, source, output) is some(problem) {
        findings.push(Finding { source, output, problem })
      }
    }
  }

  findings
}

// The harms: a scene fails for want of someone who is away, or an `Away:` line hides a leak, a
// doubled voice or any problem of someone who is there.
pub proof fn being_away_excuses_only_not_being_heard(
  scene: Scene,
  before: Sheet,
  after: Sheet,
  source: PlaceId,
  output: PlaceId,
  problem: Problem,
) {
  require after.wish(source, output) == before.wish(source, output)
  require after.quietest == before.quietest and not before.away.has(source)
  claim is_real(scene, after, source, output, problem)
    == (is_real(scene, before, source, output, problem)
      and (problem is :leak(_, _) | :doubled(_, _) or not after.away.has(source)))
  claim if after.away.has(source) and not is_heard(scene, source, output) {
    is_fine(scene, after, source, output)
  }
}

// Whether a feed leaves its strip ahead of a control, wherever in the mixer that control is. This
// is written from the names of the taps, and not from `Scene.goes_through`.
pub spec fn is_tapped_before(scene: Scene, id: FeedId, control: Control) -> Bool {
  feed = scene.feeds.get(id) else return false
  groups = scene.places[feed.from].groups
  match control {
    :fader(place) => place != feed.from or feed.tap is :pre_fader | :pre_mute
    :group_fader(group) => not groups.has(group) or feed.tap is :pre_fader | :pre_mute
    :mute(place) => place != feed.from or feed.tap is :pre_mute
    :group_mute(group) => not groups.has(group) or feed.tap is :pre_mute
    :send(send) => send != id
  }
}

// Whether two scenes differ only in how their controls are set, and which places are effects.
pub spec fn are_wired_alike(before: Scene, after: Scene) -> Bool {
  after.places.size == before.places.size
    and after.feeds.size == before.feeds.size
    and (every id, place in before.places { after.places[id].groups == place.groups })
    and (every id, feed in before.feeds {
      after.feeds[id].from == feed.from
        and after.feeds[id].to == feed.to
        and after.feeds[id].tap == feed.tap
    })
}

// Whether two scenes that are wired alike have the same effects too.
pub spec fn have_same_effects(before: Scene, after: Scene) -> Bool {
  after.places.size == before.places.size
    and every id, place in before.places { after.places[id].is_effect == place.is_effect }
}

// Whether two scenes are wired alike, and no control but `lowered` has been closed in the second.
pub spec fn only_lowers(before: Scene, after: Scene, lowered: Control) -> Bool {
  are_wired_alike(before, after) and every other: Control {
    other == lowered or before.is_closed(other) or not after.is_closed(other)
  }
}

pub proof fn lowering_a_control_never_silences_a_feed_tapped_before_it(
  before: Scene,
  after: Scene,
  lowered: Control,
  path: List<FeedId>,
  source: PlaceId,
  output: PlaceId,
) {
  require only_lowers(before, after, lowered)
  require is_open_path(before, path, source, output)
  require every id in path { is_tapped_before(before, id, lowered) }
  claim is_open_path(after, path, source, output)
}

// The harm: a volunteer marks an effect, and a leak or a loop is no longer there to be reported.
pub proof fn marking_effects_hides_no_leak_or_loop(
  before: Scene,
  after: Scene,
  sheet: Sheet,
  path: List<FeedId>,
  source: PlaceId,
  output: PlaceId,
) {
  require are_wired_alike(before, after)
  require every control: Control { after.is_closed(control) == before.is_closed(control) }
  claim if sheet.wish(source, output) == :must_not_hear
      and is_open_path(before, path, source, output) {
    is_real(after, sheet, source, output, :leak(path, none))
      and not is_fine(after, sheet, source, output)
  }

  claim if loops.is_loop(before, path) { loops.is_loop(after, path) }
}
