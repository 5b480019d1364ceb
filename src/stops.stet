// Explains where a voice stops: at some closed controls, or at a gap in the wiring.
import ./blocked_paths { Paths }
import ./loops { Breaks }
import ./own_channels { is_only_own }
import ./paths { is_heard, is_heard_dry }
import ./rigs { Rig }
import ./risks { Secret }
import ./scene_changes { are_wired_alike, have_same_effects }
import ./scenes { Control, Feed, FeedId, PlaceId, Scene, Scope, Voice }
import ./sheets { Sheet }
import ./wiring { has_feed, is_wired, is_wired_path }

pub type Stop =
  // The signal gets as far as the first of these controls, and opening them all opens `path`.
  // `harm` is none if it wasn't looked for, since the output needn't hear the source.
  | closed(path: List<FeedId>, controls: List<Control>, harm: Harm?)
  // No cable or send could carry it, whatever was opened. The gap is between these two ends.
  | unwired(source_end: End, output_end: End)
  // Only wet paths could carry it. Neither end is at or past an effect.
  | only_effects(source_end: End, output_end: End)

// What else opening a stop's controls would do, which may be nothing.
pub data Harm { leaks: List<Voice>, makes_loop: Bool }

// One side of a gap: a source's only own channel, or else where the cables from a source, or back
// from an output, come to the mixer, branch or run out. `neighbors` lie one feed further on.
pub data End { place: PlaceId, neighbors: List<PlaceId> }

type Direction = forward | backward

// The place that a feed is followed from, and the one that it's followed to.
fn Direction.ends(self, feed: Feed) -> (PlaceId, PlaceId) {
  if self is :forward { (feed.from, feed.to) } else { (feed.to, feed.from) }
}

// Whether `controls` are all of the closed controls that a path goes through, and no others.
pub spec fn are_closed_along(scene: Scene, controls: [Control], path: [FeedId]) -> Bool {
  every control: Control {
    controls.has(control)
      == (scene.is_closed(control) and any id in path { scene.goes_through(id, control) })
  }
}

// Whether a source's sound gets to the feed of `path` that a control is on.
pub spec fn gets_as_far_as(scene: Scene, path: [FeedId], control: Control) -> Bool {
  any at, id in path {
    scene.goes_through(id, control) and every i in 0..at { scene.carries(path[i]) }
  }
}

// Whether each end is wired to its own side, and no path within a scope leads across or round them.
pub spec fn is_gap(scene: Scene, scope: Scope, voice: Voice, near: End, far: End) -> Bool {
  is_wired(scene, voice.source, near.place, scope)
    and is_wired(scene, far.place, voice.output, scope)
    and scene.admits_spec(scope, near.place)
    and scene.admits_spec(scope, far.place)
    and not is_wired(scene, voice.source, voice.output, scope)
    and not is_wired(scene, near.place, far.place, scope)
    and every place: PlaceId {
      near.neighbors.has(place) == has_feed(scene, near.place, place)
        and far.neighbors.has(place) == has_feed(scene, place, far.place)
    }
}

// Whether a stop is really why no path within a scope carries a source to an output.
pub spec fn is_real_stop(scene: Scene, scope: Scope, voice: Voice, stop: Stop) -> Bool {
  match stop {
    :closed(path, controls, _) => is_wired_path(scene, path, voice.source, voice.output, scope)
      and are_closed_along(scene, controls, path)
      and controls.size > 0
      and gets_as_far_as(scene, path, controls[0])
    :unwired(near, far) => is_gap(scene, :wet_or_dry, voice, near, far)
    :only_effects(near, far) => scope is :dry
      and is_wired(scene, voice.source, voice.output, :wet_or_dry)
      and is_gap(scene, :dry, voice, near, far)
  }
}

// Whether the source's side of a gap is its own channel, if it has exactly one. Where only effects
// lead across, that is one of those that it's cabled to by a dry path.
pub spec fn names_own_channel(rig: Rig, scene: Scene, source: PlaceId, stop: Stop) -> Bool {
  every place: PlaceId {
    match stop {
      :closed(_, _, _) => true
      :unwired(near, _) =>
        near.place == place or not is_only_own(rig, scene, source, place, :wet_or_dry)
      :only_effects(near, _) =>
        near.place == place or not is_only_own(rig, scene, source, place, :dry)
    }
  }
}

// Whether a stop lists exactly the new leaks that opening its controls would make, and warns of a
// loop exactly if they would make a new one.
pub spec fn warns_exactly(rig: Rig, scene: Scene, sheet: Sheet, stop: Stop) -> Bool {
  if stop is :closed(_, controls, looked_for) {
    looked_for is some(harm)
      and risks.are_exact(rig, scene, sheet, controls, harm.leaks)
      and harm.makes_loop == loops.adds_a_loop_spec(scene, controls)
  } else {
    true
  }
}

// Whether a stop is all that it should be. If the output must hear the source, only a dry path will
// do, and the harm of opening it has to be given.
pub spec fn is_right(rig: Rig, scene: Scene, sheet: Sheet, voice: Voice, stop: Stop) -> Bool {
  names_own_channel(rig, scene, voice.source, stop)
    and if sheet.wish(voice) == :must_hear {
      is_real_stop(scene, :dry, voice, stop) and warns_exactly(rig, scene, sheet, stop)
    } else {
      is_real_stop(scene, :wet_or_dry, voice, stop)
    }
}

// What it takes to explain the stops of some sources, worked out once for them all. `chosen` has
// dry paths, and `wired` flags the places that any path leads to.
pub data Survey {
  secrets: List<Secret>,
  chosen: Map<PlaceId, Paths>,
  wired: Map<PlaceId, List<Bool>>,
  breaks: Breaks,
}

pub spec fn Survey.is_of(self, rig: Rig, scene: Scene, sheet: Sheet) -> Bool {
  opaque
  risks.are_all_secrets(rig, scene, sheet, @secrets)
    and blocked_paths.lead_from_each(scene, :dry, @chosen)
    and (every source, flags in @wired {
      wiring.are_reached_from(scene, :wet_or_dry, source, flags)
    })
    and loops.are_all_breaks(scene, @breaks)
}

pub fn survey(rig: Rig, scene: Scene, sheet: Sheet, sources: [PlaceId]) -> Survey {
  claim result.is_of(rig, scene, sheet)

  secrets = risks.find_secrets(rig, scene, sheet)
  chosen = blocked_paths.find(scene, :dry, sources, risks.find_risky(scene, secrets))
  var wired = Map<PlaceId, List<Bool>>()
  for source in sources { wired[source] = wiring.reached(scene, source, :wet_or_dry) }
  Survey { secrets, chosen, wired, breaks: loops.find_breaks(scene) }
}

// Explains why an output doesn't hear one of the sources that were surveyed. If it must hear it,
// only a dry path will do.
pub fn find_stop(rig: Rig, scene: Scene, sheet: Sheet, surveyed: Survey, voice: Voice) -> Stop {
  proved require surveyed.is_of(rig, scene, sheet)
  claim if sheet.wish(voice) == :must_hear {
    is_heard_dry(scene, voice) or is_real_stop(scene, :dry, voice, result)
  } else {
    is_heard(scene, voice) or is_real_stop(scene, :wet_or_dry, voice, result)
  }

  claim if sheet.wish(voice) == :must_hear { warns_exactly(rig, scene, sheet, result) }
  claim names_own_channel(rig, scene, voice.source, result)

  // Who is away plays no part here, since a trace takes no notice of that. Only a trace asks about
  // an output that needn't hear the source, and nobody is being told to open that path.
  must_hear = sheet.wish(voice) == :must_hear
  found = if must_hear {
    surveyed.chosen[voice.source][voice.output]
  } else {
    blocked_paths.find(scene, :wet_or_dry, [voice.source], Set())[voice.source][voice.output]
  }

  path = found else {
    scope: Scope = if surveyed.wired[voice.source][voice.output] { :dry } else { :wet_or_dry }
    near = find_source_end(rig, scene, scope, voice.source)
    far = find_end(rig, scene, scope, voice.output, :backward)
    proof wiring.wires_join(scene, voice.source, near.place, far.place, scope)
    return if scope is :dry { :only_effects(near, far) } else { :unwired(near, far) }
  }

  controls = closed_along(scene, path)
  if not must_hear { return :closed(path, controls, none) }
  leaks = risks.find_new_leaks(scene, surveyed.secrets, controls)
  makes_loop = loops.adds_a_loop(scene, surveyed.breaks, controls)
  :closed(path, controls, Harm { leaks, makes_loop })
}

// The closed controls on a path, each once, in the order that the signal meets them.
fn closed_along(scene: Scene, path: [FeedId]) -> List<Control> {
  claim are_closed_along(scene, result, path)
  claim if result.size > 0 {
    gets_as_far_as(scene, path, result[0])
  } else {
    every id in path { scene.carries(id) }
  }

  var controls = List<Control>()
  for id in path {
    controls.append(scene.closed_controls(id).filter(control => not controls.has(control)))
  }

  controls
}

// The harm: a volunteer opens every control that was named, and the voice still isn't heard, or
// is only heard through an effect.
pub proof fn opening_the_named_controls_brings_the_voice_back(
  before: Scene,
  after: Scene,
  voice: Voice,
  path: List<FeedId>,
  named: List<Control>,
  harm: Harm?,
) {
  require is_real_stop(before, :dry, voice, :closed(path, named, harm))
  require are_wired_alike(before, after) and have_same_effects(before, after)
  require every control: Control {
    if after.is_closed(control) { before.is_closed(control) and not named.has(control) }
  }

  claim paths.is_dry_path(after, path, voice.source, voice.output)
}

fn find_source_end(rig: Rig, scene: Scene, scope: Scope, source: PlaceId) -> End {
  require source < scene.places.size and scene.admits(scope, source)
  claim scene.admits_spec(scope, result.place) and is_wired(scene, source, result.place, scope)
  claim every place: PlaceId {
    result.neighbors.has(place) == has_feed(scene, result.place, place)
  }

  claim every place: PlaceId {
    result.place == place or not is_only_own(rig, scene, source, place, scope)
  }

  [channel] = own_channels.find(rig, scene, source, scope).keys()
    else return find_end(rig, scene, scope, source, :forward)
  End { place: channel, neighbors: find_neighbors(scene, channel, :forward) }
}

fn find_end(rig: Rig, scene: Scene, scope: Scope, start: PlaceId, direction: Direction) -> End {
  require start < scene.places.size and scene.admits(scope, start)
  claim scene.admits_spec(scope, result.place)
  claim if direction is :forward {
    is_wired(scene, start, result.place, scope)
  } else {
    is_wired(scene, result.place, start, scope)
  }

  claim every place: PlaceId {
    result.neighbors.has(place)
      == any feed in scene.feeds { direction.ends(feed) == (result.place, place) }
  }

  proof wiring.a_path_is_wired(scene, wiring.Route { feeds: [] }, start, start, scope)
  var place = start, visited = Set.of([start])
  loop {
    invariant scene.admits_spec(scope, place)
    invariant if direction is :forward {
      is_wired(scene, start, place, scope)
    } else {
      is_wired(scene, place, start, scope)
    }

    neighbors = find_neighbors(scene, place, direction)
    [next] = neighbors else return End { place, neighbors }
    is_over = rig.items[place].kind.is_strip()
      or rig.items[next].kind is :source | :output
      or not scene.admits(scope, next)
    if is_over or not visited.add(next) { return End { place, neighbors } }
    proof wiring.wires_join(scene, start, place, next, scope)
    proof wiring.wires_join(scene, next, place, start, scope)
    proof wiring.a_feed_is_a_path(scene, place, next, scope)
    proof wiring.a_feed_is_a_path(scene, next, place, scope)
    place = next
  }
}

fn find_neighbors(scene: Scene, place: PlaceId, direction: Direction) -> List<PlaceId> {
  claim every other: PlaceId {
    result.has(other) == any feed in scene.feeds { direction.ends(feed) == (place, other) }
  }

  var neighbors = List<PlaceId>()
  for feed in scene.feeds {
    (here, there) = direction.ends(feed)
    if here == place { neighbors.push_unique(there) }
  }

  neighbors
}
