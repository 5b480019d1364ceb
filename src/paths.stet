// Finds the paths that sound takes through a scene. A path is a list of feeds.
import ./scenes { Control, FeedId, PlaceId, Scene, Scope, Voice }

// Whether `path` leads from one place to another with no gap, by feeds that all carry sound.
pub spec fn is_open_path(scene: Scene, path: [FeedId], from: PlaceId, to: PlaceId) -> Bool {
  is_open_path_with(scene, path, from, to, [])
}

pub spec fn is_open_path_with(
  scene: Scene,
  path: [FeedId],
  from: PlaceId,
  to: PlaceId,
  opened: [Control],
) -> Bool {
  if path.size == 0 { return from == to }
  (every id in path { scene.is_open_spec(id, opened) })
    and scene.feeds[path[0]].from == from
    and scene.feeds[path[path.size - 1]].to == to
    and every i in 1..path.size { scene.feeds[path[i - 1]].to == scene.feeds[path[i]].from }
}

pub spec fn is_reached_with(scene: Scene, from: PlaceId, to: PlaceId, opened: [Control]) -> Bool {
  any path: List<FeedId> { is_open_path_with(scene, path, from, to, opened) }
}

pub spec fn is_dry_path(scene: Scene, path: [FeedId], from: PlaceId, to: PlaceId) -> Bool {
  is_open_path(scene, path, from, to) and scene.is_dry(path)
}

pub spec fn is_heard(scene: Scene, voice: Voice) -> Bool {
  any path: List<FeedId> { is_open_path(scene, path, voice.source, voice.output) }
}

pub spec fn is_heard_dry(scene: Scene, voice: Voice) -> Bool {
  any path: List<FeedId> { is_dry_path(scene, path, voice.source, voice.output) }
}

// What a search has to keep to: a scope, all feeds but one, and those that would be open if the
// controls in `opened` were. Each pub function gathers its arguments into one of these.
data Bounds { scope: Scope = :wet_or_dry, avoided: FeedId? = none, opened: [Control] = [] }

spec fn Bounds.allow(self, scene: Scene, id: FeedId) -> Bool {
  scene.is_open_spec(id, @opened)
    and @avoided != id
    and scene.admits_spec(@scope, scene.feeds[id].to)
}

spec fn Bounds.allow_path(self, scene: Scene, path: [FeedId], from: PlaceId, to: PlaceId) -> Bool {
  is_open_path_with(scene, path, from, to, @opened) and every id in path { @allow(scene, id) }
}

pub spec fn avoids(path: [FeedId], avoided: FeedId?) -> Bool {
  every id in path { avoided != id }
}

// Whether a path keeps clear of loops: it never comes back to its start, or into a place by a
// second feed.
pub spec fn is_direct(scene: Scene, path: [FeedId], from: PlaceId) -> Bool {
  (every id in path { id < scene.feeds.size and scene.feeds[id].to != from }) and every id in path {
    every other in path { id == other or scene.feeds[id].to != scene.feeds[other].to }
  }
}

// Returns an open path with the fewest feeds, which doesn't use the feed `avoided`.
pub fn find(
  scene: Scene,
  from: PlaceId,
  to: PlaceId,
  scope: Scope = :wet_or_dry,
  avoided: FeedId? = none,
  opened: [Control] = [],
) -> List<FeedId>? {
  require from < scene.places.size, to < scene.places.size
  claim if result is some(path) {
    is_open_path_with(scene, path, from, to, opened)
      and scene.is_within(scope, path)
      and avoids(path, avoided)
  }

  claim if result is some(path) { is_direct(scene, path, from) }

  claim if result is none {
    every path: List<FeedId> {
      not (is_open_path_with(scene, path, from, to, opened)
        and scene.is_within(scope, path)
        and avoids(path, avoided))
    }
  }

  bounds = Bounds { scope, avoided, opened }
  path_to(scene, spread(scene, from, bounds), bounds, from, to)
}

// Returns those of `targets` that an open path leads to, in one search.
pub fn find_reached(
  scene: Scene,
  from: PlaceId,
  targets: [PlaceId],
  opened: [Control] = [],
) -> List<PlaceId> {
  require from < scene.places.size
  claim every to: PlaceId {
    result.has(to) == (targets.has(to) and is_reached_with(scene, from, to, opened))
  }

  bounds = Bounds { opened }
  arrivals = spread(scene, from, bounds)
  var found = List<PlaceId>()
  for to in targets {
    if path_to(scene, arrivals, bounds, from, to) is not none { found.push(to) }
  }

  found
}

// Returns a way round some feed of `first`. Going round a loop on the way isn't a second path.
pub fn find_second(
  scene: Scene,
  first: [FeedId],
  from: PlaceId,
  to: PlaceId,
  scope: Scope = :wet_or_dry,
) -> List<FeedId>? {
  require from < scene.places.size, to < scene.places.size
  claim if result is some(second) {
    is_open_path(scene, second, from, to)
      and scene.is_within(scope, second)
      and any id in first { not second.has(id) }
  }

  claim if result is none {
    every id in first { is_unavoidable(scene, id, from, to, scope, []) }
  }

  for id in first {
    if find(scene, from, to, scope, avoided: id) is some(second) { return second }
  }

  none
}

// Returns the feeds that every open path in a scope takes, or nothing if there is no such path.
pub fn find_unavoidable(
  scene: Scene,
  from: PlaceId,
  to: PlaceId,
  scope: Scope = :wet_or_dry,
  opened: [Control] = [],
) -> List<FeedId> {
  require from < scene.places.size, to < scene.places.size
  claim every id: FeedId {
    result.has(id)
      == (is_unavoidable(scene, id, from, to, scope, opened) and any path: List<FeedId> {
        is_open_path_with(scene, path, from, to, opened) and scene.is_within(scope, path)
      })
  }

  path = find(scene, from, to, scope, opened: opened) else return []

  // A feed that every path takes is on this one, so no other needs to be tried.
  prove every id: FeedId {
    path.has(id) or not is_unavoidable(scene, id, from, to, scope, opened)
  }

  path.filter(id => not has_way_round(scene, id, from, to, scope, opened))
}

fn has_way_round(
  scene: Scene,
  id: FeedId,
  from: PlaceId,
  to: PlaceId,
  scope: Scope,
  opened: [Control],
) -> Bool {
  claim result == not is_unavoidable(scene, id, from, to, scope, opened)

  find(scene, from, to, scope, avoided: id, opened: opened) is not none
}

pub spec fn is_unavoidable(
  scene: Scene,
  id: FeedId,
  from: PlaceId,
  to: PlaceId,
  scope: Scope,
  opened: [Control],
) -> Bool {
  every path: List<FeedId> {
    if is_open_path_with(scene, path, from, to, opened) and scene.is_within(scope, path) {
      path.has(id)
    }
  }
}

// How a signal first gets to a place.
type Arrival = unreached | starts_here | by(FeedId)

// Whether the signal starts only at `from`, and gets anywhere else from a place that it has
// reached.
spec fn are_true(scene: Scene, arrivals: [Arrival], from: PlaceId, bounds: Bounds) -> Bool {
  arrivals.size == scene.places.size and every place, arrival in arrivals {
    match arrival {
      :unreached => place != from
      :starts_here => place == from
      :by(id) => bounds.allow(scene, id)
        and scene.feeds[id].to == place
        and arrivals[scene.feeds[id].from] is not :unreached
    }
  }
}

// Whether the signal has been taken along a feed, if it can be.
spec fn is_followed(scene: Scene, arrivals: [Arrival], bounds: Bounds, id: FeedId) -> Bool {
  if bounds.allow(scene, id) {
    scene.feeds[id].to < arrivals.size and arrivals[scene.feeds[id].to] is not :unreached
  } else {
    true
  }
}

spec fn are_complete(scene: Scene, arrivals: [Arrival], bounds: Bounds) -> Bool {
  arrivals.size == scene.places.size and every id, feed in scene.feeds {
    if arrivals[feed.from] is not :unreached { is_followed(scene, arrivals, bounds, id) }
  }
}

// A breadth-first search, which says how the signal from one place gets to each of the others.
//
// It's kept apart from `wiring.search`, for speed and for the proofs. This one has to test each
// feed's controls and record how it arrived, which that one would pay for and never use. And what
// this one finds is proved by building the path, in `path_to`, while that one builds none: it
// proves that a `Route` exists, which has no limit on its length, so that two can be joined.
fn spread(scene: Scene, from: PlaceId, bounds: Bounds) -> List<Arrival> {
  require from < scene.places.size
  claim are_true(scene, result, from, bounds) and are_complete(scene, result, bounds)

  Bounds { scope, avoided, .. } = bounds
  var arrivals = List.filled(scene.places.size, Arrival.unreached), reached: List<PlaceId> = [from]
  reached.reserve(scene.places.size)
  arrivals[from] = :starts_here
  var done = 0
  while done < reached.size {
    // Every feed from a finished place has been followed, so in the end no path can lead out.
    invariant every i in 0..done {
      every id in scene.leaving[reached[i]] { is_followed(scene, arrivals, bounds, id) }
    }

    here = reached[done]
    for at, id in scene.leaving[here] {
      invariant done < reached.size and reached[done] == here
      invariant every place in reached {
        place < arrivals.size and arrivals[place] is not :unreached
      }

      invariant every place, arrival in arrivals { arrival is :unreached or reached.has(place) }

      invariant every i in 0..at { is_followed(scene, arrivals, bounds, scene.leaving[here][i]) }

      next = scene.feeds[id].to
      if arrivals[next] is not :unreached { continue }
      if scene.is_open(id, bounds.opened) and scene.admits(scope, next) and avoided != id {
        arrivals[next] = :by(id)
        reached.push(next)
      }
    }

    done += 1
  }

  arrivals
}

// Follows a finished search back from a place, if it got there.
fn path_to(
  scene: Scene,
  arrivals: [Arrival],
  bounds: Bounds,
  from: PlaceId,
  to: PlaceId,
) -> List<FeedId>? {
  require from < scene.places.size, to < scene.places.size
  proved require are_true(scene, arrivals, from, bounds)
  proved require are_complete(scene, arrivals, bounds)
  claim if result is some(path) { bounds.allow_path(scene, path, from, to) }

  claim if result is some(path) { is_direct(scene, path, from) }

  claim if result is none {
    every path: List<FeedId> { not bounds.allow_path(scene, path, from, to) }
  }

  if arrivals[to] is :unreached {
    prove every path: List<FeedId> { not bounds.allow_path(scene, path, from, to) } by {
      paths_stay_inside(scene, arrivals, bounds, path, from, to)
    }

    return none
  }

  var path = List<FeedId>(), place = to
  while arrivals[place] is :by(id) {
    invariant bounds.allow_path(scene, path.reversed(), place, to)
    invariant every taken in path {
      taken < scene.feeds.size and arrivals[scene.feeds[taken].to] == :by(taken)
    }

    path.push(id)
    place = scene.feeds[id].from
  }

  path.reversed()
}

// No open path leads out of the places that a finished search has reached.
proof fn paths_stay_inside(
  scene: Scene,
  arrivals: [Arrival],
  bounds: Bounds,
  path: [FeedId],
  from: PlaceId,
  to: PlaceId,
) {
  require are_complete(scene, arrivals, bounds)
  require from < arrivals.size and to < arrivals.size and arrivals[from] is not :unreached
  claim if bounds.allow_path(scene, path, from, to) { arrivals[to] is not :unreached }

  if path.size > 0 and bounds.allow_path(scene, path, from, to) {
    last = scene.feeds[path[path.size - 1]]
    paths_stay_inside(scene, arrivals, bounds, path[..path.size - 1], from, last.from)
  }
}

// No feed of a direct path can be left out.
pub proof fn direct_paths_have_no_shortcut(
  scene: Scene,
  direct: [FeedId],
  other: [FeedId],
  from: PlaceId,
  to: PlaceId,
) {
  require is_open_path(scene, direct, from, to) and is_direct(scene, direct, from)
  require is_open_path(scene, other, from, to) and every id in other { direct.has(id) }
  claim other == direct

  agree_from_the_end(scene, direct, direct, other, from, to)
}

proof fn agree_from_the_end(
  scene: Scene,
  direct: [FeedId],
  first: [FeedId],
  second: [FeedId],
  from: PlaceId,
  to: PlaceId,
) {
  require is_direct(scene, direct, from)
  require is_open_path(scene, first, from, to) and every id in first { direct.has(id) }
  require is_open_path(scene, second, from, to) and every id in second { direct.has(id) }
  claim first == second
  decreases first.size

  if first.size > 0 and second.size > 0 {
    last = first[first.size - 1]
    agree_from_the_end(
      scene,
      direct,
      first[..first.size - 1],
      second[..second.size - 1],
      from,
      scene.feeds[last].from,
    )
  }
}
