// Follows a scene's cables and sends whether they're open or not.
import ./scenes { FeedId, PlaceId, Scene, Scope }

// Whether `path` leads from one place to another with no gap, and is within a scope.
pub spec fn is_wired_path(
  scene: Scene,
  path: [FeedId],
  from: PlaceId,
  to: PlaceId,
  scope: Scope,
) -> Bool {
  if path.size == 0 { return from == to }
  (every id in path { id < scene.feeds.size })
    and scene.is_within(scope, path)
    and scene.feeds[path[0]].from == from
    and scene.feeds[path[path.size - 1]].to == to
    and every i in 1..path.size { scene.feeds[path[i - 1]].to == scene.feeds[path[i]].from }
}

// A path of any length, so that two can always be joined.
pub spec data Route { feeds: List<FeedId> }

pub spec fn is_wired(scene: Scene, from: PlaceId, to: PlaceId, scope: Scope) -> Bool {
  any route: Route { is_wired_path(scene, route.feeds, from, to, scope) }
}

pub spec fn has_feed(scene: Scene, from: PlaceId, to: PlaceId) -> Bool {
  any feed in scene.feeds { feed.from == from and feed.to == to }
}

pub spec fn are_reached_from(scene: Scene, scope: Scope, from: PlaceId, flags: [Bool]) -> Bool {
  every to, is_reached in flags { is_reached == is_wired(scene, from, to, scope) }
}

// Whether a search has been along a feed, if its scope lets it.
spec fn is_followed(scene: Scene, scope: Scope, flags: [Bool], id: FeedId) -> Bool {
  id < scene.feeds.size
    and flags.size == scene.places.size
    and (flags[scene.feeds[id].to] or not scene.lets_in(scope, scene.feeds[id].to))
}

// Returns a flag for each place, which is set if cables and sends lead there.
pub fn reached(scene: Scene, from: PlaceId, scope: Scope) -> List<Bool> {
  require from < scene.places.size
  claim are_reached_from(scene, scope, from, result)

  proof a_path_is_wired(scene, Route { feeds: [] }, from, from, scope)
  var flags = List.filled(scene.places.size, false), found: List<PlaceId> = [from]
  flags[from] = true
  var done = 0
  while done < found.size {
    invariant every i in 0..done {
      every id in scene.leaving[found[i]] { is_followed(scene, scope, flags, id) }
    }

    here = found[done]
    for at, id in scene.leaving[here] {
      invariant done < found.size and found[done] == here
      invariant every place in found { place < flags.size and flags[place] }
      invariant every place, flag in flags { not flag or found.has(place) }
      invariant every place in found { is_wired(scene, from, place, scope) }
      invariant every i in 0..at { is_followed(scene, scope, flags, scene.leaving[here][i]) }

      next = scene.feeds[id].to
      if flags[next] or not scene.admits(scope, next) { continue }
      proof a_feed_is_a_path(scene, here, next, scope)
      proof wires_join(scene, from, here, next, scope)
      flags[next] = true
      found.push(next)
    }

    done += 1
  }

  prove every id, feed in scene.feeds {
    not flags[feed.from] or is_followed(scene, scope, flags, id)
  }

  prove every to in 0..flags.size {
    every route: Route {
      flags[to] or not is_wired_path(scene, route.feeds, from, to, scope)
    }
  } by {
    wires_stay_inside(scene, flags, route.feeds, from, to, scope)
  }

  flags
}

// No path leads out of the places that a finished search has reached.
proof fn wires_stay_inside(
  scene: Scene,
  flags: [Bool],
  path: [FeedId],
  from: PlaceId,
  to: PlaceId,
  scope: Scope,
) {
  require flags.size == scene.places.size and from < flags.size and to < flags.size
  require flags[from] and every feed in scene.feeds {
    if flags[feed.from] and scene.lets_in(scope, feed.to) { flags[feed.to] }
  }

  claim if is_wired_path(scene, path, from, to, scope) { flags[to] }

  if path.size > 0 and is_wired_path(scene, path, from, to, scope) {
    last = scene.feeds[path[path.size - 1]]
    wires_stay_inside(scene, flags, path[..path.size - 1], from, last.from, scope)
  }
}

pub proof fn a_feed_is_a_path(scene: Scene, from: PlaceId, to: PlaceId, scope: Scope) {
  claim if has_feed(scene, from, to) and scene.lets_in(scope, to) {
    is_wired(scene, from, to, scope)
  }

  if scene.feeds.find_where(feed => feed.from == from and feed.to == to) is some(id)
      and scene.lets_in(scope, to) {
    a_path_is_wired(scene, Route { feeds: [id] }, from, to, scope)
  }
}

pub proof fn wires_join(scene: Scene, from: PlaceId, middle: PlaceId, to: PlaceId, scope: Scope) {
  claim if is_wired(scene, from, middle, scope) and is_wired(scene, middle, to, scope) {
    is_wired(scene, from, to, scope)
  }

  prove every first: Route {
    every second: Route {
      if is_wired_path(scene, first.feeds, from, middle, scope)
          and is_wired_path(scene, second.feeds, middle, to, scope) {
        is_wired(scene, from, to, scope)
      }
    }
  } by {
    a_path_is_wired(scene, Route { feeds: first.feeds + second.feeds }, from, to, scope)
  }
}

pub proof fn a_path_is_wired(scene: Scene, route: Route, from: PlaceId, to: PlaceId, scope: Scope) {
  require is_wired_path(scene, route.feeds, from, to, scope)
  claim is_wired(scene, from, to, scope)
}
