// Follows a scene's cables and sends whether they're open or not.
import ./rigs { Rig }
import ./scenes { FeedId, PlaceId, Scene, Scope }

// Whether `path` leads from one place to another with no gap, and is within a scope.
pub spec fn is_wired_path(
  scene: Scene,
  path: [FeedId],
  from: PlaceId,
  to: PlaceId,
  scope: Scope,
) -> Bool {
  if path.size == 0 { return from == to }
  (every id in path { id < scene.feeds.size })
    and scene.is_within(scope, path)
    and scene.feeds[path[0]].from == from
    and scene.feeds[path[path.size - 1]].to == to
    and every i in 1..path.size { scene.feeds[path[i - 1]].to == scene.feeds[path[i]].from }
}

// A path of any length, so that two can always be joined.
pub spec data Route { feeds: List<FeedId> }

pub spec fn is_wired(scene: Scene, from: PlaceId, to: PlaceId, scope: Scope) -> Bool {
  any route: Route { is_wired_path(scene, route.feeds, from, to, scope) }
}

pub spec fn has_feed(scene: Scene, from: PlaceId, to: PlaceId) -> Bool {
  any feed in scene.feeds { feed.from == from and feed.to == to }
}

pub spec fn are_reached_from(scene: Scene, scope: Scope, from: PlaceId, flags: [Bool]) -> Bool {
  every to, is_reached in flags { is_reached == is_wired(scene, from, to, scope) }
}

// Returns a flag for each place, which is set if cables and sends lead there.
pub fn reached(scene: Scene, from: PlaceId, scope: Scope) -> List<Bool> {
  require from < scene.places.size
  claim are_reached_from(scene, scope, from, result)

  search(scene, from, scope, :all_the_way).flags
}

// How far a search goes. With `to_first_strip`, it doesn't go on from any channel or bus.
pub type Extent = all_the_way | to_first_strip(read Rig)

spec fn Extent.ends_at_spec(self, place: PlaceId) -> Bool {
  self is :to_first_strip(rig) and (rig.is_a(place, :channel) or rig.is_a(place, :bus))
}

fn Extent.ends_at(self, place: PlaceId) -> Bool {
  claim result == @ends_at_spec(place)

  self is :to_first_strip(rig) and rig.items[place].kind.is_strip()
}

spec fn is_path_within(
  scene: Scene,
  path: [FeedId],
  from: PlaceId,
  to: PlaceId,
  scope: Scope,
  extent: Extent,
) -> Bool {
  is_wired_path(scene, path, from, to, scope)
    and every id in path { not extent.ends_at_spec(scene.feeds[id].from) }
}

pub spec fn is_wired_within(
  scene: Scene,
  from: PlaceId,
  to: PlaceId,
  scope: Scope,
  extent: Extent,
) -> Bool {
  any route: Route { is_path_within(scene, route.feeds, from, to, scope, extent) }
}

// The places that a search got to, as a list and as a flag for each of the scene's places.
pub data Found { places: List<PlaceId>, flags: List<Bool> }

// Whether a search has been along a feed, if it's one to follow.
spec fn is_followed(scene: Scene, scope: Scope, extent: Extent, flags: [Bool], id: FeedId) -> Bool {
  feed = scene.feeds.get(id) else return false
  flags.size == scene.places.size
    and (flags[feed.to] or extent.ends_at_spec(feed.from) or not scene.admits_spec(scope, feed.to))
}

// Finds where cables and sends lead. `paths.spread` walks in the same way, and says why it's apart.
pub fn search(scene: Scene, from: PlaceId, scope: Scope, extent: Extent) -> Found {
  require from < scene.places.size
  claim every to, flag in result.flags { flag == is_wired_within(scene, from, to, scope, extent) }
  claim every to: PlaceId {
    result.places.has(to) == is_wired_within(scene, from, to, scope, extent)
  }

  proof a_path_is_within(scene, Route { feeds: [] }, from, from, scope, extent)
  var flags = List.filled(scene.places.size, false), found: List<PlaceId> = [from]
  flags[from] = true
  var done = 0
  while done < found.size {
    invariant every i in 0..done {
      every id in scene.leaving[found[i]] { is_followed(scene, scope, extent, flags, id) }
    }

    here = found[done]
    if not extent.ends_at(here) {
      for at, id in scene.leaving[here] {
        invariant done < found.size and found[done] == here
        invariant every place in found { place < flags.size and flags[place] }
        invariant every place, flag in flags { not flag or found.has(place) }
        invariant every place in found { is_wired_within(scene, from, place, scope, extent) }
        invariant every i in 0..at {
          is_followed(scene, scope, extent, flags, scene.leaving[here][i])
        }

        next = scene.feeds[id].to
        if flags[next] or not scene.admits(scope, next) { continue }
        proof wires_go_on(scene, from, id, scope, extent)
        flags[next] = true
        found.push(next)
      }
    }

    done += 1
  }

  prove every id, feed in scene.feeds {
    not flags[feed.from] or is_followed(scene, scope, extent, flags, id)
  }

  prove every to: PlaceId {
    every route: Route {
      (to < flags.size and flags[to])
        or not is_path_within(scene, route.feeds, from, to, scope, extent)
    }
  } by {
    wires_stay_inside(scene, flags, route.feeds, from, to, scope, extent)
  }

  Found { places: found, flags }
}

proof fn wires_go_on(scene: Scene, from: PlaceId, id: FeedId, scope: Scope, extent: Extent) {
  require id < scene.feeds.size and not extent.ends_at_spec(scene.feeds[id].from)
  require scene.admits_spec(scope, scene.feeds[id].to)
  require is_wired_within(scene, from, scene.feeds[id].from, scope, extent)
  claim is_wired_within(scene, from, scene.feeds[id].to, scope, extent)

  spec feed = scene.feeds[id]
  prove every route: Route {
    if is_path_within(scene, route.feeds, from, feed.from, scope, extent) {
      is_wired_within(scene, from, feed.to, scope, extent)
    }
  } by {
    a_path_is_within(scene, Route { feeds: route.feeds + [id] }, from, feed.to, scope, extent)
  }
}

proof fn a_path_is_within(
  scene: Scene,
  route: Route,
  from: PlaceId,
  to: PlaceId,
  scope: Scope,
  extent: Extent,
) {
  require is_path_within(scene, route.feeds, from, to, scope, extent)
  claim is_wired_within(scene, from, to, scope, extent)
}

// No path leads out of the places that a finished search has reached.
proof fn wires_stay_inside(
  scene: Scene,
  flags: [Bool],
  path: [FeedId],
  from: PlaceId,
  to: PlaceId,
  scope: Scope,
  extent: Extent,
) {
  require flags.size == scene.places.size and from < flags.size
  require flags[from] and every id, feed in scene.feeds {
    not flags[feed.from] or is_followed(scene, scope, extent, flags, id)
  }

  claim if is_path_within(scene, path, from, to, scope, extent) { to < flags.size and flags[to] }

  if path.size > 0 and is_path_within(scene, path, from, to, scope, extent) {
    last = scene.feeds[path[path.size - 1]]
    wires_stay_inside(scene, flags, path[..path.size - 1], from, last.from, scope, extent)
  }
}

pub proof fn a_feed_is_a_path(scene: Scene, from: PlaceId, to: PlaceId, scope: Scope) {
  claim if has_feed(scene, from, to) and scene.admits_spec(scope, to) {
    is_wired(scene, from, to, scope)
  }

  if scene.feeds.find_where(feed => feed.from == from and feed.to == to) is some(id)
      and scene.admits_spec(scope, to) {
    a_path_is_wired(scene, Route { feeds: [id] }, from, to, scope)
  }
}

pub proof fn wires_join(scene: Scene, from: PlaceId, middle: PlaceId, to: PlaceId, scope: Scope) {
  claim if is_wired(scene, from, middle, scope) and is_wired(scene, middle, to, scope) {
    is_wired(scene, from, to, scope)
  }

  prove every first: Route {
    every second: Route {
      if is_wired_path(scene, first.feeds, from, middle, scope)
          and is_wired_path(scene, second.feeds, middle, to, scope) {
        is_wired(scene, from, to, scope)
      }
    }
  } by {
    a_path_is_wired(scene, Route { feeds: first.feeds + second.feeds }, from, to, scope)
  }
}

pub proof fn a_path_is_wired(scene: Scene, route: Route, from: PlaceId, to: PlaceId, scope: Scope) {
  require is_wired_path(scene, route.feeds, from, to, scope)
  claim is_wired(scene, from, to, scope)
}
