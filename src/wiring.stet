// Follows a scene's cables and sends whether they're open or not.
import graph
import ./scenes { FeedId, PlaceId, Scene, Scope }

// Whether `path` leads from one place to another with no gap, and is within a scope.
pub spec fn is_wired_path(
  scene: Scene,
  path: [FeedId],
  from: PlaceId,
  to: PlaceId,
  scope: Scope,
) -> Bool {
  if path.size == 0 { return from == to }
  (every id in path { id < scene.feeds.size })
    and scene.is_within(scope, path)
    and scene.feeds[path[0]].from == from
    and scene.feeds[path[path.size - 1]].to == to
    and every i in 1..path.size { scene.feeds[path[i - 1]].to == scene.feeds[path[i]].from }
}

// A path of any length, so that two can always be joined.
pub spec data Route { feeds: List<FeedId> }

pub spec fn is_wired(scene: Scene, from: PlaceId, to: PlaceId, scope: Scope) -> Bool {
  any route: Route { is_wired_path(scene, route.feeds, from, to, scope) }
}

pub spec fn has_feed(scene: Scene, from: PlaceId, to: PlaceId) -> Bool {
  any feed in scene.feeds { feed.from == from and feed.to == to }
}

// For some places to start from, a flag for each place that cables and sends lead to.
pub type Reach = Map<PlaceId, List<Bool>>

pub spec fn are_reached_from(scene: Scene, scope: Scope, from: PlaceId, flags: [Bool]) -> Bool {
  flags.size == scene.places.size
    and every to, is_reached in flags { is_reached == is_wired(scene, from, to, scope) }
}

pub spec fn is_true_reach(scene: Scene, scope: Scope, reach: Reach) -> Bool {
  every from, flags in reach { are_reached_from(scene, scope, from, flags) }
}

// Building the graph takes far longer than a search of it, so this takes all of the starts at once.
pub fn find_reach(scene: Scene, scope: Scope, starts: [PlaceId]) -> Reach {
  require starts.all(from => from < scene.places.size)
  claim is_true_reach(scene, scope, result)

  feeds = scene.feeds.filter(feed => scene.admits(scope, feed.to))
  edges: List<(Int, Int)> = feeds.map(feed => (Int(feed.from), Int(feed.to)))
  wires = graph.Graph.from_edges(scene.places.size, edges)
    else panic("a scene's feeds join its own places")
  prove every id, feed in feeds { edges[id] == (Int(feed.from), Int(feed.to)) }

  var reach: Reach = Map()
  for from in starts {
    flags = wires.reached([from])
    prove every to in 0..flags.size {
      every route: Route {
        flags[to] or not is_wired_path(scene, route.feeds, from, to, scope)
      }
    } by {
      wires_stay_inside(scene, flags, route.feeds, from, to, scope)
    }

    reach[from] = flags
  }

  reach
}

// No path leads out of the places that a finished search has reached.
proof fn wires_stay_inside(
  scene: Scene,
  flags: [Bool],
  path: [FeedId],
  from: PlaceId,
  to: PlaceId,
  scope: Scope,
) {
  require flags.size == scene.places.size and from < flags.size and to < flags.size
  require flags[from] and every feed in scene.feeds {
    if flags[feed.from] and scene.admits(scope, feed.to) { flags[feed.to] }
  }

  claim if is_wired_path(scene, path, from, to, scope) { flags[to] }

  if path.size > 0 and is_wired_path(scene, path, from, to, scope) {
    last = scene.feeds[path[path.size - 1]]
    wires_stay_inside(scene, flags, path[..path.size - 1], from, last.from, scope)
  }
}

pub proof fn a_feed_is_a_path(scene: Scene, from: PlaceId, to: PlaceId, scope: Scope) {
  claim if has_feed(scene, from, to) and scene.admits(scope, to) {
    is_wired(scene, from, to, scope)
  }

  if scene.feeds.find_where(feed => feed.from == from and feed.to == to) is some(id) {
    a_path_is_wired(scene, Route { feeds: [id] }, from, to, scope)
  }
}

pub proof fn wires_join(scene: Scene, from: PlaceId, middle: PlaceId, to: PlaceId, scope: Scope) {
  claim if is_wired(scene, from, middle, scope) and is_wired(scene, middle, to, scope) {
    is_wired(scene, from, to, scope)
  }

  prove every first: Route {
    every second: Route {
      if is_wired_path(scene, first.feeds, from, middle, scope)
          and is_wired_path(scene, second.feeds, middle, to, scope) {
        is_wired(scene, from, to, scope)
      }
    }
  } by {
    a_path_is_wired(scene, Route { feeds: first.feeds + second.feeds }, from, to, scope)
  }
}

pub proof fn a_path_is_wired(scene: Scene, route: Route, from: PlaceId, to: PlaceId, scope: Scope) {
  require is_wired_path(scene, route.feeds, from, to, scope)
  claim is_wired(scene, from, to, scope)
}
