// Finds the open paths that return to their own start.
import ./paths { is_open_path }
import ./scenes { FeedId, Scene }

pub spec fn is_loop(scene: Scene, path: [FeedId]) -> Bool {
  path.size > 0
    and path[0] < scene.feeds.size
    and is_open_path(scene, path, scene.feeds[path[0]].from, scene.feeds[path[0]].from)
}

pub spec fn is_shown(loops: [List<FeedId>], id: FeedId) -> Bool {
  any shown in loops { shown.has(id) }
}

// Whether `loops` has only real loops, and shows each feed of every loop in the scene.
pub spec fn cover_every_loop(scene: Scene, loops: [List<FeedId>]) -> Bool {
  (every shown in loops { is_loop(scene, shown) }) and every path: List<FeedId> {
    if is_loop(scene, path) {
      every id in path { is_shown(loops, id) }
    }
  }
}

// A few crossed sends can make millions of loops, so this only lists a loop if it has a feed that
// no earlier one has. A loop counts even if no source feeds it, since noise will set it off.
pub fn find(scene: Scene) -> List<List<FeedId>> {
  claim cover_every_loop(scene, result)

  var loops = List<List<FeedId>>(), is_listed = List.filled(scene.feeds.size, false)
  for id in 0..scene.feeds.size {
    invariant every other, flag in is_listed {
      if flag { is_shown(loops, other) }
    }

    invariant every other in 0..id { is_listed[other] or is_on_no_loop(scene, other) }

    if is_listed[id] { continue }
    found = find_through(scene, id) else continue
    mark(edit is_listed, found)
    loops.push(found)
  }

  loops
}

fn mark(edit flags: List<Bool>, ids: [FeedId]) {
  require ids.all(id => id < flags.size)
  claim flags.size == (old flags).size
  claim every id, flag in flags { flag == ((old flags)[id] or ids.has(id)) }

  for id in ids { flags[id] = true }
}

spec fn is_on_no_loop(scene: Scene, id: FeedId) -> Bool {
  every path: List<FeedId> {
    if is_loop(scene, path) { not path.has(id) }
  }
}

// Returns a shortest loop that begins with this feed.
fn find_through(scene: Scene, id: FeedId) -> List<FeedId>? {
  require id < scene.feeds.size
  claim if result is some(path) { is_loop(scene, path) and path[0] == id }
  claim if result is none { is_on_no_loop(scene, id) }

  if not scene.is_open(id) { return none }
  feed = scene.feeds[id]
  way_back = paths.find(scene, feed.to, feed.from) else {
    prove every path: List<FeedId> {
      if is_loop(scene, path) { not path.has(id) }
    } by {
      if path.find(id) is some(at) { rest_leads_back(scene, path, at) }
    }

    return none
  }

  [id] + way_back
}

// The rest of a loop leads from the end of any of its feeds back to that feed's start.
proof fn rest_leads_back(scene: Scene, path: [FeedId], at: Size) {
  require is_loop(scene, path) and at < path.size
  claim is_open_path(
    scene,
    path[at + 1..] + path[..at],
    scene.feeds[path[at]].to,
    scene.feeds[path[at]].from,
  )
}
