// Finds the open paths that return to their own start, and whether opening controls would add one.
import ./paths { is_open_path_with, is_reached_with }
import ./scene_changes { are_wired_alike }
import ./scenes { Control, FeedId, PlaceId, Scene }
import ./wiring { Route, is_wired }

pub spec fn is_loop(scene: Scene, path: [FeedId]) -> Bool { is_loop_with(scene, path, []) }

spec fn is_loop_with(scene: Scene, path: [FeedId], opened: [Control]) -> Bool {
  path.size > 0
    and path[0] < scene.feeds.size
    and is_open_path_with(scene, path, scene.feeds[path[0]].from, scene.feeds[path[0]].from, opened)
}

pub spec fn is_shown(loops: [List<FeedId>], id: FeedId) -> Bool {
  any shown in loops { shown.has(id) }
}

// Whether `loops` has only real loops, and shows each feed of every loop in the scene.
pub spec fn cover_every_loop(scene: Scene, loops: [List<FeedId>]) -> Bool {
  (every shown in loops { is_loop(scene, shown) }) and every path: List<FeedId> {
    if is_loop(scene, path) {
      every id in path { is_shown(loops, id) }
    }
  }
}

// A few crossed sends can make millions of loops, so this only lists a loop if it has a feed that
// no earlier one has. A loop counts even if no source feeds it, since noise will set it off.
pub fn find(scene: Scene) -> List<List<FeedId>> {
  claim cover_every_loop(scene, result)

  var loops = List<List<FeedId>>(), is_listed = List.filled(scene.feeds.size, false)
  for id in 0..scene.feeds.size {
    invariant every other, flag in is_listed {
      if flag { is_shown(loops, other) }
    }

    invariant every other in 0..id { is_listed[other] or is_on_no_loop(scene, other) }

    if is_listed[id] { continue }
    found = find_through(scene, id) else continue
    mark(edit is_listed, found)
    loops.push(found)
  }

  loops
}

fn mark(edit flags: List<Bool>, ids: [FeedId]) {
  require ids.all(id => id < flags.size)
  claim flags.size == (old flags).size
  claim every id, flag in flags { flag == ((old flags)[id] or ids.has(id)) }

  for id in ids { flags[id] = true }
}

spec fn is_on_no_loop(scene: Scene, id: FeedId) -> Bool {
  every path: List<FeedId> {
    if is_loop(scene, path) { not path.has(id) }
  }
}

// Returns a shortest loop that begins with this feed.
fn find_through(scene: Scene, id: FeedId) -> List<FeedId>? {
  require id < scene.feeds.size
  claim if result is some(path) { is_loop(scene, path) and path[0] == id }
  claim if result is none { is_on_no_loop(scene, id) }

  if not scene.is_open(id) { return none }
  feed = scene.feeds[id]
  way_back = paths.find(scene, feed.to, feed.from) else {
    prove every path: List<FeedId> {
      if is_loop(scene, path) { not path.has(id) }
    } by {
      if path.find(id) is some(at) { rest_leads_back(scene, path, at, []) }
    }

    return none
  }

  [id] + way_back
}

// The rest of a loop leads from the end of any of its feeds back to that feed's start.
proof fn rest_leads_back(scene: Scene, path: [FeedId], at: Size, opened: [Control]) {
  require is_loop_with(scene, path, opened) and at < path.size
  claim is_open_path_with(
    scene,
    path[at + 1..] + path[..at],
    scene.feeds[path[at]].to,
    scene.feeds[path[at]].from,
    opened,
  )
}

spec fn is_new_loop(scene: Scene, path: [FeedId], opened: [Control]) -> Bool {
  is_loop_with(scene, path, opened) and not is_loop(scene, path)
}

// A break is a closed feed on a ring of cables and sends. Every new loop goes through one.
spec fn is_break(scene: Scene, id: FeedId) -> Bool {
  id < scene.feeds.size
    and not scene.carries(id)
    and is_wired(scene, scene.feeds[id].to, scene.feeds[id].from, :wet_or_dry)
}

// The breaks that lead into each place.
pub type Breaks = List<List<FeedId>>

pub spec fn are_all_breaks(scene: Scene, breaks: Breaks) -> Bool {
  breaks.size == scene.places.size and every place, ids in breaks {
    every id: FeedId {
      ids.has(id) == (is_break(scene, id) and scene.feeds[id].to == place)
    }
  }
}

// A scene can have thousands of missing voices, so this is worked out once for them all.
pub fn find_breaks(scene: Scene) -> Breaks {
  claim are_all_breaks(scene, result)

  var closed = List.filled(scene.places.size, List<FeedId>())
  for id, feed in scene.feeds {
    invariant every place, ids in closed {
      every other: FeedId {
        ids.has(other)
          == (other < id and not scene.carries(other) and scene.feeds[other].to == place)
      }
    }

    if not scene.is_open(id) { closed[feed.to].push(id) }
  }

  List.filled_by(closed.size, place => keep_on_rings(scene, place, closed[place]))
}

fn keep_on_rings(scene: Scene, place: PlaceId, entering: [FeedId]) -> List<FeedId> {
  claim every id: FeedId {
    result.has(id)
      == (entering.has(id)
        and id < scene.feeds.size
        and is_wired(scene, place, scene.feeds[id].from, :wet_or_dry))
  }

  if entering.is_empty() { return [] }
  reached = wiring.reached(scene, place, :wet_or_dry)
  entering.filter(id => reached[scene.feeds[id].from])
}

// Whether opening some controls mends a break, and leaves an open way back to its start.
spec fn mends(scene: Scene, id: FeedId, opened: [Control]) -> Bool {
  scene.is_open_spec(id, opened)
    and is_reached_with(scene, scene.feeds[id].to, scene.feeds[id].from, opened)
}

// Whether opening these controls together would open a loop that isn't open now.
pub spec fn adds_a_loop_spec(scene: Scene, opened: [Control]) -> Bool {
  any path: List<FeedId> { is_new_loop(scene, path, opened) }
}

pub fn adds_a_loop(scene: Scene, breaks: Breaks, opened: [Control]) -> Bool {
  proved require are_all_breaks(scene, breaks)
  claim result == adds_a_loop_spec(scene, opened)

  for place, ids in breaks {
    invariant every id: FeedId {
      if is_break(scene, id) and scene.feeds[id].to < place { not mends(scene, id, opened) }
    }

    if find_mended(scene, place, ids, opened) is some(found) {
      prove is_new_loop(scene, found, opened)
      return true
    }
  }

  prove every path: List<FeedId> { not is_new_loop(scene, path, opened) } by {
    new_loops_mend_a_break(scene, path, opened)
  }

  false
}

// The harms: a volunteer opens the controls, and gets feedback that nobody was warned of, or holds
// back for a loop that wouldn't open.
pub proof fn opening_controls_makes_a_new_loop_exactly_when_foreseen(
  before: Scene,
  after: Scene,
  opened: List<Control>,
) {
  require are_wired_alike(before, after)
  require every control: Control {
    after.is_closed(control) == (before.is_closed(control) and not opened.has(control))
  }

  claim adds_a_loop_spec(before, opened)
    == any path: List<FeedId> { is_loop(after, path) and not is_loop(before, path) }

  prove every id: FeedId { after.carries(id) == before.is_open_spec(id, opened) }
}

// Returns a loop that would be open through one of the feeds into a place, with one search for all.
fn find_mended(
  scene: Scene,
  place: PlaceId,
  entering: [FeedId],
  opened: [Control],
) -> List<FeedId>? {
  proved require every id in entering { id < scene.feeds.size and scene.feeds[id].to == place }
  claim if result is some(path) { is_loop_with(scene, path, opened) and entering.has(path[0]) }
  claim if result is none {
    every id in entering { not mends(scene, id, opened) }
  }

  open = entering.filter(id => scene.is_open(id, opened))
  if open.is_empty() { return none }
  reached = paths.find_reached(scene, place, open.map(id => scene.feeds[id].from), opened)
  id = try open.first_where(each => reached.has(scene.feeds[each].from))
  way_back = try paths.find(scene, place, scene.feeds[id].from, opened: opened)
  [id] + way_back
}

proof fn new_loops_mend_a_break(scene: Scene, path: List<FeedId>, opened: [Control]) {
  claim if is_new_loop(scene, path, opened) {
    any id in path { is_break(scene, id) and mends(scene, id, opened) }
  }

  if is_new_loop(scene, path, opened) and path.find_where(id => not scene.carries(id)) is some(at) {
    rest_leads_back(scene, path, at, opened)
    feed = scene.feeds[path[at]]
    wiring.a_path_is_wired(
      scene,
      Route { feeds: path[at + 1..] + path[..at] },
      feed.to,
      feed.from,
      :wet_or_dry,
    )
  }
}
