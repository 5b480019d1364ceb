// Chooses the path to open for a voice that isn't heard: the one with the fewest risky controls,
// and of those, the one with the fewest closed controls.
//
// A group's control counts once, so what a feed costs depends on what has been opened before it.
// The search therefore keeps several ways to each place, and not just the cheapest.
import ./scenes { Control, FeedId, PlaceId, Scene, Scope }
import ./wiring { is_wired, is_wired_path }

// Each shared control can double the number of ways. With more than this many of them, only the
// few cheapest ways to each place are kept. README.md gives this limit.
const most_shared = 8
const few_ways = 16

// The chosen path from one source to each place, if any is wired.
pub type Paths = List<List<FeedId>?>

pub spec fn is_path_if_wired(
  scene: Scene,
  scope: Scope,
  from: PlaceId,
  to: PlaceId,
  found: List<FeedId>?,
) -> Bool {
  if found is some(path) {
    is_wired_path(scene, path, from, to, scope)
  } else {
    not is_wired(scene, from, to, scope)
  }
}

pub spec fn lead_from(scene: Scene, scope: Scope, from: PlaceId, paths: Paths) -> Bool {
  every to, found in paths { is_path_if_wired(scene, scope, from, to, found) }
}

pub spec fn lead_from_each(scene: Scene, scope: Scope, by_source: Map<PlaceId, Paths>) -> Bool {
  every from, paths in by_source { lead_from(scene, scope, from, paths) }
}

// A closed control is shared if a path could meet it twice. Each has a bit, while the bits last.
data Toll { unshared: Int = 0, shared: u64 = 0 }

// What it costs to open each feed of a scene. A closed control costs 1, and a risky one `penalty`
// more, which is more than all of the closed controls together.
type Tolls { by_feed: List<Toll>, penalty: Int, risky_bits: u64, most_ways: Int }

fn Tolls.new(scene: Scene, scope: Scope, risky: Set<Control>) -> Tolls {
  shared = find_shared(scene, scope)
  penalty = 1 + List.filled_by(scene.feeds.size, id => scene.closed_controls(id).size).sum()
  var risky_bits: u64 = 0
  for bit, control in shared.first_items(64) {
    if risky.has(control) { risky_bits |= u64(1) << bit }
  }

  by_feed = List.filled_by(scene.feeds.size, id => {
    var toll = Toll {}
    for control in scene.closed_controls(id) {
      if shared.first_items(64).find(control) is some(bit) {
        toll.shared |= u64(1) << bit
      } else {
        toll.unshared += if risky.has(control) { 1 + penalty } else { 1 }
      }
    }

    toll
  })

  most_ways = if shared.size <= most_shared { 1 << shared.size } else { few_ways }
  Tolls { by_feed, penalty, risky_bits, most_ways }
}

// The closed controls of each group that has one member wired to another.
fn find_shared(scene: Scene, scope: Scope) -> List<Control> {
  closed = List.filled_by(scene.places.size, place => scene.closed_at(place))
  var shared = Set<Control>()
  for first, controls in closed {
    if controls.is_empty() { continue }
    for second, is_reached in wiring.reached(scene, first, scope) {
      if is_reached and second != first {
        shared.extend(controls.filter(control => closed[second].has(control)))
      }
    }
  }

  shared.keys()
}

// What a path has cost so far, and the shared controls that it has paid for.
data Bill { total: Int = 0, paid: u64 = 0 }

// What a bill would come to if it paid for these shared controls too.
fn Tolls.total_with(self, bill: Bill, shared: u64) -> Int {
  unpaid = shared & ~bill.paid
  bill.total + unpaid.count_ones() + (unpaid & @risky_bits).count_ones() * @penalty
}

fn Tolls.charge(self, bill: Bill, feed: FeedId) -> Bill {
  toll = @by_feed[feed]
  Bill { total: @total_with(bill, toll.shared) + toll.unshared, paid: bill.paid | toll.shared }
}

data Way { path: List<FeedId>, bill: Bill }

// A way that goes one feed further than the way `rank` to that feed's start.
data Step { feed: FeedId, rank: Size, length: Size, bill: Bill }

// No two steps tie, so the same files always give the same path.
fn comes_before(a: Step, b: Step) -> Bool {
  (a.bill.total, a.length, a.feed, a.rank) < (b.bill.total, b.length, b.feed, b.rank)
}

// Another way to a place is no use if a known one could pay for all of its shared controls too, and
// still cost no more. Only the cheapest few are tried, since trying them all can take minutes.
fn Tolls.is_worth_keeping(self, known: [Way], bill: Bill) -> Bool {
  known.size < @most_ways
    and known.first_items(few_ways).all(way => @total_with(way.bill, bill.paid) > bill.total)
}

// Returns the chosen paths from each of these sources, of those within a scope.
pub fn find(
  scene: Scene,
  scope: Scope,
  sources: [PlaceId],
  risky: Set<Control>,
) -> Map<PlaceId, Paths> {
  claim lead_from_each(scene, scope, result)

  var by_source = Map<PlaceId, Paths>()
  tolls = Tolls(scene, scope, risky)
  for source in sources { by_source[source] = find_from(scene, scope, tolls, source) }
  by_source
}

fn find_from(scene: Scene, scope: Scope, tolls: Tolls, from: PlaceId) -> Paths {
  require from < scene.places.size
  claim lead_from(scene, scope, from, result)

  reached = wiring.reached(scene, from, scope)
  ways = search(scene, scope, tolls, from, reached.count(is_reached => is_reached))
  var paths: Paths = []
  for to, is_reached in reached {
    paths.push(if is_reached { ways[to][0].path } else { none })
  }

  paths
}

spec fn are_wired(scene: Scene, scope: Scope, from: PlaceId, ways: [List<Way>]) -> Bool {
  every to, known in ways {
    every way in known { is_wired_path(scene, way.path, from, to, scope) }
  }
}

// Returns the ways to each place, cheapest first. It stops once it has got to `place_count` places.
fn search(
  scene: Scene,
  scope: Scope,
  tolls: Tolls,
  from: PlaceId,
  place_count: Int,
) -> List<List<Way>> {
  claim are_wired(scene, scope, from, result)

  var ways = List.filled(scene.places.size, List<Way>()), frontier = Frontier {}
  ways[from].push(Way { path: [], bill: Bill {} })
  frontier.go_on(scene, scope, tolls, ways, from)
  var places_left = place_count - 1
  while places_left > 0 {
    step = frontier.steps.pop(comes_before) else panic("a wired place is left")
    to = scene.feeds[step.feed].to
    is_stale = frontier.cheapest[(to, step.bill.paid)] < step.bill.total
    if is_stale or not tolls.is_worth_keeping(ways[to], step.bill) { continue }
    if ways[to].is_empty() { places_left -= 1 }
    keep(edit ways, scene, scope, from, step)
    frontier.go_on(scene, scope, tolls, ways, to)
  }

  ways
}

fn keep(edit ways: List<List<Way>>, scene: Scene, scope: Scope, from: PlaceId, step: Step) {
  require scene.admits(scope, scene.feeds[step.feed].to)
  proved require are_wired(scene, scope, from, ways)
  claim are_wired(scene, scope, from, ways)

  feed = scene.feeds[step.feed]
  before = ways[feed.from][step.rank].path
  path = before + [step.feed]
  ways[feed.to].push(Way { path, bill: step.bill })
}

// The steps that are still to be tried, and the lowest total of any step so far, by the place that
// it leads to and the shared controls that it has paid for.
type Frontier { steps: Heap<Step> = Heap(), cheapest: Map<(PlaceId, u64), Int> = Map() }

// Adds the steps that go on from the newest way to a place.
fn Frontier.go_on(
  edit self,
  scene: Scene,
  scope: Scope,
  tolls: Tolls,
  ways: [List<Way>],
  place: PlaceId,
) {
  rank = ways[place].size - 1
  way = ways[place][rank]
  for feed in scene.leaving[place] {
    to = scene.feeds[feed].to
    if not scene.admits(scope, to) { continue }
    bill = tolls.charge(way.bill, feed)
    if @cheapest.get((to, bill.paid)) is some(total) and total <= bill.total { continue }
    if tolls.is_worth_keeping(ways[to], bill) {
      @cheapest[(to, bill.paid)] = bill.total
      @steps.push(Step { feed, rank, length: way.path.size + 1, bill }, comes_before)
    }
  }
}
