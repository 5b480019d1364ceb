// Names the point where a wanted signal stops, or an unwanted one gets through.
import graph
import ./losses { Loss }
import ./paths
import ./rigs { Rig }
import ./scenes { Control, FeedId, PlaceId, Scene }

pub type Stop =
  // The signal gets as far as the first of these controls. Opening them all opens `path`.
  | closed(path: List<FeedId>, controls: List<Control>)
  // No cable or send could carry it, whatever was opened. The gap is between these two ends.
  | unwired(source_end: End, output_end: End)

// Where the cables from a source, or back from an output, come to the mixer, branch or run out.
// `neighbors` are the places that lie one feed further on.
pub data End { place: PlaceId, neighbors: List<PlaceId> }

// Explains why an output doesn't hear a source. Of several closed paths, it takes the one with the
// fewest controls to open.
pub fn find_stop(rig: Rig, scene: Scene, source: PlaceId, output: PlaceId) -> Stop {
  forward: List<(Int, Int)> = scene.feeds.map(feed => (Int(feed.from), Int(feed.to)))
  network = graph.Network.from_edges(scene.places.size, forward)
    else panic("a scene's feeds join its own places")
  costs = List.filled_by(scene.feeds.size, id => u32(scene.closed_controls(id).size))
  nearest = network.shortest_path(source, output, costs) else {
    backward = forward.map(((from, to)) => (to, from))
    return :unwired(find_end(rig, forward, source), find_end(rig, backward, output))
  }

  path = nearest.edges.map(id => FeedId(id))
  :closed(path, distinct_items(path.flat_map(id => scene.closed_controls(id))))
}

fn find_end(rig: Rig, links: [(Int, Int)], start: PlaceId) -> End {
  var place = start, visited = Set.of([start])
  loop {
    neighbors = distinct_items(links.filter(link => link.0 == place).map(link => PlaceId(link.1)))
    [next] = neighbors else return End { place, neighbors }
    is_over = rig.items[place].kind.is_strip() or rig.items[next].kind is :source | :output
    if is_over or not visited.add(next) { return End { place, neighbors } }
    place = next
  }
}

// The feed to close for a leak. That's its wrong turn, unless closing that would lose a voice and
// closing another feed of the leak wouldn't. `lost` is from `losses.by_feed`.
pub fn find_opening(
  rig: Rig,
  scene: Scene,
  leak: [FeedId],
  meant_for: [PlaceId],
  lost: [List<Loss>],
) -> FeedId {
  claim leak.has(result)
  claim every id in leak {
    if id < lost.size and lost[id].is_empty() { lost[result].is_empty() }
  }

  wrong_turn = find_wrong_turn(rig, scene, leak, meant_for)
  if lost[wrong_turn].is_empty() { return wrong_turn }
  likeliest_mistake(rig, scene, leak.filter(id => lost[id].is_empty())) else wrong_turn
}

// The feed where a leak leaves the way to all of the outputs that its source is `meant_for`.
fn find_wrong_turn(rig: Rig, scene: Scene, leak: [FeedId], meant_for: [PlaceId]) -> FeedId {
  astray = leak.filter(id => {
    meant_for.all(output => paths.find(scene, scene.feeds[id].to, output) is none)
  })

  likeliest_mistake(rig, scene, astray)
    else panic("a leak ends at an output that it isn't meant for")
}

// A feed from a channel or a bus is likelier to be the mistake than the microphone's own cable.
fn likeliest_mistake(rig: Rig, scene: Scene, feeds: [FeedId]) -> FeedId? {
  feeds.first_where(id => rig.items[scene.feeds[id].from].kind.is_strip()) else feeds.first()
}

// The closed controls that an open feed is tapped before. Whoever closed them may think that they
// have silenced it.
pub fn bypassed_controls(scene: Scene, open_feed: FeedId) -> List<Control> {
  scene.controls_before(scene.feeds[open_feed].from, :post_fader)
    .filter(control => scene.level(control) is :off)
}

fn distinct_items<T: Key + Copy + Owned>(items: [T]) -> List<T> { Set.of(items).keys() }
