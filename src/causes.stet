// Names the point where a wanted signal stops, or an unwanted one gets through.
import ./blocked_paths { Paths }
import ./checks { Voice, is_heard }
import ./losses
import ./paths { is_open_path }
import ./rigs { Rig }
import ./risks { Secret }
import ./scenes { Control, Feed, FeedId, PlaceId, Scene }
import ./sheets { Sheet }
import ./wiring { has_feed, is_wired, is_wired_path }

pub type Stop =
  // The signal gets as far as the first of these controls. Opening them all opens `path`, and
  // makes `leaks`, which are only looked for if the output must hear the source.
  | closed(path: List<FeedId>, controls: List<Control>, leaks: List<Voice>)
  // No cable or send could carry it, whatever was opened. The gap is between these two ends.
  | unwired(source_end: End, output_end: End)

// Where the cables from a source, or back from an output, come to the mixer, branch or run out.
// `neighbors` are the places that lie one feed further on.
pub data End { place: PlaceId, neighbors: List<PlaceId> }

type Direction = forward | backward

// The place that a feed is followed from, and the one that it's followed to.
fn Direction.ends(self, feed: Feed) -> (PlaceId, PlaceId) {
  if self is :forward { (feed.from, feed.to) } else { (feed.to, feed.from) }
}

// Whether `controls` are all of the closed controls that a path goes through, and no others.
pub spec fn are_closed_along(scene: Scene, controls: [Control], path: [FeedId]) -> Bool {
  every control: Control {
    controls.has(control)
      == (scene.is_closed(control) and any id in path { scene.goes_through(id, control) })
  }
}

// Whether a source's sound gets to the feed of `path` that a control is on.
pub spec fn gets_as_far_as(scene: Scene, path: [FeedId], control: Control) -> Bool {
  any at, id in path {
    scene.goes_through(id, control) and every i in 0..at { scene.carries(path[i]) }
  }
}

// Whether a stop is really why an output doesn't hear a source.
pub spec fn is_real_stop(scene: Scene, source: PlaceId, output: PlaceId, stop: Stop) -> Bool {
  match stop {
    :closed(path, controls, _) => is_wired_path(scene, path, source, output)
      and are_closed_along(scene, controls, path)
      and controls.size > 0
      and gets_as_far_as(scene, path, controls[0])
    :unwired(near, far) => is_wired(scene, source, near.place)
      and is_wired(scene, far.place, output)
      and not is_wired(scene, source, output)
      and not is_wired(scene, near.place, far.place)
      and every place: PlaceId {
        near.neighbors.has(place) == has_feed(scene, near.place, place)
          and far.neighbors.has(place) == has_feed(scene, place, far.place)
      }
  }
}

// Whether a stop lists exactly the new leaks that opening its controls would make.
pub spec fn warns_exactly(rig: Rig, scene: Scene, sheet: Sheet, stop: Stop) -> Bool {
  if stop is :closed(_, controls, leaks) {
    risks.are_exact(rig, scene, sheet, controls, leaks)
  } else {
    true
  }
}

// What it takes to explain the stops of some sources, worked out once for them all.
pub data Survey { secrets: List<Secret>, chosen: Map<PlaceId, Paths> }

pub spec fn Survey.is_of(self, rig: Rig, scene: Scene, sheet: Sheet) -> Bool {
  risks.are_all_secrets(rig, scene, sheet, @secrets)
    and blocked_paths.lead_from_each(scene, @chosen)
}

pub fn survey(rig: Rig, scene: Scene, sheet: Sheet, sources: [PlaceId]) -> Survey {
  claim result.is_of(rig, scene, sheet)

  secrets = risks.find_secrets(rig, scene, sheet)
  if sources.is_empty() { return Survey { secrets, chosen: Map() } }
  chosen = blocked_paths.find(scene, sources, risks.find_risky(scene, secrets))
  Survey { secrets, chosen }
}

// Explains why an output doesn't hear one of the sources that were surveyed.
pub fn find_stop(
  rig: Rig,
  scene: Scene,
  sheet: Sheet,
  surveyed: Survey,
  source: PlaceId,
  output: PlaceId,
) -> Stop {
  proved require surveyed.is_of(rig, scene, sheet)
  claim is_heard(scene, source, output) or is_real_stop(scene, source, output, result)
  claim if sheet.wish(source, output) == :wanted { warns_exactly(rig, scene, sheet, result) }

  // Only a trace asks about a voice that isn't wanted, and nobody is being told to open its path.
  is_wanted = sheet.wish(source, output) == :wanted
  found = if is_wanted {
    surveyed.chosen[source][output]
  } else {
    blocked_paths.find(scene, [source], Set())[source][output]
  }

  path = found else {
    near = find_end(rig, scene, source, :forward)
    far = find_end(rig, scene, output, :backward)
    proof wiring.wires_join(scene, source, near.place, far.place)
    return :unwired(near, far)
  }

  controls = closed_along(scene, path)
  leaks: List<Voice> = if is_wanted {
    risks.find_new_leaks(scene, surveyed.secrets, controls)
  } else {
    []
  }

  :closed(path, controls, leaks)
}

// The closed controls on a path, each once, in the order that the signal meets them.
fn closed_along(scene: Scene, path: [FeedId]) -> List<Control> {
  claim are_closed_along(scene, result, path)
  claim if result.size > 0 {
    gets_as_far_as(scene, path, result[0])
  } else {
    every id in path { scene.carries(id) }
  }

  var controls = List<Control>()
  for id in path {
    controls.append(scene.closed_controls(id).filter(control => not controls.has(control)))
  }

  controls
}

// The harm: a volunteer opens every control that was named, and the voice still isn't heard.
pub proof fn opening_the_named_controls_brings_the_voice_back(
  before: Scene,
  after: Scene,
  source: PlaceId,
  output: PlaceId,
  path: List<FeedId>,
  named: List<Control>,
  leaks: List<Voice>,
) {
  require is_real_stop(before, source, output, :closed(path, named, leaks))
  require checks.are_wired_alike(before, after)
  require every control: Control {
    if after.is_closed(control) { before.is_closed(control) and not named.has(control) }
  }

  claim is_open_path(after, path, source, output)
}

fn find_end(rig: Rig, scene: Scene, start: PlaceId, direction: Direction) -> End {
  claim if direction is :forward {
    is_wired(scene, start, result.place)
  } else {
    is_wired(scene, result.place, start)
  }

  claim every place: PlaceId {
    result.neighbors.has(place)
      == any feed in scene.feeds { direction.ends(feed) == (result.place, place) }
  }

  proof wiring.a_path_is_wired(scene, wiring.Route { feeds: [] }, start, start)
  var place = start, visited = Set.of([start])
  loop {
    invariant if direction is :forward {
      is_wired(scene, start, place)
    } else {
      is_wired(scene, place, start)
    }

    neighbors = find_neighbors(scene, place, direction)
    [next] = neighbors else return End { place, neighbors }
    is_over = rig.items[place].kind.is_strip() or rig.items[next].kind is :source | :output
    if is_over or not visited.add(next) { return End { place, neighbors } }
    proof wiring.wires_join(scene, start, place, next)
    proof wiring.wires_join(scene, next, place, start)
    proof wiring.a_feed_is_a_path(scene, place, next)
    proof wiring.a_feed_is_a_path(scene, next, place)
    place = next
  }
}

fn find_neighbors(scene: Scene, place: PlaceId, direction: Direction) -> List<PlaceId> {
  claim every other: PlaceId {
    result.has(other) == any feed in scene.feeds { direction.ends(feed) == (place, other) }
  }

  var neighbors = List<PlaceId>()
  for feed in scene.feeds {
    (here, there) = direction.ends(feed)
    if here == place { neighbors.push_unique(there) }
  }

  neighbors
}

// The feed to close for a leak, and what closing it would lose.
pub data Opening { feed: FeedId, lost: List<Voice> }

// Whether an opening is on the leak's path, has exactly its losses, and has none unless every feed
// of that path would lose a voice.
pub spec fn is_right_opening(
  rig: Rig,
  scene: Scene,
  sheet: Sheet,
  leak: [FeedId],
  opening: Opening,
) -> Bool {
  leak.has(opening.feed)
    and losses.are_exact(rig, scene, sheet, opening.feed, opening.lost)
    and (opening.lost.is_empty() or every id in leak {
      any loss: Voice { losses.is_lost(scene, sheet, id, loss) }
    })
}

pub fn find_opening(
  rig: Rig,
  scene: Scene,
  sheet: Sheet,
  source: PlaceId,
  leak: [FeedId],
  lost: [List<Voice>],
) -> Opening {
  proved require losses.cover_every_feed(rig, scene, sheet, lost)
  proved require every id in leak { scene.carries(id) }
  claim is_right_opening(rig, scene, sheet, leak, result)

  meant_for = rig.places_of(:output).filter(output => sheet.is_meant_for(source, output))
  feed = choose_feed(rig, scene, leak, meant_for, lost)
  prove every id in leak {
    lost[id].is_empty() or losses.is_lost(scene, sheet, id, lost[id][0])
  }

  Opening { feed, lost: lost[feed] }
}

// The harm: a volunteer closes the point, and a voice goes that nobody was warned of.
pub proof fn closing_an_opening_loses_only_what_it_lists(
  rig: Rig,
  before: Scene,
  after: Scene,
  sheet: Sheet,
  leak: List<FeedId>,
  opening: Opening,
  voice: Voice,
) {
  require is_right_opening(rig, before, sheet, leak, opening)
  require checks.are_wired_alike(before, after)
  require every id: FeedId {
    id == opening.feed or after.carries(id) == before.carries(id)
  }

  require rig.is_a(voice.source, :source) and rig.is_a(voice.output, :output)
  require sheet.wish(voice.source, voice.output) is some(:wanted | :allowed)
  require is_heard(before, voice.source, voice.output)
  claim is_heard(after, voice.source, voice.output) or opening.lost.has(voice)

  prove every path: List<FeedId> {
    if is_open_path(before, path, voice.source, voice.output) and not path.has(opening.feed) {
      is_open_path(after, path, voice.source, voice.output)
    }
  }
}

// A leak's wrong turn, unless closing that would lose a voice and closing another feed of the leak
// wouldn't.
fn choose_feed(
  rig: Rig,
  scene: Scene,
  leak: [FeedId],
  meant_for: [PlaceId],
  lost: [List<Voice>],
) -> FeedId {
  claim leak.has(result)
  claim every id in leak {
    if id < lost.size and lost[id].is_empty() { lost[result].is_empty() }
  }

  wrong_turn = find_wrong_turn(rig, scene, leak, meant_for)
  if lost[wrong_turn].is_empty() { return wrong_turn }
  likeliest_mistake(rig, scene, leak.filter(id => lost[id].is_empty())) else wrong_turn
}

// The feed where a leak leaves the way to all of the outputs that its source is `meant_for`.
fn find_wrong_turn(rig: Rig, scene: Scene, leak: [FeedId], meant_for: [PlaceId]) -> FeedId {
  astray = leak.filter(id => {
    meant_for.all(output => paths.find(scene, scene.feeds[id].to, output) is none)
  })

  likeliest_mistake(rig, scene, astray)
    else panic("a leak ends at an output that it isn't meant for")
}

// A feed from a channel or a bus is likelier to be the mistake than the microphone's own cable.
fn likeliest_mistake(rig: Rig, scene: Scene, feeds: [FeedId]) -> FeedId? {
  feeds.first_where(id => rig.items[scene.feeds[id].from].kind.is_strip()) else feeds.first()
}

// The closed controls that an open feed is tapped before. Whoever closed them may think that they
// have silenced it.
pub fn bypassed_controls(scene: Scene, open_feed: FeedId) -> List<Control> {
  scene.closed_at(scene.feeds[open_feed].from)
}
