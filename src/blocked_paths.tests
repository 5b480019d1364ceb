import random
import ./scenes { Controls, Feed, Group, Place, Tap }

fn muted_groups(count: Int) -> List<Group> {
  List.filled(count, Group { name: "", controls: Controls { is_muted: true } })
}

fn to_open(scene: Scene, path: [FeedId]) -> List<Control> {
  Set.of(path.flat_map(id => scene.closed_controls(id))).keys()
}

fn chosen_to_open(scene: Scene, to: PlaceId, risky: Set<Control> = Set()) -> List<Control> {
  to_open(scene, find(scene, :wet_or_dry, [0], risky)[0][to] else panic("it's wired"))
}

// Each rung can be passed by a closed send, or by unmuting a group of its own. The last strip is in
// all of the groups, so the sends are never needed, but no search can tell that until the end.
fn ladder(rungs: Size) -> Scene {
  var places = List<Place>(), feeds = List<Feed>()
  for rung in 0..rungs {
    places.push(Place { name: "", groups: [rung] })
    feeds.push(Feed { from: rung, to: rung + 1, tap: :pre_mute, carrier: :send(:off) })
    feeds.push(Feed { from: rung, to: rung + 1 })
  }

  places.push(Place { name: "", groups: List.filled_by(rungs, rung => Size(rung)) })
  places.push(Place { name: "" })
  feeds.push(Feed { from: rungs, to: rungs + 1 })
  Scene(places, muted_groups(rungs), feeds)
}

test "the count is exact up to the limit, even where every mix of groups has to be tried" {
  rungs = each(1..=8)
  expect chosen_to_open(ladder(rungs), rungs + 1).size == rungs
}

test "far beyond the limit, a path is still found" {
  rungs = each(9, 64, 65, 200)
  expect chosen_to_open(ladder(rungs), rungs + 1).size <= 2 * rungs
}

test "a group only counts toward the limit if one of its members is wired to another" {
  places = [
    Place { name: "", groups: [0, 1] },
    Place { name: "", groups: [0, 2] },
    Place { name: "", groups: [1] },
  ]

  feeds = [Feed { from: 0, to: 1 }, Feed { from: 1, to: 0 }]
  expect find_shared(Scene(places, muted_groups(3), feeds), :wet_or_dry) == [:group_mute(0)]
}

const tangle_size = 10

// Strips in a row, each with feeds to the next and to a few others, in many muted groups.
fn tangle(edit rng: random.Rng, group_count: Size) -> Scene {
  var places = List<Place>(), feeds = List<Feed>()
  for from in 0..tangle_size {
    groups = List.filled_by(group_count, id => Size(id)).filter(_ => rng.below(4) == 0)
    places.push(Place { name: "", controls: Controls { is_muted: rng.below(6) == 0 }, groups })
    for to in [from + 1, from + rng.below(3), rng.below(from + 3)] {
      level = if rng.below(3) == 0 { scenes.Level.off } else { scenes.unity }
      if to < tangle_size {
        feeds.push(Feed { from, to, tap: Tap.all[rng.below(3)], carrier: :send(level) })
      }
    }
  }

  Scene(places, muted_groups(group_count), feeds)
}

fn all_paths(
  scene: Scene,
  from: PlaceId,
  to: PlaceId,
  visited: [PlaceId] = [],
) -> List<List<FeedId>> {
  if from == to { return [[]] }
  if visited.has(from) { return [] }
  scene.leaving[from].flat_map(id => {
    all_paths(scene, scene.feeds[id].to, to, visited + [from]).map(rest => [id] + rest)
  })
}

fn some_controls(edit rng: random.Rng, scene: Scene) -> Set<Control> {
  closed = to_open(scene, List.filled_by(scene.feeds.size, id => Size(id)))
  Set.of(closed.filter(_ => rng.below(4) == 0))
}

fn counts(controls: [Control], risky: Set<Control>) -> (Int, Int) {
  (controls.count(control => risky.has(control)), controls.size)
}

test "no path has fewer risky controls, or as few and fewer in all" (seed: u64, has_risks: Bool) {
  var rng = random.new(seed)
  scene = tangle(edit rng, 8)
  risky = if has_risks { some_controls(edit rng, scene) } else { Set<Control>() }
  for to in 0..tangle_size {
    expect all_paths(scene, 0, to).map(path => counts(to_open(scene, path), risky)).min()
      == counts(chosen_to_open(scene, to, risky), risky)
  }
}

test "beyond the limit, a path with no risky control is still chosen if there is one" (seed: u64) {
  var rng = random.new(seed)
  scene = tangle(edit rng, 9 + rng.below(100))
  risky = some_controls(edit rng, scene).filter(_ => rng.below(5) == 0)
  for to in 0..tangle_size {
    expect all_paths(scene, 0, to).any(path => counts(to_open(scene, path), risky).0 == 0)
      == (counts(chosen_to_open(scene, to, risky), risky).0 == 0)
  }
}
