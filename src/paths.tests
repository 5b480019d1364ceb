import ./scenes { Feed, Place }

type Spot = Int where 0 <= it < 5
data Wire { from: Spot, to: Spot, is_on: Bool = true }

fn wired(wires: [Wire]) -> Scene {
  feeds = wires.map(wire => {
    Feed { from: wire.from, to: wire.to, carrier: :send(if wire.is_on { :at(0) } else { :off }) }
  })

  Scene(List.filled(5, Place { name: "" }), [], feeds)
}

fn all_on(pairs: [(Spot, Spot)]) -> Scene { wired(pairs.map(((from, to)) => Wire { from, to })) }

// Tries every way of going on without coming back to a place.
fn all_paths(wires: [Wire], from: Int, to: Int, visited: [Int] = []) -> List<List<Int>> {
  if from == to { return [[]] }
  var found = List<List<Int>>()
  for id, wire in wires {
    if not wire.is_on or wire.from != from or wire.to == from or visited.has(wire.to) { continue }
    for rest in all_paths(wires, wire.to, to, visited + [from]) { found.push([id] + rest) }
  }

  found
}

test "a path is found in the order that the sound travels" {
  scene = all_on([(1, 2), (0, 1), (2, 3)])
  expect find(scene, 0, 3) == [1, 0, 2]
  expect find(scene, 3, 0) is none
  expect find(scene, 0, 3, avoided: 0) is none
}

test "the path is a shortest one of all the paths" (drawn: List<Wire>, from: Spot, to: Spot) {
  wires = drawn.first_items(16)
  expected = all_paths(wires, from, to)
  path = find(wired(wires), from, to) else {
    expect expected.is_empty()
    return
  }

  expect expected.has(path) and expected.all(other => other.size >= path.size)
}

test "two feeds between the same places are two paths" {
  expect find_second(all_on([(0, 1), (1, 2), (1, 2)]), [0, 1], 0, 2) == [0, 2]
}

test "a loop along the way isn't a second path" {
  expect find_second(all_on([(0, 1), (1, 2), (1, 3), (3, 1)]), [0, 1], 0, 2) is none
}

test "there is a second path exactly when there are several" (drawn: List<Wire>, to: Spot) {
  wires = drawn.first_items(16)
  scene = wired(wires)
  expected = all_paths(wires, 0, to)
  first = find(scene, 0, to) else return
  if find_second(scene, first, 0, to) is some(second) {
    expect second != first and expected.has(second)
  } else {
    expect expected == [first]
  }
}
