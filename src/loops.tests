import ./wires { Wire, all_on, all_paths, wired }

test "paths that split and join again aren't a loop" {
  expect find(all_on([(0, 1), (0, 2), (1, 3), (2, 3)])).is_empty()
}

test "a bus that is sent to itself is a loop" { expect find(all_on([(0, 1), (1, 1)])) == [[1]] }

test "a loop is listed once, and two that share a place are both listed" {
  expect find(all_on([(0, 1), (1, 2), (2, 0), (1, 3), (3, 1)])) == [[0, 1, 2], [3, 4]]
}

test "a closed feed breaks a loop" {
  expect find(wired([Wire { from: 0, to: 1 }, Wire { from: 1, to: 0, is_on: false }])).is_empty()
}

test "a feed is listed exactly when there is a way back to its start" (drawn: List<Wire>) {
  wires = drawn.first_items(16)
  found = find(wired(wires))
  for id, wire in wires {
    is_on_loop = wire.is_on and not all_paths(wires, wire.to, wire.from).is_empty()
    expect found.any(path => path.has(id)) == is_on_loop
  }
}
