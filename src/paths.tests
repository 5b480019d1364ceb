import ./wires { Spot, Wire, all_on, all_paths, wired }

test "a path is found in the order that the sound travels" {
  scene = all_on([(1, 2), (0, 1), (2, 3)])
  expect find(scene, 0, 3) == [1, 0, 2]
  expect find(scene, 3, 0) is none
  expect find(scene, 0, 3, avoided: 0) is none
}

test "the path is a shortest one of all the paths" (drawn: List<Wire>, from: Spot, to: Spot) {
  wires = drawn.first_items(16)
  expected = all_paths(wires, from, to)
  path = find(wired(wires), from, to) else {
    expect expected.is_empty()
    return
  }

  expect expected.has(path) and expected.all(other => other.size >= path.size)
}

test "two feeds between the same places are two paths" {
  expect find_second(all_on([(0, 1), (1, 2), (1, 2)]), [0, 1], 0, 2) == [0, 2]
}

test "a loop along the way isn't a second path" {
  expect find_second(all_on([(0, 1), (1, 2), (1, 3), (3, 1)]), [0, 1], 0, 2) is none
}

test "there is a second path exactly when there are several" (drawn: List<Wire>, to: Spot) {
  wires = drawn.first_items(16)
  scene = wired(wires)
  expected = all_paths(wires, 0, to)
  first = find(scene, 0, to) else return
  if find_second(scene, first, 0, to) is some(second) {
    expect second != first and expected.has(second)
  } else {
    expect expected == [first]
  }
}

test "a feed with a twin isn't unavoidable, and nor is any where there is no path" {
  scene = all_on([(0, 1), (1, 2), (1, 2), (2, 3)])
  expect find_unavoidable(scene, 0, 3) == [0, 3]
  expect find_unavoidable(scene, 0, 4).is_empty()
}

test "a dry search goes into no effect, but may start at one" (
  drawn: List<Wire>,
  effect: Spot,
  other: Spot,
  to: Spot,
) {
  wires = drawn.first_items(16)
  effects = [effect, other]
  scene = wired(wires, effects)
  expect find(scene, 0, to) == find(wired(wires), 0, to)

  dry = all_paths(wires, 0, to).filter(path => path.all(id => not effects.has(wires[id].to)))
  first = find(scene, 0, to, :dry) else {
    expect dry.is_empty() and find_unavoidable(scene, 0, to, :dry).is_empty()
    return
  }

  expect dry.has(first) and dry.all(path => path.size >= first.size)
  expect find_unavoidable(scene, 0, to, :dry) == first.filter(id => dry.all(path => path.has(id)))
  if find_second(scene, first, 0, to, :dry) is some(second) {
    expect second != first and dry.has(second)
  } else {
    expect dry == [first]
  }
}
