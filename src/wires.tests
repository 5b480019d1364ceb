// Small scenes for tests, and a slow, obvious search of them.
import ./scenes { Feed, Place, Scene }

pub type Spot = Int where 0 <= it < 5
pub data Wire { from: Spot, to: Spot, is_on: Bool = true }

pub fn wired(wires: [Wire], effects: [Spot] = []) -> Scene {
  feeds = wires.map(wire => {
    Feed { from: wire.from, to: wire.to, carrier: :send(if wire.is_on { :at(0) } else { :off }) }
  })

  Scene(List.filled_by(5, spot => Place { name: "", is_effect: effects.has(spot) }), [], feeds)
}

pub fn all_on(pairs: [(Spot, Spot)]) -> Scene {
  wired(pairs.map(((from, to)) => Wire { from, to }))
}

// Tries every way of going on without coming back to a place.
pub fn all_paths(wires: [Wire], from: Int, to: Int, visited: [Int] = []) -> List<List<Int>> {
  if from == to { return [[]] }
  var found = List<List<Int>>()
  for id, wire in wires {
    if not wire.is_on or wire.from != from or wire.to == from or visited.has(wire.to) { continue }
    for rest in all_paths(wires, wire.to, to, visited + [from]) { found.push([id] + rest) }
  }

  found
}
