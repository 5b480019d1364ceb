// Adds up the faders and sends along an open path.
import ./scenes { Control, Decibels, FeedId, GroupId, Level, Scene }

pub data Setting { control: Control, level: Decibels }

// The settings that a signal meets, in order. A group counts once for each member on the way.
pub fn along(scene: Scene, path: [FeedId]) -> List<Setting> {
  path
    .flat_map(id => scene.controls_on(id))
    .map(control => Setting { control, level: open_level(scene, control) })
}

// What a path does to a signal, in hundredths of a decibel. This is written from the table of taps
// in the README, and not from `Scene.controls_on`.
pub spec fn gain(scene: Scene, path: [FeedId]) -> Int { path.sum(id => feed_gain(scene, id)) }

spec fn feed_gain(scene: Scene, id: FeedId) -> Int {
  feed = scene.feeds.get(id) else return 0
  send = if feed.carrier is :send(level) { hundredths(level) } else { 0 }
  if feed.tap is not :post_fader { return send }

  strip = scene.places[feed.from]
  send + hundredths(strip.controls.fader) + strip.groups.sum(group => group_gain(scene, group))
}

spec fn group_gain(scene: Scene, id: GroupId) -> Int {
  if scene.groups.get(id) is some(group) { hundredths(group.controls.fader) } else { 0 }
}

spec fn hundredths(level: Level) -> Int {
  if level is :at(decibels) { decibels.units } else { 0 }
}

pub fn is_below(scene: Scene, path: [FeedId], limit: Decibels) -> Bool {
  claim result == (gain(scene, path) < limit.units)

  var total: i128 = 0
  for at, id in path {
    invariant total == gain(scene, path[..at])

    total += feed_total(scene, id)
  }

  total < limit.units
}

spec fn control_gain(scene: Scene, control: Control) -> Int {
  match control {
    :mute(_) | :group_mute(_) => 0
    :fader(id) => if scene.places.get(id) is some(place) {
      hundredths(place.controls.fader)
    } else {
      0
    }
    :group_fader(id) => group_gain(scene, id)
    :send(id) => if scene.feeds.get(id)?.carrier is some(:send(level)) {
      hundredths(level)
    } else {
      0
    }
  }
}

fn feed_total(scene: Scene, id: FeedId) -> i128 {
  claim result == feed_gain(scene, id)

  controls = scene.controls_on(id)
  prove controls.sum(control => control_gain(scene, control)) == feed_gain(scene, id)
  var total: i128 = 0
  for at, control in controls {
    invariant total == controls[..at].sum(each => control_gain(scene, each))

    total += open_level(scene, control).units
  }

  total
}

fn open_level(scene: Scene, control: Control) -> Decibels {
  :at(level) = scene.level(control) else panic("the path is open")
  level
}
