// Adds up the faders and sends along an open path.
import ./scenes { Control, Decibels, FeedId, Scene }

pub data Setting { control: Control, level: Decibels }

// The settings that a signal meets, in order. A group counts once for each member on the way.
pub fn along(scene: Scene, path: [FeedId]) -> List<Setting> {
  path.flat_map(id => scene.controls_on(id)).map(control => {
    :at(level) = scene.level(control) else panic("the path is open")
    Setting { control, level }
  })
}

pub fn is_below(scene: Scene, path: [FeedId], limit: Decibels) -> Bool {
  along(scene, path).sum(setting => i128(setting.level.units)) < limit.units
}
