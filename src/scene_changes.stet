// Compares a scene with what it becomes once a volunteer has moved some controls or marked some
// effects. None of this runs: it's for the claims about what such a change does.
import ./paths { is_open_path }
import ./scenes { Control, FeedId, PlaceId, Scene }

// Whether two scenes differ only in how their controls are set, and which places are effects.
pub spec fn are_wired_alike(before: Scene, after: Scene) -> Bool {
  after.places.size == before.places.size
    and after.feeds.size == before.feeds.size
    and (every id, place in before.places { after.places[id].groups == place.groups })
    and (every id, feed in before.feeds {
      after.feeds[id].from == feed.from
        and after.feeds[id].to == feed.to
        and after.feeds[id].tap == feed.tap
    })
}

// Whether two scenes that are wired alike have the same effects too.
pub spec fn have_same_effects(before: Scene, after: Scene) -> Bool {
  after.places.size == before.places.size
    and every id, place in before.places { after.places[id].is_effect == place.is_effect }
}

// Whether two scenes are wired alike, and no control but `lowered` has been closed in the second.
pub spec fn only_lowers(before: Scene, after: Scene, lowered: Control) -> Bool {
  are_wired_alike(before, after) and every other: Control {
    other == lowered or before.is_closed(other) or not after.is_closed(other)
  }
}

// Whether a feed leaves its strip ahead of a control, wherever in the mixer that control is. This
// is written from the names of the taps, and not from `Scene.goes_through`.
pub spec fn is_tapped_before(scene: Scene, id: FeedId, control: Control) -> Bool {
  feed = scene.feeds.get(id) else return false
  groups = scene.places[feed.from].groups
  match control {
    :fader(place) => place != feed.from or feed.tap is :pre_fader | :pre_mute
    :group_fader(group) => not groups.has(group) or feed.tap is :pre_fader | :pre_mute
    :mute(place) => place != feed.from or feed.tap is :pre_mute
    :group_mute(group) => not groups.has(group) or feed.tap is :pre_mute
    :send(send) => send != id
  }
}

pub proof fn lowering_a_control_never_silences_a_feed_tapped_before_it(
  before: Scene,
  after: Scene,
  lowered: Control,
  path: List<FeedId>,
  source: PlaceId,
  output: PlaceId,
) {
  require only_lowers(before, after, lowered)
  require is_open_path(before, path, source, output)
  require every id in path { is_tapped_before(before, id, lowered) }
  claim is_open_path(after, path, source, output)
}
