// A source's own channels are the channels and buses that it's cabled to, directly or through
// sockets.
import ./rigs { Rig }
import ./scenes { Control, FeedId, PlaceId, Scene, Scope }
import ./wiring { Route, is_wired_path }

spec fn is_strip(rig: Rig, place: PlaceId) -> Bool {
  rig.is_a(place, :channel) or rig.is_a(place, :bus)
}

// Whether a path is wired, and gets no further than the first channel or bus that it comes to.
spec fn is_cabled_path(
  rig: Rig,
  scene: Scene,
  path: [FeedId],
  from: PlaceId,
  to: PlaceId,
  scope: Scope,
) -> Bool {
  is_wired_path(scene, path, from, to, scope)
    and every id in path { not is_strip(rig, scene.feeds[id].from) }
}

spec fn is_cabled(rig: Rig, scene: Scene, from: PlaceId, to: PlaceId, scope: Scope) -> Bool {
  any route: Route { is_cabled_path(rig, scene, route.feeds, from, to, scope) }
}

pub spec fn is_own(rig: Rig, scene: Scene, source: PlaceId, place: PlaceId, scope: Scope) -> Bool {
  is_strip(rig, place) and is_cabled(rig, scene, source, place, scope)
}

pub spec fn is_only_own(
  rig: Rig,
  scene: Scene,
  source: PlaceId,
  place: PlaceId,
  scope: Scope,
) -> Bool {
  is_own(rig, scene, source, place, scope) and every other: PlaceId {
    other == place or not is_own(rig, scene, source, other, scope)
  }
}

// Whether a control is a mute or a fader that acts on one of a source's own channels.
pub spec fn opens_on_return(rig: Rig, scene: Scene, source: PlaceId, control: Control) -> Bool {
  any place: PlaceId {
    is_own(rig, scene, source, place, :wet_or_dry) and scene.acts_on(control, place)
  }
}

// Returns a source's own channels, of those that it's cabled to within a scope.
pub fn find(rig: Rig, scene: Scene, source: PlaceId, scope: Scope) -> Set<PlaceId> {
  require source < scene.places.size
  claim every place: PlaceId {
    result.has(place) == is_own(rig, scene, source, place, scope)
  }

  cabled = wiring.search(scene, source, scope, :to_first_strip(rig)).places
  var own = Set<PlaceId>()
  for done, place in cabled {
    invariant every other: PlaceId {
      own.has(other) == (cabled[..done].has(other) and is_strip(rig, other))
    }

    if rig.items[place].kind.is_strip() { own.add(place) }
  }

  own
}

// Returns the closed controls that are opened when a source that is away comes back.
pub fn opened_on_return(rig: Rig, scene: Scene, source: PlaceId) -> List<Control> {
  claim every control: Control {
    result.has(control)
      == (scene.is_closed(control) and opens_on_return(rig, scene, source, control))
  }

  own = find(rig, scene, source, :wet_or_dry).keys()
  var opened = List<Control>()
  for done, place in own {
    invariant every control: Control {
      opened.has(control)
        == (scene.is_closed(control) and any i in 0..done { scene.acts_on(control, own[i]) })
    }

    opened.append(scene.closed_at(place))
  }

  opened
}
