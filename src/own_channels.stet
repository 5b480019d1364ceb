// A source's own channels are the channels and buses that it's cabled to, directly or through
// sockets.
import ./rigs { Rig }
import ./scenes { Control, FeedId, PlaceId, Scene, Scope }
import ./wiring { Route, is_wired_path }

spec fn is_strip(rig: Rig, place: PlaceId) -> Bool {
  rig.is_a(place, :channel) or rig.is_a(place, :bus)
}

// Whether a path is wired, and gets no further than the first channel or bus that it comes to.
spec fn is_cabled_path(
  rig: Rig,
  scene: Scene,
  path: [FeedId],
  from: PlaceId,
  to: PlaceId,
  scope: Scope,
) -> Bool {
  is_wired_path(scene, path, from, to, scope)
    and every id in path { not is_strip(rig, scene.feeds[id].from) }
}

spec fn is_cabled(rig: Rig, scene: Scene, from: PlaceId, to: PlaceId, scope: Scope) -> Bool {
  any route: Route { is_cabled_path(rig, scene, route.feeds, from, to, scope) }
}

pub spec fn is_own(rig: Rig, scene: Scene, source: PlaceId, place: PlaceId, scope: Scope) -> Bool {
  is_strip(rig, place) and is_cabled(rig, scene, source, place, scope)
}

pub spec fn is_only_own(
  rig: Rig,
  scene: Scene,
  source: PlaceId,
  place: PlaceId,
  scope: Scope,
) -> Bool {
  is_own(rig, scene, source, place, scope) and every other: PlaceId {
    other == place or not is_own(rig, scene, source, other, scope)
  }
}

// Whether a control is a mute or a fader that acts on one of a source's own channels.
pub spec fn opens_on_return(rig: Rig, scene: Scene, source: PlaceId, control: Control) -> Bool {
  any place: PlaceId {
    is_own(rig, scene, source, place, :wet_or_dry) and scene.acts_on(control, place)
  }
}

// Returns a source's own channels, of those that it's cabled to within a scope.
pub fn find(rig: Rig, scene: Scene, source: PlaceId, scope: Scope) -> Set<PlaceId> {
  require source < scene.places.size
  claim every place: PlaceId {
    result.has(place) == is_own(rig, scene, source, place, scope)
  }

  Set.of(follow_cables(rig, scene, source, scope).filter(place => rig.items[place].kind.is_strip()))
}

// Returns the closed controls that are opened when a source that is away comes back.
pub fn opened_on_return(rig: Rig, scene: Scene, source: PlaceId) -> List<Control> {
  claim every control: Control {
    result.has(control)
      == (scene.is_closed(control) and opens_on_return(rig, scene, source, control))
  }

  own = find(rig, scene, source, :wet_or_dry).keys()
  var opened = List<Control>()
  for done, place in own {
    invariant every control: Control {
      opened.has(control)
        == (scene.is_closed(control) and any i in 0..done { scene.acts_on(control, own[i]) })
    }

    opened.append(scene.closed_at(place))
  }

  opened
}

// Whether a search has been along a feed, if it's one to follow.
spec fn is_followed(rig: Rig, scene: Scene, found: [PlaceId], id: FeedId, scope: Scope) -> Bool {
  feed = scene.feeds.get(id) else return true
  is_strip(rig, feed.from) or not scene.lets_in(scope, feed.to) or found.has(feed.to)
}

fn follow_cables(rig: Rig, scene: Scene, source: PlaceId, scope: Scope) -> List<PlaceId> {
  require source < scene.places.size
  claim every place: PlaceId {
    result.has(place) == is_cabled(rig, scene, source, place, scope)
  }

  proof a_path_is_cabled(rig, scene, Route { feeds: [] }, source, source, scope)
  var found: List<PlaceId> = [source], done = 0
  while done < found.size {
    invariant found.has(source)
    invariant every place in found { is_cabled(rig, scene, source, place, scope) }
    invariant every id, feed in scene.feeds {
      if found[..done].has(feed.from) { is_followed(rig, scene, found, id, scope) }
    }

    here = found[done]
    if not rig.items[here].kind.is_strip() {
      for at, id in scene.leaving[here] {
        invariant done < found.size and found[done] == here
        invariant every i in 0..at {
          is_followed(rig, scene, found, scene.leaving[here][i], scope)
        }

        next = scene.feeds[id].to
        proof cables_go_on(rig, scene, source, id, scope)
        if scene.admits(scope, next) { found.push_unique(next) }
      }
    }

    done += 1
  }

  prove every to: PlaceId {
    every route: Route {
      found.has(to) or not is_cabled_path(rig, scene, route.feeds, source, to, scope)
    }
  } by {
    cables_stay_inside(rig, scene, found, route.feeds, source, to, scope)
  }

  found
}

proof fn cables_go_on(rig: Rig, scene: Scene, source: PlaceId, id: FeedId, scope: Scope) {
  require id < scene.feeds.size and not is_strip(rig, scene.feeds[id].from)
  require is_cabled(rig, scene, source, scene.feeds[id].from, scope)
  claim if scene.lets_in(scope, scene.feeds[id].to) {
    is_cabled(rig, scene, source, scene.feeds[id].to, scope)
  }

  spec feed = scene.feeds[id]
  prove every route: Route {
    if is_cabled_path(rig, scene, route.feeds, source, feed.from, scope)
        and scene.lets_in(scope, feed.to) {
      is_cabled(rig, scene, source, feed.to, scope)
    }
  } by {
    a_path_is_cabled(rig, scene, Route { feeds: route.feeds + [id] }, source, feed.to, scope)
  }
}

proof fn a_path_is_cabled(
  rig: Rig,
  scene: Scene,
  route: Route,
  from: PlaceId,
  to: PlaceId,
  scope: Scope,
) {
  require is_cabled_path(rig, scene, route.feeds, from, to, scope)
  claim is_cabled(rig, scene, from, to, scope)
}

// No cables lead out of the places that a finished search has found.
proof fn cables_stay_inside(
  rig: Rig,
  scene: Scene,
  found: [PlaceId],
  path: [FeedId],
  from: PlaceId,
  to: PlaceId,
  scope: Scope,
) {
  require found.has(from) and every id, feed in scene.feeds {
    if found.has(feed.from) { is_followed(rig, scene, found, id, scope) }
  }

  claim if is_cabled_path(rig, scene, path, from, to, scope) { found.has(to) }

  if path.size > 0 and is_cabled_path(rig, scene, path, from, to, scope) {
    last = scene.feeds[path[path.size - 1]]
    cables_stay_inside(rig, scene, found, path[..path.size - 1], from, last.from, scope)
  }
}
