// Works out which voices would be lost if one cable or send were closed.
import ./own_channels { opens_on_return }
import ./paths { is_open_path_with, is_unavoidable }
import ./rigs { Rig }
import ./scenes { Control, FeedId, PlaceId, Scene, Scope, Voice }
import ./sheets { Sheet }
import ./wiring { is_wired_path }

// Whether an output hears a source now, and must or may, but no longer would, or would no longer
// hear it dry. A source that is away is also judged as on its return.
pub spec fn is_lost(rig: Rig, scene: Scene, sheet: Sheet, closed: FeedId, loss: Voice) -> Bool {
  sheet.wish(loss) is some(:must_hear | :may_hear)
    and (is_needed(scene, closed, loss, [])
      or (sheet.away.has(loss.source)
        and (is_needed_on_return(rig, scene, closed, loss, :wet_or_dry)
          or is_needed_on_return(rig, scene, closed, loss, :dry))))
}

// Whether closing a feed would take the last open path, or the last dry one.
spec fn is_needed(scene: Scene, id: FeedId, voice: Voice, opened: [Control]) -> Bool {
  takes_last_path(scene, id, voice, :wet_or_dry, opened)
    or takes_last_path(scene, id, voice, :dry, opened)
}

spec fn takes_last_path(
  scene: Scene,
  id: FeedId,
  voice: Voice,
  scope: Scope,
  opened: [Control],
) -> Bool {
  is_unavoidable(scene, id, voice.source, voice.output, scope, opened) and any path: List<FeedId> {
    is_open_path_with(scene, path, voice.source, voice.output, opened)
      and scene.is_within(scope, path)
  }
}

// Whether a path will carry a voice once the mutes and faders of its own channels are opened.
pub spec fn is_open_on_return(
  rig: Rig,
  scene: Scene,
  path: [FeedId],
  voice: Voice,
  scope: Scope,
) -> Bool {
  is_wired_path(scene, path, voice.source, voice.output, scope) and every id in path {
    every control: Control {
      if scene.goes_through(id, control) and scene.is_closed(control) {
        opens_on_return(rig, scene, voice.source, control)
      }
    }
  }
}

spec fn is_needed_on_return(
  rig: Rig,
  scene: Scene,
  id: FeedId,
  voice: Voice,
  scope: Scope,
) -> Bool {
  (any path: List<FeedId> { is_open_on_return(rig, scene, path, voice, scope) })
    and every path: List<FeedId> {
      if is_open_on_return(rig, scene, path, voice, scope) { path.has(id) }
    }
}

pub spec fn is_kept_or_listed(
  rig: Rig,
  scene: Scene,
  sheet: Sheet,
  lost: [List<Voice>],
  loss: Voice,
) -> Bool {
  every id, listed in lost { not is_lost(rig, scene, sheet, id, loss) or listed.has(loss) }
}

// Whether `listed` is exactly what closing a feed would lose, of all the rig's sources and outputs.
pub spec fn are_exact(
  rig: Rig,
  scene: Scene,
  sheet: Sheet,
  closed: FeedId,
  listed: [Voice],
) -> Bool {
  (every loss in listed { is_lost(rig, scene, sheet, closed, loss) }) and every loss: Voice {
    if rig.is_a(loss.source, :source)
        and rig.is_a(loss.output, :output)
        and is_lost(rig, scene, sheet, closed, loss) {
      listed.has(loss)
    }
  }
}

pub spec fn cover_every_feed(rig: Rig, scene: Scene, sheet: Sheet, lost: [List<Voice>]) -> Bool {
  lost.size == scene.feeds.size
    and every id, listed in lost { are_exact(rig, scene, sheet, id, listed) }
}

// Returns, for each feed, what closing it alone would lose, by source and then by output. A scene
// can have thousands of leaks, so this is worked out once for them all.
pub fn by_feed(rig: Rig, scene: Scene, sheet: Sheet) -> List<List<Voice>> {
  claim cover_every_feed(rig, scene, sheet, result)

  sources = rig.places_of(:source)
  outputs = rig.places_of(:output)
  var lost = List.filled(scene.feeds.size, List<Voice>())
  for done, source in sources {
    for at, output in outputs {
      invariant lost.size == scene.feeds.size
      invariant every id, listed in lost {
        every loss in listed { is_lost(rig, scene, sheet, id, loss) }
      }

      invariant every i in 0..done {
        every other in outputs {
          is_kept_or_listed(rig, scene, sheet, lost, Voice { source: sources[i], output: other })
        }
      }

      invariant every i in 0..at {
        is_kept_or_listed(rig, scene, sheet, lost, Voice { source, output: outputs[i] })
      }

      voice = Voice { source, output }
      record(edit lost, find_costly(rig, scene, sheet, voice), voice)
    }
  }

  lost
}

// Returns each feed whose closing would lose a voice, once.
fn find_costly(rig: Rig, scene: Scene, sheet: Sheet, voice: Voice) -> List<FeedId> {
  claim every id: FeedId { result.has(id) == is_lost(rig, scene, sheet, id, voice) }

  if not sheet.is_meant_for(voice) { return [] }
  now = find_needed(scene, voice, [])
  if not sheet.away.has(voice.source) { return now }

  opened = own_channels.opened_on_return(rig, scene, voice.source)
  proof opening_is_returning(rig, scene, voice, :wet_or_dry, opened)
  proof opening_is_returning(rig, scene, voice, :dry, opened)
  if opened.is_empty() { return now }
  now + find_needed(scene, voice, opened).filter(id => not now.has(id))
}

proof fn opening_is_returning(
  rig: Rig,
  scene: Scene,
  voice: Voice,
  scope: Scope,
  opened: [Control],
) {
  require every control: Control {
    opened.has(control)
      == (scene.is_closed(control) and opens_on_return(rig, scene, voice.source, control))
  }

  claim every id: FeedId {
    takes_last_path(scene, id, voice, scope, opened)
      == is_needed_on_return(rig, scene, id, voice, scope)
  }
}

fn find_needed(scene: Scene, voice: Voice, opened: [Control]) -> List<FeedId> {
  claim every id: FeedId { result.has(id) == is_needed(scene, id, voice, opened) }

  // If there is a dry path, then a feed that every path takes is among these.
  dry = paths.find_unavoidable(scene, voice.source, voice.output, :dry, opened)
  if not dry.is_empty() { return dry }
  paths.find_unavoidable(scene, voice.source, voice.output, :wet_or_dry, opened)
}

fn record(edit lost: List<List<Voice>>, feeds: [FeedId], loss: Voice) {
  claim lost.size == (old lost).size
  claim every id in 0..lost.size {
    every other: Voice {
      lost[id].has(other) == ((old lost)[id].has(other) or (other == loss and feeds.has(id)))
    }
  }

  for id in feeds { lost[id].push(loss) }
}
