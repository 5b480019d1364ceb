// Works out which new leaks would be made by opening some closed controls.
import ./paths { is_heard, is_reached_with }
import ./rigs { Rig }
import ./scene_changes { are_wired_alike }
import ./scenes { Control, FeedId, PlaceId, Scene, Voice }
import ./sheets { Sheet }

// Whether an output mustn't hear a source, and doesn't now.
pub spec fn is_kept_out(rig: Rig, scene: Scene, sheet: Sheet, voice: Voice) -> Bool {
  rig.is_a(voice.source, :source)
    and rig.is_a(voice.output, :output)
    and sheet.wish(voice) == :must_not_hear
    and not is_heard(scene, voice)
}

// Whether `listed` is exactly the new leaks that opening these controls together would make.
pub spec fn are_exact(
  rig: Rig,
  scene: Scene,
  sheet: Sheet,
  opened: [Control],
  listed: [Voice],
) -> Bool {
  every voice: Voice {
    listed.has(voice)
      == (is_kept_out(rig, scene, sheet, voice)
        and is_reached_with(scene, voice.source, voice.output, opened))
  }
}

// The harms: a volunteer opens the controls, and makes a leak that nobody was warned of, or holds
// back for a leak that wouldn't happen.
pub proof fn opening_controls_makes_exactly_the_listed_leaks(
  rig: Rig,
  before: Scene,
  after: Scene,
  sheet: Sheet,
  opened: List<Control>,
  listed: List<Voice>,
  voice: Voice,
) {
  require are_exact(rig, before, sheet, opened, listed)
  require are_wired_alike(before, after)
  require every control: Control {
    after.is_closed(control) == (before.is_closed(control) and not opened.has(control))
  }

  require rig.is_a(voice.source, :source) and rig.is_a(voice.output, :output)
  claim listed.has(voice)
    == (sheet.wish(voice) == :must_not_hear
      and not is_heard(before, voice)
      and is_heard(after, voice))

  prove every id: FeedId { after.carries(id) == before.is_open_spec(id, opened) }
}

// A source, and the outputs that it's kept out of.
pub data Secret { source: PlaceId, outputs: List<PlaceId> }

spec fn covers(secrets: [Secret], voice: Voice) -> Bool {
  any secret in secrets {
    secret.source == voice.source and secret.outputs.has(voice.output)
  }
}

pub spec fn are_all_secrets(rig: Rig, scene: Scene, sheet: Sheet, secrets: [Secret]) -> Bool {
  every voice: Voice {
    covers(secrets, voice) == is_kept_out(rig, scene, sheet, voice)
  }
}

// A scene can have thousands of missing voices, so this is worked out once for them all.
pub fn find_secrets(rig: Rig, scene: Scene, sheet: Sheet) -> List<Secret> {
  claim are_all_secrets(rig, scene, sheet, result)

  sources = rig.places_of(:source)
  var secrets = List<Secret>()
  for done, source in sources {
    invariant every voice: Voice {
      covers(secrets, voice)
        == (sources[..done].has(voice.source) and is_kept_out(rig, scene, sheet, voice))
    }

    outputs = find_kept_out(rig, scene, sheet, source)
    if not outputs.is_empty() { secrets.push(Secret { source, outputs }) }
  }

  secrets
}

fn find_kept_out(rig: Rig, scene: Scene, sheet: Sheet, source: PlaceId) -> List<PlaceId> {
  proved require rig.is_a(source, :source)
  claim every voice: Voice {
    voice.source != source or result.has(voice.output) == is_kept_out(rig, scene, sheet, voice)
  }

  forbidden =
    rig.places_of(:output).filter(output => sheet.wish(Voice { source, output }) == :must_not_hear)
  leaking = paths.find_reached(scene, source, forbidden)
  forbidden.filter(output => not leaking.has(output))
}

// Returns the new leaks that opening these controls would make, by source and then by output.
pub fn find_new_leaks(scene: Scene, secrets: [Secret], opened: [Control]) -> List<Voice> {
  claim every voice: Voice {
    result.has(voice)
      == (covers(secrets, voice) and is_reached_with(scene, voice.source, voice.output, opened))
  }

  var leaks = List<Voice>()
  for secret in secrets {
    reached = paths.find_reached(scene, secret.source, secret.outputs, opened)
    leaks.append(reached.map(output => Voice { source: secret.source, output }))
  }

  leaks
}

// Returns the closed controls that would each make a new leak if opened alone.
pub fn find_risky(scene: Scene, secrets: [Secret]) -> Set<Control> {
  var risky = Set<Control>()
  for secret in secrets {
    for control in find_sole_barriers(scene, secret.source) {
      if not paths.find_reached(scene, secret.source, secret.outputs, [control]).is_empty() {
        risky.add(control)
      }
    }
  }

  risky
}

// The controls that each close a feed alone, at a place that a source gets to. Opening any other
// control alone would take the source no further.
fn find_sole_barriers(scene: Scene, source: PlaceId) -> Set<Control> {
  places = List.filled_by(scene.places.size, place => Size(place))
  var barriers = Set<Control>()
  for place in paths.find_reached(scene, source, places) {
    for id in scene.leaving[place] {
      if scene.closed_controls(id) is [control] { barriers.add(control) }
    }
  }

  barriers
}
