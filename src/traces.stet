// Follows one source to every output, whatever the sheet says and whoever is away.
import ./effects
import ./paths
import ./rigs { Rig }
import ./scenes { FeedId, PlaceId, Voice }
import ./setups { SavedScene }
import ./stops { Stop, Survey }

pub type Hearing =
  // One or two dry paths, and the effects that the voice also goes through.
  | dry(path: List<FeedId>, second: List<FeedId>?, through: List<PlaceId>)
  // There is a stop only if the output must hear the source, and so needs a dry path.
  | only_wet(path: List<FeedId>, stop: Stop?)
  | not_heard(Stop)

// Whether a voice that is said to lack a path really does, and has the stop that it should.
pub spec fn has_right_stop(rig: Rig, saved: SavedScene, voice: Voice, hearing: Hearing) -> Bool {
  match hearing {
    :dry(_, _, _) => true
    :only_wet(_, advice) => not paths.is_heard_dry(saved.scene, voice)
      and if advice is some(stop) {
        stops.is_right(rig, saved.scene, saved.sheet, voice, stop)
      } else {
        saved.sheet.wish(voice) != :must_hear
      }
    :not_heard(stop) => not paths.is_heard(saved.scene, voice)
      and stops.is_right(rig, saved.scene, saved.sheet, voice, stop)
  }
}

// Returns how each output hears the source, in the cable list's order.
pub fn follow(rig: Rig, saved: SavedScene, source: PlaceId) -> List<(Voice, Hearing)> {
  claim every traced in result { has_right_stop(rig, saved, traced.0, traced.1) }

  survey = stops.survey(rig, saved.scene, saved.sheet, [source])
  rig.places_of(:output).map(output => {
    voice = Voice { source, output }
    (voice, find_hearing(rig, saved, survey, voice))
  })
}

fn find_hearing(rig: Rig, saved: SavedScene, survey: Survey, voice: Voice) -> Hearing {
  proved require survey.is_of(rig, saved.scene, saved.sheet)
  claim has_right_stop(rig, saved, voice, result)

  scene = saved.scene
  shortest = paths.find(scene, voice.source, voice.output)
    else return :not_heard(stops.find_stop(rig, scene, saved.sheet, survey, voice))

  path = paths.find(scene, voice.source, voice.output, :dry) else {
    if saved.sheet.wish(voice) != :must_hear { return :only_wet(shortest, none) }
    return :only_wet(shortest, stops.find_stop(rig, scene, saved.sheet, survey, voice))
  }

  second = paths.find_second(scene, path, voice.source, voice.output, :dry)
  :dry(path, second, effects.find_between(rig, scene, voice))
}
