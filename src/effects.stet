// Finds the effects that sound gets to.
import ./paths { is_reached_with }
import ./rigs { Rig }
import ./scenes { PlaceId, Scene, Voice }

// Whether a place is an effect that some source reaches, by any open path.
pub spec fn is_fed(rig: Rig, scene: Scene, place: PlaceId) -> Bool {
  place < rig.items.size and rig.effects.has(place) and any source: PlaceId {
    rig.is_a(source, :source) and is_reached_with(scene, source, place, [])
  }
}

// Returns the effects that have a sound of their own, in the cable list's order.
pub fn find_fed(rig: Rig, scene: Scene) -> List<PlaceId> {
  claim every place: PlaceId { result.has(place) == is_fed(rig, scene, place) }

  sources = rig.places_of(:source)
  rig.effects.filter(effect => sources.any(source => reaches(scene, source, effect)))
}

// Returns the effects that a source reaches and that reach an output, in the cable list's order.
pub fn find_between(rig: Rig, scene: Scene, voice: Voice) -> List<PlaceId> {
  rig.effects.filter(
    effect => reaches(scene, voice.source, effect) and reaches(scene, effect, voice.output)
  )
}

fn reaches(scene: Scene, from: PlaceId, to: PlaceId) -> Bool {
  claim result == is_reached_with(scene, from, to, [])

  paths.find(scene, from, to) is not none
}
