// Works out which voices would be lost if one cable or send were closed.
import ./paths
import ./scenes { PlaceId, Scene }
import ./sheets { Sheet }

// An output that hears a source now, and must or may, but no longer would.
pub data Loss { source: PlaceId, output: PlaceId }

// Returns, for each feed, what closing it alone would lose, by source and then by output. A scene
// can have thousands of leaks, so this is worked out once for them all.
pub fn by_feed(
  scene: Scene,
  sheet: Sheet,
  sources: [PlaceId],
  outputs: [PlaceId],
) -> List<List<Loss>> {
  var lost = List.filled(scene.feeds.size, List<Loss>())
  for source in sources {
    for output in outputs {
      if not sheet.is_meant_for(source, output) { continue }
      for id in paths.find_unavoidable(scene, source, output) {
        lost[id].push(Loss { source, output })
      }
    }
  }

  lost
}
