// Works out which voices would be lost if one cable or send were closed.
import ./checks { is_heard }
import ./paths { is_unavoidable }
import ./scenes { FeedId, PlaceId, Scene }
import ./sheets { Sheet }

// An output that hears a source now, and must or may, but no longer would.
pub data Loss { source: PlaceId, output: PlaceId }

pub spec fn is_lost(scene: Scene, sheet: Sheet, closed: FeedId, loss: Loss) -> Bool {
  sheet.wish(loss.source, loss.output) is some(:wanted | :allowed)
    and is_heard(scene, loss.source, loss.output)
    and is_unavoidable(scene, closed, loss.source, loss.output)
}

pub spec fn is_kept_or_listed(scene: Scene, sheet: Sheet, lost: [List<Loss>], loss: Loss) -> Bool {
  every id, listed in lost { not is_lost(scene, sheet, id, loss) or listed.has(loss) }
}

// Returns, for each feed, what closing it alone would lose, by source and then by output. A scene
// can have thousands of leaks, so this is worked out once for them all.
pub fn by_feed(
  scene: Scene,
  sheet: Sheet,
  sources: [PlaceId],
  outputs: [PlaceId],
) -> List<List<Loss>> {
  claim result.size == scene.feeds.size
  claim every id, listed in result {
    every loss in listed { is_lost(scene, sheet, id, loss) }
  }

  // The harm: a feed is closed, and a voice goes that nobody was warned of.
  claim every source in sources {
    every output in outputs {
      is_kept_or_listed(scene, sheet, result, Loss { source, output })
    }
  }

  var lost = List.filled(scene.feeds.size, List<Loss>())
  for source in sources {
    for at, output in outputs {
      invariant every i in 0..at {
        is_kept_or_listed(scene, sheet, lost, Loss { source, output: outputs[i] })
      }

      if not sheet.is_meant_for(source, output) { continue }
      record(edit lost, paths.find_unavoidable(scene, source, output), Loss { source, output })
    }
  }

  lost
}

fn record(edit lost: List<List<Loss>>, feeds: [FeedId], loss: Loss) {
  claim lost.size == (old lost).size
  claim every id in 0..lost.size {
    every other: Loss {
      lost[id].has(other) == ((old lost)[id].has(other) or (other == loss and feeds.has(id)))
    }
  }

  for id in feeds { lost[id].push(loss) }
}
