// Chooses the cable or send to close for a leak.
import ./losses
import ./own_channels
import ./paths { is_heard, is_heard_dry, is_open_path }
import ./rigs { Rig }
import ./scene_changes { are_wired_alike, have_same_effects }
import ./scenes { Control, FeedId, PlaceId, Scene, Voice }
import ./sheets { Sheet }

// The feed to close for a leak, and what closing it would lose.
pub data LeakPoint { feed: FeedId, lost: List<Voice> }

// Whether a point is on the leak's path, has exactly its losses, and has none unless every feed
// of that path would lose a voice.
pub spec fn is_right(
  rig: Rig,
  scene: Scene,
  sheet: Sheet,
  leak: [FeedId],
  point: LeakPoint,
) -> Bool {
  leak.has(point.feed)
    and losses.are_exact(rig, scene, sheet, point.feed, point.lost)
    and (point.lost.is_empty() or every id in leak {
      any loss: Voice { losses.is_lost(rig, scene, sheet, id, loss) }
    })
}

pub fn choose(
  rig: Rig,
  scene: Scene,
  sheet: Sheet,
  source: PlaceId,
  leak: [FeedId],
  lost: [List<Voice>],
) -> LeakPoint {
  proved require losses.cover_every_feed(rig, scene, sheet, lost)
  proved require every id in leak { scene.carries(id) }
  claim is_right(rig, scene, sheet, leak, result)

  meant_for = rig.places_of(:output).filter(output => sheet.is_meant_for(Voice { source, output }))
  feed = choose_feed(rig, scene, leak, meant_for, lost)
  prove every id in leak {
    lost[id].is_empty() or losses.is_lost(rig, scene, sheet, id, lost[id][0])
  }

  LeakPoint { feed, lost: lost[feed] }
}

// The harm: a volunteer closes the point, and a voice goes, or is left with only wet paths, that
// nobody was warned of.
pub proof fn closing_a_point_loses_only_what_it_lists(
  rig: Rig,
  before: Scene,
  after: Scene,
  sheet: Sheet,
  leak: List<FeedId>,
  point: LeakPoint,
  voice: Voice,
) {
  require is_right(rig, before, sheet, leak, point)
  require are_wired_alike(before, after)
  require every id: FeedId { id == point.feed or after.carries(id) == before.carries(id) }

  require rig.is_a(voice.source, :source) and rig.is_a(voice.output, :output)
  require sheet.wish(voice) is some(:must_hear | :may_hear)
  require is_heard(before, voice)
  claim is_heard(after, voice) or point.lost.has(voice)
  claim if have_same_effects(before, after) and is_heard_dry(before, voice) {
    is_heard_dry(after, voice) or point.lost.has(voice)
  }

  prove every path: List<FeedId> {
    if is_open_path(before, path, voice.source, voice.output) and not path.has(point.feed) {
      is_open_path(after, path, voice.source, voice.output)
    }
  }

  prove point.lost.has(voice) == losses.is_lost(rig, before, sheet, point.feed, voice)
  prove every path: List<FeedId> {
    if have_same_effects(before, after) { after.is_dry(path) == before.is_dry(path) }
  }
}

// The harm: a volunteer closes the point while someone is away. They come back, their own channels
// are opened, and they are missing or only heard through an effect, which nobody was warned of.
pub proof fn closing_a_point_cuts_off_only_the_returns_that_it_lists(
  rig: Rig,
  today: Scene,
  untouched: Scene,
  fixed: Scene,
  sheet: Sheet,
  leak: List<FeedId>,
  point: LeakPoint,
  voice: Voice,
) {
  require is_right(rig, today, sheet, leak, point)
  require rig.is_a(voice.source, :source) and rig.is_a(voice.output, :output)
  require sheet.wish(voice) is some(:must_hear | :may_hear)
  require sheet.away.has(voice.source)

  // The scene on their return, without the fix and with it.
  require are_wired_alike(today, untouched) and have_same_effects(today, untouched)
  require every control: Control {
    untouched.is_closed(control)
      == (today.is_closed(control)
        and not own_channels.opens_on_return(rig, today, voice.source, control))
  }

  require are_wired_alike(untouched, fixed) and have_same_effects(untouched, fixed)
  require every id: FeedId {
    id == point.feed or fixed.carries(id) == untouched.carries(id)
  }

  claim if is_heard(untouched, voice) { is_heard(fixed, voice) or point.lost.has(voice) }

  claim if is_heard_dry(untouched, voice) { is_heard_dry(fixed, voice) or point.lost.has(voice) }

  prove every path: List<FeedId> {
    losses.is_open_on_return(rig, today, path, voice, :wet_or_dry)
      == is_open_path(untouched, path, voice.source, voice.output)
  }

  prove every path: List<FeedId> {
    losses.is_open_on_return(rig, today, path, voice, :dry)
      == paths.is_dry_path(untouched, path, voice.source, voice.output)
  }

  prove every path: List<FeedId> {
    if is_open_path(untouched, path, voice.source, voice.output) and not path.has(point.feed) {
      is_open_path(fixed, path, voice.source, voice.output)
    }
  }

  prove point.lost.has(voice) == losses.is_lost(rig, today, sheet, point.feed, voice)
  prove every path: List<FeedId> { fixed.is_dry(path) == untouched.is_dry(path) }
}

// A leak's wrong turn, unless closing that would lose a voice and closing another feed of the leak
// wouldn't.
fn choose_feed(
  rig: Rig,
  scene: Scene,
  leak: [FeedId],
  meant_for: [PlaceId],
  lost: [List<Voice>],
) -> FeedId {
  claim leak.has(result)
  claim every id in leak {
    if id < lost.size and lost[id].is_empty() { lost[result].is_empty() }
  }

  wrong_turn = find_wrong_turn(rig, scene, leak, meant_for)
  if lost[wrong_turn].is_empty() { return wrong_turn }
  likeliest_mistake(rig, scene, leak.filter(id => lost[id].is_empty())) else wrong_turn
}

// The feed where a leak leaves the way to all of the outputs that its source is `meant_for`.
fn find_wrong_turn(rig: Rig, scene: Scene, leak: [FeedId], meant_for: [PlaceId]) -> FeedId {
  astray = leak.filter(id => {
    meant_for.all(output => paths.find(scene, scene.feeds[id].to, output) is none)
  })

  likeliest_mistake(rig, scene, astray)
    else panic("a leak ends at an output that it isn't meant for")
}

// A feed from a channel or a bus is likelier to be the mistake than the microphone's own cable.
fn likeliest_mistake(rig: Rig, scene: Scene, feeds: [FeedId]) -> FeedId? {
  feeds.first_where(id => rig.items[scene.feeds[id].from].kind.is_strip()) else feeds.first()
}
