// The whole sound system as one saved scene leaves it: its places, and the feeds between them.
//
// Inside a channel or a bus, a signal meets the mute and then the fader. A feed can be tapped
// before either, and a send has a level control of its own:
//
//     in --+-- mute --+-- fader --+
//          |          |           |
//      pre-mute   pre-fader   post-fader
//
// A group carries no sound. Its mute and its fader act beside those of each of its members.

pub type PlaceId = Size
pub type GroupId = Size
pub type FeedId = Size

// One source in one output, as in "Pastor in Hall".
pub data Voice { source: PlaceId, output: PlaceId }

pub type Decibels = Decimal(2)
pub type Level = off | at(Decibels)

pub const unity: Level = :at(0)

pub table Tap | label: Str {
  pre_mute    | "pre-mute"
  pre_fader   | "pre-fader"
  post_fader  | "post-fader"
}

pub data Controls { is_muted: Bool = false, fader: Level = unity }
pub data Group { name: Text, controls: Controls = Controls {} }

// A microphone, a socket, a channel, a bus or an output. Only a channel or a bus has controls that
// a scene can move. The others keep these defaults, which let everything through.
pub data Place {
  name: Text,
  controls: Controls = Controls {},
  groups: List<GroupId> = [],
  is_effect: Bool = false,
}

pub type Carrier = cable | send(Level)

// `line` is in the cable list for a cable, and in the scene's file for a send.
pub data Feed {
  from: PlaceId,
  to: PlaceId,
  tap: Tap = :post_fader,
  carrier: Carrier = :cable,
  line: Int = 0,
}

pub type Scene {
  pub readonly places: List<Place>,
  pub readonly groups: List<Group>,
  pub readonly feeds: List<Feed>,
  pub readonly leaving: List<List<FeedId>>,  // The feeds that start at each place.
  closed: List<List<Control>>,  // The closed controls on each feed, which every search asks for.
}
  claim every place in @places {
    every group in place.groups { group < @groups.size }
  }
  claim every feed in @feeds { feed.from < @places.size and feed.to < @places.size }
  claim @leaving.size == @places.size
  claim every place, ids in @leaving {
    every id in ids { id < @feeds.size and @feeds[id].from == place }
  }
  claim every id, feed in @feeds { @leaving[feed.from].has(id) }
  claim every id, controls in @closed {
    every control: Control {
      controls.has(control) == (@goes_through(id, control) and @is_closed(control))
    }
  }

pub fn Scene.new(
  take places: List<Place>,
  take groups: List<Group>,
  take feeds: List<Feed>,
) -> Scene {
  require places.all(place => place.groups.all(group => group < groups.size))
  require feeds.all(feed => feed.from < places.size and feed.to < places.size)
  claim result.places == old places and result.groups == old groups and result.feeds == old feeds

  var leaving = List.filled(places.size, List<FeedId>())
  for id, feed in feeds { leaving[feed.from].push(id) }

  scene = Scene { places, groups, feeds, leaving, closed: [] }
  closed = List.filled_by(scene.feeds.size, id => {
    scene.controls_on(id).filter(control => scene.level(control) is :off)
  })

  Scene { ..scene, closed }
}

pub type Control =
  | mute(PlaceId)
  | group_mute(GroupId)
  | fader(PlaceId)
  | group_fader(GroupId)
  | send(FeedId)

// Whether a signal goes through `control` between entering a feed's place and leaving by that feed.
pub spec fn Scene.goes_through(self, id: FeedId, control: Control) -> Bool {
  feed = @feeds.get(id) else return false
  groups = @places[feed.from].groups
  match control {
    :mute(place) => place == feed.from and feed.tap is not :pre_mute
    :group_mute(group) => groups.has(group) and feed.tap is not :pre_mute
    :fader(place) => place == feed.from and feed.tap is :post_fader
    :group_fader(group) => groups.has(group) and feed.tap is :post_fader
    :send(send) => send == id and feed.carrier is :send(_)
  }
}

// Whether a control is a mute or a fader of a place, or of one of its groups.
pub spec fn Scene.acts_on(self, control: Control, place: PlaceId) -> Bool {
  place < @places.size and match control {
    :mute(strip) | :fader(strip) => strip == place
    :group_mute(group) | :group_fader(group) => @places[place].groups.has(group)
    :send(_) => false
  }
}

pub spec fn Scene.is_closed(self, control: Control) -> Bool {
  match control {
    :mute(place) => place < @places.size and @places[place].controls.is_muted
    :group_mute(group) => group < @groups.size and @groups[group].controls.is_muted
    :fader(place) => place < @places.size and @places[place].controls.fader is :off
    :group_fader(group) => group < @groups.size and @groups[group].controls.fader is :off
    :send(id) => id < @feeds.size and @feeds[id].carrier is :send(:off)
  }
}

// The controls that a feed's signal goes through, in the order that it meets them.
pub fn Scene.controls_on(self, id: FeedId) -> List<Control> {
  require id < @feeds.size
  claim every control: Control { result.has(control) == @goes_through(id, control) }

  feed = @feeds[id]
  var controls = @controls_before(feed.from, feed.tap)
  if feed.carrier is :send(_) { controls.push(:send(id)) }
  controls
}

// The controls between a place's input and one of its taps.
pub fn Scene.controls_before(self, place: PlaceId, tap: Tap) -> List<Control> {
  groups = @places[place].groups
  var controls = List<Control>()
  if tap is not :pre_mute {
    controls.push(:mute(place))
    controls.append(groups.map(group => Control.group_mute(group)))
  }

  if tap is :post_fader {
    controls.push(:fader(place))
    controls.append(groups.map(group => Control.group_fader(group)))
  }

  controls
}

// What a control does to a signal. A mute is either off or leaves the level alone.
pub fn Scene.level(self, control: Control) -> Level {
  claim (result is :off) == @is_closed(control)

  match control {
    :mute(place) => if @places[place].controls.is_muted { :off } else { unity }
    :group_mute(group) => if @groups[group].controls.is_muted { :off } else { unity }
    :fader(place) => @places[place].controls.fader
    :group_fader(group) => @groups[group].controls.fader
    :send(id) => if @feeds[id].carrier is :send(level) { level } else { unity }
  }
}

// The controls that silence a feed, in the order that the signal meets them.
pub fn Scene.closed_controls(self, id: FeedId) -> [Control] {
  require id < @feeds.size
  claim every control: Control {
    result.has(control) == (@goes_through(id, control) and @is_closed(control))
  }

  @closed[id]
}

// The closed mutes and faders of a place, and of its groups.
pub fn Scene.closed_at(self, place: PlaceId) -> List<Control> {
  claim every control: Control {
    result.has(control) == (@acts_on(control, place) and @is_closed(control))
  }

  @controls_before(place, :post_fader).filter(control => @level(control) is :off)
}

// The closed controls that an open feed is tapped before. Whoever closed them may think that they
// have silenced it.
pub fn Scene.bypassed_controls(self, open_feed: FeedId) -> List<Control> {
  @closed_at(@feeds[open_feed].from)
}

// A feed carries sound unless its signal goes through a control that is closed.
pub spec fn Scene.carries(self, id: FeedId) -> Bool { @is_open_spec(id, []) }

// Here and in the searches, `opened` asks what would happen if a volunteer opened those controls.
pub spec fn Scene.is_open_spec(self, id: FeedId, opened: [Control]) -> Bool {
  id < @feeds.size and every control: Control {
    opened.has(control) or not (@goes_through(id, control) and @is_closed(control))
  }
}

pub fn Scene.is_open(self, id: FeedId, opened: [Control] = []) -> Bool {
  require id < @feeds.size
  claim result == @is_open_spec(id, opened)

  @closed_controls(id).all(control => opened.has(control))
}

// The paths that count. A path is wet if it goes into an effect, and otherwise dry. So the paths
// from an effect are dry if they go through no further one.
pub type Scope = wet_or_dry | dry

pub spec fn Scene.is_dry(self, path: [FeedId]) -> Bool {
  every id in path { id < @feeds.size and not @places[@feeds[id].to].is_effect }
}

pub spec fn Scene.is_within(self, scope: Scope, path: [FeedId]) -> Bool {
  scope is :wet_or_dry or @is_dry(path)
}

// Whether a path in this scope can go on to a place.
pub spec fn Scene.admits_spec(self, scope: Scope, place: PlaceId) -> Bool {
  scope is :wet_or_dry or (place < @places.size and not @places[place].is_effect)
}

pub fn Scene.admits(self, scope: Scope, place: PlaceId) -> Bool {
  claim result == @admits_spec(scope, place)

  scope is :wet_or_dry or not @places[place].is_effect
}
