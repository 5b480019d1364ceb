// Reads a saved scene, and joins it to the cables.
import ./rigs { Rig }
import ./scenes { Controls, Feed, Group, GroupId, Level, Place, PlaceId, Scene, Tap }
import ./syntax { Line, key, read_level }

// What the lines below a heading describe.
type Section = strip(PlaceId) | group(GroupId)

type Draft {
  places: List<Place>,
  feeds: List<Feed>,
  groups: List<Group> = [],
  headings: Set<Section> = Set(),
  settled: Set<Setting> = Set(),  // What has been set since the latest heading.
}

type Setting = mute | fader | send(PlaceId)

// A strip that the file leaves out is unmuted at 0 dB, so its cables carry sound. It has no sends.
pub fn read(rig: Rig, file: Str) -> Scene {
  // No scene can lose a place or a cable of the cable list.
  claim if succeeds {
    result.places.size == rig.items.size and rig.cables.is_prefix_of(result.feeds)
  }

  // Its effects are exactly those that the cable list marks.
  claim if succeeds {
    every id, place in result.places { place.is_effect == rig.effects.has(id) }
  }

  places = List.filled_by(rig.items.size, id => {
    Place { name: rig.items[id].name, is_effect: rig.effects.has(id) }
  })

  var draft = Draft { places, feeds: rig.cables }
  var section: Section? = none
  for line in syntax.read_lines(file) {
    if line.heading() is some(heading) {
      section = draft.begin_section(rig, line, heading)
    } else {
      current = section else fail line.mistake("expected a heading such as [Ch 1] or [group: Band]")
      draft.read_setting(rig, line, current)
    }
  }

  Scene(take draft.places, take draft.groups, take draft.feeds)
}

fn Draft.begin_section(edit self, rig: Rig, line: Line, heading: Str) -> Section {
  section: Section = match syntax.split_setting(heading) {
    some((label, name)) if key(label) == "group" and not name.is_empty() => :group(@group(name))
    else => :strip(find_strip(rig, line, heading, "a scene can't set it"))
  }

  if not @headings.add(section) { fail line.mistake("[{heading}] is in this scene twice") }
  @settled = Set()
  section
}

// Finds a group by its name, and adds it if it's new.
fn Draft.group(edit self, name: Str) -> GroupId {
  if @groups.find_where(group => key(group.name) == key(name)) is some(known) { return known }
  @groups.push(Group { name })
  @groups.size - 1
}

fn find_strip(rig: Rig, line: Line, name: Str, consequence: Str) -> PlaceId {
  place = rig.find(line, name)
  if not rig.items[place].kind.is_strip() { fail rig.misuse(line, place, consequence) }
  place
}

fn Draft.read_setting(edit self, rig: Rig, line: Line, section: Section) {
  (label, value) = syntax.split_setting(line.text)
    else fail line.mistake("expected a setting such as \"fader: -5\"")

  match (key(label), section) {
    ("muted", _) => {
      @settle(line, :mute, "the mute")
      @controls(section).is_muted = read_yes_or_no(line, value)
    }
    ("fader", _) => {
      @settle(line, :fader, "the fader")
      @controls(section).fader =
        read_level(value) else fail line.mistake("expected a level such as -5, +2.5 dB or off")
    }
    ("send", :strip(place)) => {
      send = read_send(rig, line, place, value)
      @settle(line, :send(send.to), "the send to \"{rig.items[send.to].name}\"")
      @feeds.push(send)
    }
    ("members", :group(group)) => for name in line.items(value) {
      @places[find_strip(rig, line, name, "it can't be in a group")].groups.push_unique(group)
    }
    (_, :strip(_)) => fail line.mistake("expected muted, fader or send before the colon")
    (_, :group(_)) => fail line.mistake("expected muted, fader or members before the colon")
  }
}

// Refuses a second value for a setting, since nobody could tell which one the mixer has.
fn Draft.settle(edit self, line: Line, setting: Setting, name: Str) {
  if not @settled.add(setting) { fail line.mistake("{name} is set twice under this heading") }
}

fn Draft.controls(self, section: Section) -> edit Controls {
  match section {
    :strip(place) => @places[place].controls
    :group(group) => @groups[group].controls
  }
}

// Reads a text such as "Ears, pre-fader, -6". The tap and the level can be left out or swapped.
fn read_send(rig: Rig, line: Line, from: PlaceId, text: Str) -> Feed {
  items = line.items(text)
  to = rig.find(line, items[0])
  if rig.items[to].kind is :source | :output { fail rig.misuse(line, to, "a send can't go to it") }

  var tap: Tap? = none, level: Level? = none
  for item in items[1..] {
    if tap is none and rigs.read_tap(item) is some(given) {
      tap = given
    } else if level is none and read_level(item) is some(given) {
      // "Aux 1, 2" may mean two buses, and a leak through the second would go unchecked.
      if item.bytes.all(byte => byte.is_digit()) and given != scenes.unity {
        fail line.mistake(
          "\"{item}\" could be a level or a bus: write +{item} for a level, or one send to a line"
        )
      }

      level = given
    } else {
      fail line.mistake("\"{item}\" doesn't fit: expected a send such as \"Ears, pre-fader, -6\"")
    }
  }

  Feed {
    from,
    to,
    tap: tap else :post_fader,
    carrier: :send(level else scenes.unity),
    line: line.number,
  }
}

fn read_yes_or_no(line: Line, word: Str) -> Bool {
  match key(word) {
    "yes" => true
    "no" => false
    else => fail line.mistake("expected yes or no")
  }
}
