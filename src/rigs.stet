// Reads the cable list, which names all of the equipment and says what is plugged into what.
import ./scenes { Feed, PlaceId, Tap }
import ./syntax { Line, key }

pub table Kind | noun: Str   | labels: Str {
  source       | "a source"  | "mic mics source sources"
  socket       | "a socket"  | "socket sockets"
  channel      | "a channel" | "channel channels"
  bus          | "a bus"     | "bus buses"
  output       | "an output" | "output outputs"
}

// Channels and buses are the mixer's strips, which have controls, taps and sends.
pub fn Kind.is_strip(self) -> Bool { self is :channel | :bus }

pub data Item { name: Text, kind: Kind }

pub type Rig {
  pub readonly items: List<Item> = [],  // A PlaceId is a position in this list.
  pub readonly cables: List<Feed> = [],
  pub readonly effects: List<PlaceId> = [],  // In the order that they were marked.
  ids: Map<Text, PlaceId> = Map(),
}
  claim every place in @effects {
    place < @items.size and @items[place].kind is :channel | :bus | :socket
  }

pub fn read(file: Str) -> Rig {
  lines = syntax.read_lines(file)
  var rig = Rig {}

  // Names are read first, so that a cable or an effect can come before the line that lists them.
  for line in lines {
    (label, names) = syntax.split_setting(line.text) else continue
    if not marks_effects(label) { rig.declare(line, label, names) }
  }

  // Two chains that share a splitter both spell out the cable to it, which is still one cable.
  var seen = Set<Feed>()
  for line in lines {
    if syntax.split_setting(line.text) is some((label, names)) {
      if marks_effects(label) { rig.mark_effects(line, names) }
      continue
    }

    for cable in rig.read_chain(line) {
      if seen.add(Feed { ..cable, line: 0 }) { rig.cables.push(cable) }
    }
  }

  rig
}

fn Rig.declare(edit self, line: Line, label: Str, names: Str) {
  kind = Kind.all.first_where(kind => kind.labels.words().has(key(label))) else fail line.mistake(
    "expected mics, sources, sockets, channels, buses, outputs or effects before the colon"
  )

  for name in line.items(names) {
    if name.contains(":") or name.contains("->") or name.starts_with("#") or name.starts_with("[") {
      fail line.mistake("\"{name}\" can't be a name: it has : or ->, or begins with # or [")
    }

    if @ids.has(key(name)) { fail line.mistake("\"{name}\" is listed twice") }
    @ids[key(name)] = @items.size
    @items.push(Item { name, kind })
  }
}

fn marks_effects(label: Str) -> Bool { key(label) is "effect" | "effects" }

fn Rig.mark_effects(edit self, line: Line, names: Str) {
  for name in line.items(names) {
    place = @find(line, name)
    if @items[place].kind is :source | :output {
      fail @misuse(line, place, "it can't be an effect")
    }

    if @effects.has(place) { fail line.mistake("\"{name}\" is marked as an effect twice") }
    @effects.push(place)
  }
}

// Reads a line such as "Pastor -> Stage box 1 -> Ch 1", or "Ch 1, pre-fader -> Recorder".
fn Rig.read_chain(self, line: Line) -> List<Feed> {
  ends = line.text.split_text("->").map(end => line.items(end))
  if ends.size < 2 {
    fail line.mistake(
      "expected a cable such as \"Pastor -> Ch 1\", or a list such as \"mics: Pastor\""
    )
  }

  if ends[ends.size - 1].size > 1 {
    fail line.mistake("a cable goes to one place, so write a line for each")
  }

  var cables = List<Feed>()
  for i in 1..ends.size {
    from = @find(line, ends[i - 1][0])
    to = @find(line, ends[i][0])
    if @items[from].kind is :output { fail @misuse(line, from, "no cable can leave it") }
    if @items[to].kind is :source { fail @misuse(line, to, "no cable can go into it") }
    tap = @read_cable_tap(line, from, ends[i - 1][1..])
    cables.push(Feed { from, to, tap, line: line.number })
  }

  cables
}

fn Rig.read_cable_tap(self, line: Line, from: PlaceId, words: [Text]) -> Tap {
  if words.is_empty() { return :post_fader }
  tap = read_tap(words.join(","))
    else fail line.mistake("only pre-mute, pre-fader or post-fader can follow a comma in a cable")

  if not @items[from].kind.is_strip() { fail @misuse(line, from, "it has no fader or mute") }
  tap
}

pub fn read_tap(word: Str) -> Tap? { Tap.all.first_where(tap => tap.label == key(word)) }

pub fn Rig.named(self, name: Str) -> PlaceId? { @ids.get(key(name)) }

// Looks up a name that a line uses.
pub fn Rig.find(self, line: Line, name: Str) -> PlaceId {
  @named(name) else fail line.mistake("\"{name}\" isn't named in the cable list")
}

// The mistake of using a place for something that its kind can't do.
pub fn Rig.misuse(self, line: Line, place: PlaceId, consequence: Str) -> syntax.Mistake {
  item = @items[place]
  line.mistake("\"{item.name}\" is {item.kind.noun}, so {consequence}")
}

pub spec fn Rig.is_a(self, place: PlaceId, kind: Kind) -> Bool {
  place < @items.size and @items[place].kind == kind
}

pub fn Rig.places_of(self, kind: Kind) -> List<PlaceId> {
  // The harm: a source or an output is left out, and so is never checked.
  claim every place: PlaceId { result.has(place) == @is_a(place, kind) }

  // Each is listed once, in the cable list's order.
  claim every i in 1..result.size { result[i - 1] < result[i] }

  var places = List<PlaceId>()
  for place, item in @items {
    if item.kind == kind { places.push(place) }
  }

  places
}
