// A slow model of a small church, which tries every path. It's written from the README, and calls
// none of the program's rules.

pub const sources: List<Text> = ["Pastor", "Choir"]
pub const strips: List<Text> = ["Ch 1", "Ch 2", "Main", "Ears"]
pub const outputs: List<Text> = ["Hall", "Stream"]
pub const taps: List<Text> = ["pre-mute", "pre-fader", "post-fader"]
pub const quietest = -5

// A strip is its own only member. A level of none is off.
pub data Knobs { name: Text, members: List<Text>, is_muted: Bool, fader: Int? }

// `stage` counts the controls before the tap: none, the mute, or the mute and the fader.
pub data Link { from: Text, to: Text, stage: Int, is_send: Bool, level: Int? }
pub data Ask { source: Text, output: Text, must_hear: Bool }
pub data Permit { source: Text, listeners: List<Text> }  // Only these may hear it.

pub data Church {
  knobs: List<Knobs>,
  links: List<Link>,
  asks: List<Ask>,
  permits: List<Permit> = [],
  effects: List<Text> = [],
  away: List<Text> = [],
  away_elsewhere: List<Text> = [],  // In another scene.
}

// The report's words for each control that shuts a link, with the mutes first.
fn Church.shut(self, link: Link) -> List<Text> {
  own = @knobs.filter(knobs => knobs.members.has(link.from))
  mutes =
    own.filter(knobs => link.stage >= 1 and knobs.is_muted).map(knobs => "the mute of {knobs.name}")
  faders = own
    .filter(knobs => link.stage == 2 and knobs.fader is none)
    .map(knobs => "the fader of {knobs.name}")
  var shut = mutes + faders
  if link.level is none { shut.push("the send from {link.from} to {link.to}") }
  shut
}

// What has to be opened for a path to carry sound, in the order that the signal meets it.
pub fn Church.to_open(self, path: [Link]) -> List<Text> {
  Set.of(path.flat_map(link => @shut(link))).keys()
}

pub fn Church.is_open(self, path: [Link]) -> Bool { path.all(link => @shut(link).is_empty()) }

pub fn Church.is_dry(self, path: [Link]) -> Bool {
  not path[1..].any(link => @effects.has(link.from))
}

pub fn Church.dry_paths(self, from: Text, to: Text) -> List<List<Link>> {
  @paths(from, to).filter(path => @is_dry(path))
}

pub fn Church.gain(self, link: Link) -> Int {
  faders = @knobs.filter(knobs => link.stage == 2 and knobs.members.has(link.from))
  (link.level else panic("it's open")) + faders.sum(knobs => knobs.fader else panic("it's open"))
}

// Every path, open or not, that visits no place twice, except that it may end where it began.
pub fn Church.paths(self, from: Text, to: Text, visited: [Text] = []) -> List<List<Link>> {
  var found = List<List<Link>>()
  for link in @links.filter(link => link.from == from) {
    if link.to == to {
      found.push([link])
    } else if link.to != from and not visited.has(link.to) {
      for rest in @paths(link.to, to, visited + [from]) { found.push([link] + rest) }
    }
  }

  found
}

pub fn Church.must_hear(self, source: Text, output: Text) -> Bool {
  @asks.has(Ask { source, output, must_hear: true })
}

pub fn Church.is_wanted(self, source: Text, output: Text) -> Bool {
  @must_hear(source, output) and not @away.has(source)
}

pub fn Church.must_not_hear(self, source: Text, output: Text) -> Bool {
  @asks.has(Ask { source, output, must_hear: false })
    or @permits.any(permit => permit.source == source and not permit.listeners.has(output))
}

fn Church.may_hear(self, source: Text, output: Text) -> Bool {
  @permits.any(permit => permit.source == source) and not @must_not_hear(source, output)
}

pub fn Church.reaches(self, from: Text, to: Text) -> Bool {
  from == to or @paths(from, to).any(path => @is_open(path))
}

pub fn Church.reaches_dry(self, from: Text, to: Text) -> Bool {
  @dry_paths(from, to).any(path => @is_open(path))
}

pub fn Church.listeners(self, source: Text) -> List<Text> {
  outputs.filter(output => @must_hear(source, output) or @may_hear(source, output))
}

// The paths that take a source to its own channels, directly or through the socket.
pub fn Church.own_cables(self, source: Text) -> List<List<Link>> {
  strips
    .flat_map(strip => @paths(source, strip))
    .filter(path => path[1..].all(link => link.from == "Box"))
}

// The church once a source is back, and every mute and fader of its own channels is open.
pub fn Church.on_return(self, source: Text) -> Church {
  own = @own_cables(source).map(path => path[path.size - 1].to)
  acting = @knobs.filter(knobs => knobs.members.any(member => own.has(member)))
  @opening(
    acting.map(knobs => "the mute of {knobs.name}")
      + acting.filter(knobs => knobs.fader is none).map(knobs => "the fader of {knobs.name}")
  )
}

// Whether an output no longer hears a source, or hears it dry, once a link is taken out.
fn Church.needs(self, link: Link, source: Text, output: Text) -> Bool {
  closed = Church { ..self, links: @links.filter(other => other != link) }
  @reaches(source, output) != closed.reaches(source, output)
    or @reaches_dry(source, output) != closed.reaches_dry(source, output)
}

// Lists who needs a link to be heard where they must or may be, now or on their return.
pub fn Church.lost_without(self, link: Link) -> List<Text> {
  sources.flat_map(source => {
    @listeners(source)
      .filter(output => {
        @needs(link, source, output)
          or (@away.has(source) and @on_return(source).needs(link, source, output))
      })
      .map(output => "{source} in {output}")
  })
}

// The church once a volunteer has opened these controls.
pub fn Church.opening(self, controls: [Text]) -> Church {
  knobs = @knobs.map(own => Knobs {
    ..own,
    is_muted: own.is_muted and not controls.has("the mute of {own.name}"),
    fader: if controls.has("the fader of {own.name}") { 0 } else { own.fader },
  })

  links =
    @links.map(link => if controls.has(link_text(link)) { Link { ..link, level: 0 } } else { link })
  Church { ..self, knobs, links }
}

pub fn Church.new_leaks(self, controls: [Text]) -> List<Text> {
  opened = @opening(controls)
  sources.flat_map(source => {
    outputs
      .filter(output => @must_not_hear(source, output) and not @reaches(source, output))
      .filter(output => opened.reaches(source, output))
      .map(output => "{source} in {output}")
  })
}

pub fn Church.open_loops(self) -> List<List<Link>> {
  (strips + ["Box"]).flat_map(place => @paths(place, place)).filter(path => @is_open(path))
}

// Opening controls closes no loop, so there is a new one if there are more.
pub fn Church.makes_loop(self, controls: [Text]) -> Bool {
  @opening(controls).open_loops().size > @open_loops().size
}

pub fn Church.advisable(self, source: Text, output: Text) -> List<List<Link>> {
  if @must_hear(source, output) { @dry_paths(source, output) } else { @paths(source, output) }
}

// Returns the title that this source and output should have in the report, if any.
pub fn Church.title(self, source: Text, output: Text) -> Text? {
  open = @paths(source, output).filter(path => @is_open(path))
  is_wanted = @is_wanted(source, output)
  if @must_not_hear(source, output) and open.size > 0 { return "LEAK: {output} hears {source}," }
  if is_wanted and open.size == 0 { return "MISSING: {output} must hear {source}," }
  dry = open.filter(path => @is_dry(path))
  if is_wanted and dry.size == 0 { return "EFFECT ONLY: {output} must hear {source}," }
  if dry.size > 1 { return "DOUBLED: {output} hears {source} " }
  if is_wanted and dry[0].sum(link => @gain(link)) < quietest {
    return "TOO QUIET: {output} must hear {source},"
  }

  none
}

// The warning for each closed control that an open link is tapped before.
pub fn Church.warnings(self, link: Link) -> List<Text> {
  @shut(Link { ..link, stage: 2 }).map(control => {
    state = if control.starts_with("the mute") { "on" } else { "off" }
    "{control} is {state}, but {link.from} feeds {link.to} from before that"
  })
}

pub fn path_text(path: [Link]) -> Text {
  steps =
    path.map(link => "{link.from}{if link.stage < 2 { " ({taps[link.stage]})" } else { "" }} -> ")
  "{steps.join("")}{path[path.size - 1].to}"
}

pub fn link_text(link: Link) -> Text {
  "the {if link.is_send { "send" } else { "cable" }} from {link.from} to {link.to}"
}
