// Makes up small churches, writes out their files, and compares the report with a slow model that
// tries every path. The model is written from the README, and calls none of the program's rules.
import random
import ./reports
import ./rigs { Rig }
import ./scene_files
import ./setups { SavedScene }
import ./sheets

const sources: List<Text> = ["Pastor", "Choir"]
const strips: List<Text> = ["Ch 1", "Ch 2", "Main", "Ears"]
const outputs: List<Text> = ["Hall", "Stream"]
const names = "mics: Pastor, Choir\nsockets: Box\nchannels: Ch 1, Ch 2\nbuses: Main, Ears\noutputs: Hall, Stream\n"
const taps: List<Text> = ["pre-mute", "pre-fader", "post-fader"]
const quietest = -5

// A strip is its own only member. A level of none is off.
data Knobs { name: Text, members: List<Text>, is_muted: Bool, fader: Int? }

// `stage` counts the controls before the tap: none, the mute, or the mute and the fader.
data Link { from: Text, to: Text, stage: Int, is_send: Bool, level: Int? }
data Ask { source: Text, output: Text, is_wanted: Bool }
data Permit { source: Text, listeners: List<Text> }  // Only these may hear it.

data Church {
  knobs: List<Knobs>,
  links: List<Link>,
  asks: List<Ask>,
  permits: List<Permit> = [],
  effects: List<Text> = [],
  away: List<Text> = [],
  away_elsewhere: List<Text> = [],  // In another scene.
}

fn any_level(edit rng: random.Rng) -> Int? {
  if rng.below(6) == 0 { none } else { 2 - rng.below(10) }
}

fn made_up(seed: u64) -> Church {
  var rng = random.new(seed), church = Church { knobs: [], links: [], asks: [] }
  for name in strips + ["group Band", "group All"] {
    members: List<Text> = if strips.has(name) {
      [name]
    } else {
      strips.filter(_ => rng.below(3) == 0)
    }

    church.knobs.push(Knobs {
      name,
      members,
      is_muted: rng.below(7) == 0,
      fader: any_level(edit rng),
    })
  }

  // Sparse churches are the ones that pass, and dense ones have the loops.
  sparseness = 3 + rng.below(8)
  for from in sources + ["Box"] + strips {
    for to in strips + ["Box"] + outputs {
      if rng.below(sparseness) != 0 { continue }
      is_send = strips.has(from) and not outputs.has(to) and rng.below(4) != 0
      stage = if strips.has(from) { rng.below(3) } else { 2 }
      church.links.push(Link {
        from,
        to,
        stage,
        is_send,
        level: if is_send { any_level(edit rng) } else { 0 },
      })
    }
  }

  for source in sources {
    for output in outputs {
      if church.asks.is_empty() or rng.below(4) != 0 {
        church.asks.push(Ask { source, output, is_wanted: rng.below(3) != 0 })
      }
    }
  }

  for source in sources {
    if rng.below(3) != 0 { continue }
    listeners = outputs.filter(output => {
      church.asks.has(Ask { source, output, is_wanted: true }) or rng.below(3) != 0
    })

    church.permits.push(Permit { source, listeners })
  }

  church
}

// Voices seldom share a way by chance. Here both are also wired through Main to both outputs.
fn with_main_mix(church: Church) -> Church {
  main_mix: List<(Text, Text)> = [
    ("Pastor", "Ch 1"),
    ("Choir", "Ch 2"),
    ("Ch 1", "Main"),
    ("Ch 2", "Main"),
    ("Main", "Hall"),
    ("Main", "Stream"),
  ]

  var links = church.links
  for (from, to) in main_mix {
    if links.any(link => link.from == from and link.to == to) { continue }
    links.push(Link { from, to, stage: 2, is_send: to == "Main", level: 0 })
  }

  Church { ..church, links }
}

// Closed groups seldom overlap by chance. Here several do, and the voices have many ways to go.
fn with_closed_groups(church: Church, seed: u64) -> Church {
  var rng = random.new(seed), knobs = church.knobs, links = with_main_mix(church).links
  for number in 0..=rng.below(4) {
    is_muted = rng.below(2) == 0
    knobs.push(Knobs {
      name: "group {number}",
      members: strips.filter(_ => rng.below(2) == 0),
      is_muted,
      fader: if is_muted { any_level(edit rng) } else { none },
    })
  }

  for from in strips {
    for to in strips {
      if rng.below(2) == 0 or links.any(link => link.from == from and link.to == to) { continue }
      level: Int? = if rng.below(2) == 0 { none } else { 0 }
      links.push(Link { from, to, stage: rng.below(3), is_send: true, level })
    }
  }

  Church { ..church, knobs, links }
}

// Marks a few places as effects, in any order. The channels are the least likely.
fn with_effects(church: Church, seed: u64) -> Church {
  var rng = random.new(seed), effects = List<Text>()
  for (name, odds) in [("Ears", 2), ("Box", 2), ("Main", 4), ("Ch 1", 6), ("Ch 2", 6)] {
    if rng.below(odds) == 0 { effects.push(name) }
  }

  rng.shuffle(edit effects)
  Church { ..church, effects }
}

// Sends one or both of the sources away, in any order, and perhaps twice.
fn with_away(church: Church, seed: u64) -> Church {
  var rng = random.new(seed)
  away = List.filled_by(1 + rng.below(3), _ => sources[rng.below(sources.size)])
  Church { ..church, away }
}

fn level_text(level: Int?) -> Text {
  if level is some(n) { "{n}" } else { "off" }
}

data Files { cables: Text, scene: Text, sheet: Text }

fn Church.files(self) -> Files {
  var cables: Text = names, scene = "", sheet = "Too quiet below: {quietest}\n"
  for link in @links.filter(link => not link.is_send) {
    cables.add(
      "{link.from}{if link.stage < 2 { ", {taps[link.stage]}" } else { "" }} -> {link.to}\n"
    )
  }

  for effect in @effects { cables.add("effect: {effect}\n") }

  for knobs in @knobs {
    scene.add("[{knobs.name.replace("group", "group:")}]\nfader: {level_text(knobs.fader)}\n")
    scene.add("muted: {if knobs.is_muted { "yes" } else { "no" }}\n")
    for member in knobs.members.filter(member => member != knobs.name) {
      scene.add("members: {member}\n")
    }

    for link in @links.filter(link => link.is_send and link.from == knobs.name) {
      sign = if link.level is some(n) and n > 0 { "+" } else { "" }
      scene.add("send: {link.to}, {taps[link.stage]}, {sign}{level_text(link.level)}\n")
    }
  }

  for ask in @asks {
    sheet.add("{ask.output} must {if ask.is_wanted { "" } else { "not " }}hear: {ask.source}\n")
  }

  for permit in @permits {
    who = if permit.listeners.is_empty() { "Nobody" } else { "Only {permit.listeners.join(", ")}" }
    sheet.add("{who} may hear: {permit.source}\n")
  }

  for source in @away_elsewhere { sheet.add("[Other]\nAway: {source}\n") }
  for source in @away { sheet.add("[S]\nAway: {source}\n") }

  // A sheet with no rule for any scene would be refused.
  if @asks.is_empty() and @permits.is_empty() { sheet.add("[Other]\nNobody may hear: Pastor\n") }
  Files { cables, scene, sheet }
}

fn Files.load(self) -> (Rig, SavedScene) {
  rig = rigs.read(@cables)
  saved = SavedScene {
    name: "S",
    file: "S.txt",
    scene: scene_files.read(rig, @scene),
    sheet: sheets.read(rig, ["S", "Other"], @sheet)[0],
  }

  (rig, saved)
}

// The report's words for each control that shuts a link, with the mutes first.
fn Church.shut(self, link: Link) -> List<Text> {
  own = @knobs.filter(knobs => knobs.members.has(link.from))
  mutes =
    own.filter(knobs => link.stage >= 1 and knobs.is_muted).map(knobs => "the mute of {knobs.name}")
  faders = own
    .filter(knobs => link.stage == 2 and knobs.fader is none)
    .map(knobs => "the fader of {knobs.name}")
  var shut = mutes + faders
  if link.level is none { shut.push("the send from {link.from} to {link.to}") }
  shut
}

// What has to be opened for a path to carry sound, in the order that the signal meets it.
fn Church.to_open(self, path: [Link]) -> List<Text> {
  Set.of(path.flat_map(link => @shut(link))).keys()
}

fn Church.is_open(self, path: [Link]) -> Bool { path.all(link => @shut(link).is_empty()) }

fn Church.is_dry(self, path: [Link]) -> Bool { not path[1..].any(link => @effects.has(link.from)) }

fn Church.dry_paths(self, from: Text, to: Text) -> List<List<Link>> {
  @paths(from, to).filter(path => @is_dry(path))
}

fn Church.gain(self, link: Link) -> Int {
  faders = @knobs.filter(knobs => link.stage == 2 and knobs.members.has(link.from))
  (link.level else panic("it's open")) + faders.sum(knobs => knobs.fader else panic("it's open"))
}

// Every path, open or not, that visits no place twice, except that it may end where it began.
fn Church.paths(self, from: Text, to: Text, visited: [Text] = []) -> List<List<Link>> {
  var found = List<List<Link>>()
  for link in @links.filter(link => link.from == from) {
    if link.to == to {
      found.push([link])
    } else if link.to != from and not visited.has(link.to) {
      for rest in @paths(link.to, to, visited + [from]) { found.push([link] + rest) }
    }
  }

  found
}

fn path_text(path: [Link]) -> Text {
  steps =
    path.map(link => "{link.from}{if link.stage < 2 { " ({taps[link.stage]})" } else { "" }} -> ")
  "{steps.join("")}{path[path.size - 1].to}"
}

// What follows a label on each line that has it, without any file name or final clause.
fn after(block: Str, label: Str) -> List<Text> {
  block.lines().filter_map(line => {
    rest = try line.trim().strip_prefix(label)
    copy rest.cut_text(" (S.txt").0.cut_text(" (cables.txt").0.cut_text(", which").0
  })
}

fn Church.must_hear(self, source: Text, output: Text) -> Bool {
  @asks.has(Ask { source, output, is_wanted: true })
}

fn Church.is_wanted(self, source: Text, output: Text) -> Bool {
  @must_hear(source, output) and not @away.has(source)
}

fn Church.must_not_hear(self, source: Text, output: Text) -> Bool {
  @asks.has(Ask { source, output, is_wanted: false })
    or @permits.any(permit => permit.source == source and not permit.listeners.has(output))
}

fn Church.may_hear(self, source: Text, output: Text) -> Bool {
  @permits.any(permit => permit.source == source) and not @must_not_hear(source, output)
}

fn Church.reaches(self, from: Text, to: Text) -> Bool {
  from == to or @paths(from, to).any(path => @is_open(path))
}

fn Church.reaches_dry(self, from: Text, to: Text) -> Bool {
  @dry_paths(from, to).any(path => @is_open(path))
}

fn Church.listeners(self, source: Text) -> List<Text> {
  outputs.filter(output => @must_hear(source, output) or @may_hear(source, output))
}

// The paths that take a source to its own channels, directly or through the socket.
fn Church.own_cables(self, source: Text) -> List<List<Link>> {
  strips
    .flat_map(strip => @paths(source, strip))
    .filter(path => path[1..].all(link => link.from == "Box"))
}

// The church once a source is back, and every mute and fader of its own channels is open.
fn Church.on_return(self, source: Text) -> Church {
  own = @own_cables(source).map(path => path[path.size - 1].to)
  acting = @knobs.filter(knobs => knobs.members.any(member => own.has(member)))
  @opening(
    acting.map(knobs => "the mute of {knobs.name}")
      + acting.filter(knobs => knobs.fader is none).map(knobs => "the fader of {knobs.name}")
  )
}

// Whether an output no longer hears a source, or hears it dry, once a link is taken out.
fn Church.needs(self, link: Link, source: Text, output: Text) -> Bool {
  closed = Church { ..self, links: @links.filter(other => other != link) }
  @reaches(source, output) != closed.reaches(source, output)
    or @reaches_dry(source, output) != closed.reaches_dry(source, output)
}

// Lists who needs a link to be heard where they must or may be, now or on their return.
fn Church.lost_without(self, link: Link) -> List<Text> {
  sources.flat_map(source => {
    @listeners(source)
      .filter(output => {
        @needs(link, source, output)
          or (@away.has(source) and @on_return(source).needs(link, source, output))
      })
      .map(output => "{source} in {output}")
  })
}

// The church once a volunteer has opened these controls.
fn Church.opening(self, controls: [Text]) -> Church {
  knobs = @knobs.map(own => Knobs {
    ..own,
    is_muted: own.is_muted and not controls.has("the mute of {own.name}"),
    fader: if controls.has("the fader of {own.name}") { 0 } else { own.fader },
  })

  links =
    @links.map(link => if controls.has(link_text(link)) { Link { ..link, level: 0 } } else { link })
  Church { ..self, knobs, links }
}

fn Church.new_leaks(self, controls: [Text]) -> List<Text> {
  opened = @opening(controls)
  sources.flat_map(source => {
    outputs
      .filter(output => @must_not_hear(source, output) and not @reaches(source, output))
      .filter(output => opened.reaches(source, output))
      .map(output => "{source} in {output}")
  })
}

fn link_text(link: Link) -> Text {
  "the {if link.is_send { "send" } else { "cable" }} from {link.from} to {link.to}"
}

fn Church.expect_opening(self, block: Str, source: Text, path: [Link]) {
  named = path.first_where(link => [link_text(link)] == after(block, "Gets through at: "))
    else panic("the point isn't on the path")

  // The harm: a volunteer closes the point, and a voice goes without warning or without need.
  lost = @lost_without(named)
  warning: List<Text> = if lost.is_empty() { [] } else { [lost.join(", ")] }
  expect after(block, "Closing it also silences: ") == warning
  safe = path.filter(link => @lost_without(link).is_empty())
  expect safe.is_empty() or safe.has(named)

  astray = path.filter(link => not @listeners(source).any(output => @reaches(link.to, output)))
  turning = astray.first_where(link => strips.has(link.from)) else astray[0]
  if safe.is_empty() or safe.has(turning) {
    expect named == turning
  } else {
    expect named == (safe.first_where(link => strips.has(link.from)) else safe[0])
  }
}

// Returns the title that this source and output should have in the report, if any.
fn Church.title(self, source: Text, output: Text) -> Text? {
  open = @paths(source, output).filter(path => @is_open(path))
  is_wanted = @is_wanted(source, output)
  if @must_not_hear(source, output) and open.size > 0 { return "LEAK: {output} hears {source}," }
  if is_wanted and open.size == 0 { return "MISSING: {output} must hear {source}," }
  dry = open.filter(path => @is_dry(path))
  if is_wanted and dry.size == 0 { return "EFFECT ONLY: {output} must hear {source}," }
  if dry.size > 1 { return "DOUBLED: {output} hears {source} " }
  if is_wanted and dry[0].sum(link => @gain(link)) < quietest {
    return "TOO QUIET: {output} must hear {source},"
  }

  none
}

// The warning for each closed control that an open link is tapped before.
fn Church.warnings(self, link: Link) -> List<Text> {
  @shut(Link { ..link, stage: 2 }).map(control => {
    state = if control.starts_with("the mute") { "on" } else { "off" }
    "{control} is {state}, but {link.from} feeds {link.to} from before that"
  })
}

// Each side of a gap is wired to its own end, and is given with just the places that it joins.
fn Church.expect_gap(self, block: Str, source: Text, output: Text) {
  near = after(block, "Stops at: ")[0]
  is_wired = not @paths(source, output).is_empty()
  words = if is_wired { "Only effects lead" } else { "No cable or send leads" }
  far = after(block, "{words} from there to ")[0]

  // The harm: a volunteer is sent to a splitter that works, and not to the one channel that it
  // feeds.
  own = @own_cables(source)
    .filter(path => not is_wired or path.all(link => not @effects.has(link.to)))
  channels = Set.of(own.map(path => path[path.size - 1].to))
  expect channels.size != 1 or channels.has(near)

  if is_wired {
    expect not @effects.has(near) and not @effects.has(far)
    expect channels.size == 1 or not @paths(near, far).is_empty()
    expect near == source or not @dry_paths(source, near).is_empty()
    expect far == output or not @dry_paths(far, output).is_empty()
  }

  expect near == source or not @paths(source, near).is_empty()
  expect far == output or not @paths(far, output).is_empty()
  expect places_after(block, "{near}, which feeds ")
    == @links.filter(link => link.from == near).map(link => link.to).sorted()
  expect places_after(block, "{far}, which is fed by ")
    == @links.filter(link => link.to == far).map(link => link.from).sorted()
}

fn places_after(block: Str, words: Str) -> List<Text> {
  listed = (block.cut_text(words).1 else panic("no {words} in {block}")).lines()[0]
  if listed == "nothing" { return [] }
  listed.trim_prefix("only ").split_text(", ").map(name => copy name).sorted()
}

// The line of a file that a line of the report points to, as in "(sheet.txt:2)".
fn cited_line(line: Str, file_name: Str) -> Int? {
  (try (try line.cut_text("({file_name}:").1).cut(')').0.to_int()) - 1
}

// A volunteer goes to the line that the report gives, so it has to be the right one.
fn Files.expect_citations(self, report: Str) {
  for line in report.lines() {
    if cited_line(line, "cables.txt") is some(at) {
      ends = @cables.lines()[at].split_text(" -> ").list()
      expect line.contains("the cable from {ends[0].cut(',').0} to {ends[1]} (")
    } else if cited_line(line, "S.txt") is some(at) {
      lines = @scene.lines()
      heading = lines[..at].last_where(above => above.starts_with("[")) else panic("no heading")
      to = lines[at].trim_prefix("send: ").cut(',').0
      expect line.contains("the send from {heading[1..heading.size - 1]} to {to} (")
    } else if cited_line(line, "sheet.txt") is some(at) {
      source = sources.filter(name => line.contains(name))[0]
      output = outputs.filter(name => line.contains(name))[0]
      rule = @sheet.lines()[at]
      if line.contains("LEAK") {
        expect rule == "{output} must not hear: {source}"
          or (rule.ends_with("may hear: {source}") and not rule.contains(output))
      } else {
        expect rule == "{output} must hear: {source}"
      }
    }
  }
}

fn Church.expect_details(self, block: Str, source: Text, output: Text) {
  wired = @paths(source, output)
  is_leak = block.starts_with("LEAK")
  is_wet = not is_leak and not @reaches_dry(source, output)
  open = wired.filter(path => @is_open(path) and (is_leak or is_wet or @is_dry(path)))
  shown = after(block, "Path: ") + after(block, "Another path: ")
  paths = shown.flat_map(text => open.filter(path => path_text(path) == text))
  expect Set.of(shown).size == min(open.size, if is_wet { 1 } else { 2 })
    and paths.size == shown.size
  expect paths.first()?.size == open.map(path => path.size).min()
  expect block.lines()
      .filter(line => line.ends_with("from before that"))
      .map(line => copy line.trim())
    == paths.flat_map(path => path.flat_map(link => @warnings(link)))

  if is_leak {
    @expect_opening(block, source, paths[0])
  } else if paths is [first, second] {
    expect after(block, "Splits into: ")
      == [link_text(first.filter(link => not second.has(link))[0])]
    expect after(block, "And: ") == [link_text(second.filter(link => not first.has(link))[0])]
  }

  is_stopped = if @must_hear(source, output) { is_wet } else { open.is_empty() }
  expect block.contains("Stops at: ") == is_stopped
  if not is_stopped { return }
  expect block.contains("No cable or send") == wired.is_empty()
  if @advisable(source, output).is_empty() {
    @expect_gap(block, source, output)
  } else {
    @expect_advice(block, source, output)
  }
}

fn Church.advisable(self, source: Text, output: Text) -> List<List<Link>> {
  if @must_hear(source, output) { @dry_paths(source, output) } else { @paths(source, output) }
}

fn Church.expect_advice(self, block: Str, source: Text, output: Text) {
  wired = @advisable(source, output)
  blocked = wired.first_where(path => [path_text(path)] == after(block, "Blocked path: "))
    else panic("the blocked path isn't wired")
  shut = @to_open(blocked)
  expect after(block, "Stops at: ") + after(block, "And at: ") == shut

  // The harm: a volunteer does as the report says, and a private voice gets out without warning.
  expect @opening(shut).reaches(source, output)
  is_wanted = @must_hear(source, output)
  expect not is_wanted or @opening(shut).reaches_dry(source, output)
  leaks: List<Text> = if is_wanted { @new_leaks(shut) } else { [] }
  warning: List<Text> = if leaks.is_empty() { [] } else { [leaks.join(", ")] }
  expect after(block, "Opening this also leaks: ") == warning

  // The harm: they do as it says and get feedback, or hold back for fear of feedback that can't
  // come.
  makes_loop = is_wanted and @makes_loop(shut)
  loop_line = if makes_loop { "    Opening this also makes a loop\n" } else { "" }
  expect block.count("makes a loop") == if makes_loop { 1 } else { 0 }
  expect block.contains("\n{loop_line}    Blocked path: ")
  expect leaks.is_empty() or block.contains("leaks: {warning[0]}\n{loop_line}    Blocked path: ")

  // The harm: they are sent to a risky control, or to one more, when there was no need.
  risky = @to_open(@links).filter(control => is_wanted and not @new_leaks([control]).is_empty())
  counts = wired.map(path => @to_open(path)).map(controls => {
    (controls.count(control => risky.has(control)), controls.size)
  })

  expect counts.min() == (shut.count(control => risky.has(control)), shut.size)
}

fn Church.open_loops(self) -> List<List<Link>> {
  (strips + ["Box"]).flat_map(place => @paths(place, place)).filter(path => @is_open(path))
}

// Opening controls closes no loop, so there is a new one if there are more.
fn Church.makes_loop(self, controls: [Text]) -> Bool {
  @opening(controls).open_loops().size > @open_loops().size
}

fn Church.expect_loops(self, shown: [Text]) {
  loops = @open_loops()
  listed = loops.filter(path => shown.has(path_text(path)))
  expect listed.size == shown.size
  expect loops.all(path => path.all(link => listed.any(other => other.has(link))))
}

// Returns the report, once it has been compared with the model.
fn compare(church: Church) -> Text {
  files = church.files()
  (rig, saved) = files.load()
  report = reports.check(rig, saved).text
  files.expect_citations(report)
  blocks = report.split_text("\n\n  ").list()[1..]
  loops = after(report, "LOOP: ")
  church.expect_loops(loops)

  wanted = sources.sum(source => outputs.count(output => church.is_wanted(source, output)))
  forbidden = sources.sum(source => outputs.count(output => church.must_not_hear(source, output)))
  away = sources.filter(source => church.away.has(source)).join(", ")
  ending = if away.is_empty() { ")" } else { "; away: {away})" }
  expect report.lines()[0]
    .ends_with("(checked {wanted} must hear, {forbidden} must not hear{ending}")
  expect report.contains("NO RULES") == (wanted + forbidden == 0)
  expect report.contains("NO RULES: everyone who must be heard in this scene is away\n")
    == (wanted + forbidden == 0 and church.asks.any(ask => ask.is_wanted))

  var problem_count = loops.size + report.count("NO RULES")
  var doubled = List<Int>()
  fed = church.effects.filter(effect => sources.any(source => church.reaches(source, effect)))
  for source in sources + fed {
    for output in outputs {
      title = church.title(source, output) else continue
      at = blocks.find_where(block => block.starts_with(title)) else panic("no {title} in {report}")
      church.expect_details(blocks[at], source, output)
      if title.starts_with("DOUBLED") { doubled.push(at) }
      problem_count += 1
    }
  }

  expect blocks.size == problem_count and doubled.is_sorted()
  expect report.starts_with(if problem_count == 0 { "S: ok" } else { "S: {problem_count} problem" })

  kinds = ["NO RULES", "LEAK", "MISSING", "EFFECT ONLY", "TOO QUIET", "DOUBLED", "LOOP"]
  expect blocks.filter_map(block => kinds.find_where(kind => block.starts_with(kind))).is_sorted()
  report
}

test "the report matches the model" (seed: u64) {
  _ = compare(made_up(seed))
  _ = compare(with_main_mix(made_up(seed)))
  _ = compare(Church { ..made_up(seed), asks: [] })
}

fn compare_traces(church: Church) {
  files = church.files()
  (rig, saved) = files.load()
  for place, source in sources {
    text = reports.trace(rig, saved, place)
    files.expect_citations(text)
    blocks = text.split_text("\n\n  ").list()
    expect blocks.size == outputs.size + 1 and blocks[0] == "{source} in S:"
    for at, output in outputs {
      verdict = if church.reaches_dry(source, output) {
        "heard"
      } else if church.reaches(source, output) {
        "heard only through an effect"
      } else {
        "not heard"
      }

      through = church.effects.filter(
        effect => church.reaches(source, effect) and church.reaches(effect, output)
      )
      if verdict == "heard" and not through.is_empty() {
        expect blocks[at + 1].trim_end().ends_with("\n    Also through: {through.join(", ")}")
      } else {
        expect not blocks[at + 1].contains("Also through")
      }

      expect blocks[at + 1].starts_with("{output}: {verdict}\n")
      church.expect_details(blocks[at + 1], source, output)
    }
  }
}

test "a trace matches the model" (seed: u64, has_main_mix: Bool) {
  compare_traces(if has_main_mix { with_main_mix(made_up(seed)) } else { made_up(seed) })
}

test "the advice matches the model where closed groups overlap" (seed: u64, groups_seed: u64) {
  church = with_closed_groups(made_up(seed), groups_seed)
  _ = compare(church)
  compare_traces(church)
}

test "the made-up churches have every kind of finding" {
  churches = List.filled_by(2000, seed => made_up(u64(seed)))
  all = churches.map(church => compare(church)).join("")
  for words in [
    "S: ok", "LEAK", "And at", "No cable", "TOO QUIET", "DOUBLED", "LOOP", "from before",
    "also leaks", "makes a loop",
  ] {
    expect all.count(words) >= 10
  }

  expect churches.count(church => compare(with_main_mix(church)).contains("also silences")) >= 10
}

// The churches of the tests above, with no effects yet.
fn varied(seed: u64) -> List<Church> {
  [made_up(seed), with_main_mix(made_up(seed)), with_closed_groups(made_up(seed), ~seed)]
}

test "reports and traces match the model where there are effects" (seed: u64, effects_seed: u64) {
  for church in varied(seed) {
    _ = compare(with_effects(church, effects_seed))
    compare_traces(with_effects(church, effects_seed))
  }
}

// Leaves out where to close a leak, and what that would cost.
fn without_point(entry: Str) -> Text {
  entry.lines()
    .filter(line => not line.contains("Gets through at") and not line.contains("also silences"))
    .join("\n")
}

// The leaks and loops, apart from where to close a leak, which does depend on the effects.
fn Church.leaks_and_loops(self) -> List<Text> {
  @report()
    .split_text("\n\n  ")
    .filter(block => block.starts_with("LEAK") or block.starts_with("LOOP"))
    .map(block => without_point(block))
}

test "marking effects hides no leak and no loop" (seed: u64, effects_seed: u64) {
  for church in varied(seed) {
    expect with_effects(church, effects_seed).leaks_and_loops() == church.leaks_and_loops()
  }
}

test "the made-up effects have every kind of finding" {
  churches =
    List.filled_by(1000, seed => with_effects(with_main_mix(made_up(u64(seed))), ~u64(seed)))
  all = churches.map(church => compare(church)).join("")
  for words in [
    "S: ok", "EFFECT ONLY", "Only effects", "hears Ears", "hears Box", "also silences",
  ] {
    expect all.count(words) >= 10
  }
}

test "the report matches the model where sources are away" (seed: u64, away_seed: u64) {
  for church in varied(seed) {
    _ = compare(with_away(church, away_seed))
    _ = compare(with_away(with_effects(church, ~away_seed), away_seed))
  }
}

fn Church.report(self) -> Text {
  (rig, saved) = @files().load()
  reports.check(rig, saved).text
}

fn Church.traces(self) -> List<Text> {
  (rig, saved) = @files().load()
  rig.places_of(:source).map(source => reports.trace(rig, saved, source))
}

// The report's entries about the sound, each whole.
fn Church.entries(self) -> List<Text> {
  @report()
    .trim_end()
    .split_text("\n\n  ")
    .map(block => copy block)[1..]
    .filter(block => not block.starts_with("NO RULES"))
}

test "being away only takes out the entries that say a source must be heard, and protects its return" (
  seed: u64,
  away_seed: u64,
) {
  for church in varied(seed) {
    present = with_effects(church, ~away_seed)
    absent = with_away(present, away_seed)
    kept = present.entries().filter(entry => {
      not absent.away.any(source => entry.contains(" must hear {source}, "))
    })

    expect absent.entries().map(entry => without_point(entry))
      == kept.map(entry => without_point(entry))
    expect absent.entries() == kept or absent.away.any(source => absent.on_return(source) != absent)
  }
}

test "the made-up churches have leaks whose point would cut off a return" {
  changed = List.filled_by(2000, seed => u64(seed)).count(seed => {
    present = with_effects(with_closed_groups(made_up(seed), ~seed), seed + 1)
    compare(with_away(present, seed + 2)).count("also silences")
      > present.report().count("also silences")
  })

  expect changed >= 10
}

test "being away changes no trace, and nothing in another scene" (seed: u64, away_seed: u64) {
  for church in varied(seed) {
    present = with_effects(church, ~away_seed)
    absent = with_away(present, away_seed)
    expect absent.traces() == present.traces()
    expect Church { ..present, away_elsewhere: absent.away }.report() == present.report()
  }
}

const example_cables: [u8] = embed "../example/cables.txt"
const example_sheet: [u8] = embed "../example/sheet.txt"
const example_scene: [u8] = embed "../example/scenes/Sermon.txt"

// Changes one byte of a valid file, or cuts it short there. It may be refused, but can't panic.
test "damaged files are checked or refused" (which: u8, position: u16, new_byte: u8?) {
  var files: List<List<u8>> = [copy example_cables, copy example_sheet, copy example_scene]
  edit damaged = files[which % 3]
  at = Int(position) % damaged.size
  if new_byte is some(byte) { damaged[at] = byte } else { damaged.truncate(at) }

  texts = files.map(file => file.utf8_lossy())
  _ = {
    rig = rigs.read(texts[0])
    saved = SavedScene {
      name: "S",
      file: "S.txt",
      scene: scene_files.read(rig, texts[2]),
      sheet: sheets.read(rig, ["Sermon", "Worship"], texts[1])[0],
    }

    reports.check(rig, saved)
  } catch mistake {
    expect mistake.line >= 1
    return
  }
}
