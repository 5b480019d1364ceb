// Makes up small churches, writes out their files and has the program read them.
import random
import ../reports
import ../rigs { Rig }
import ../scene_files
import ../setups { SavedScene }
import ../sheets
import ./slow_model { Ask, Church, Knobs, Link, Permit, outputs, quietest, sources, strips, taps }

const names = "mics: Pastor, Choir\nsockets: Box\nchannels: Ch 1, Ch 2\nbuses: Main, Ears\noutputs: Hall, Stream\n"

fn any_level(edit rng: random.Rng) -> Int? {
  if rng.below(6) == 0 { none } else { 2 - rng.below(10) }
}

pub fn made_up(seed: u64) -> Church {
  var rng = random.new(seed), church = Church { knobs: [], links: [], asks: [] }
  for name in strips + ["group Band", "group All"] {
    members: List<Text> = if strips.has(name) {
      [name]
    } else {
      strips.filter(_ => rng.below(3) == 0)
    }

    church.knobs.push(Knobs {
      name,
      members,
      is_muted: rng.below(7) == 0,
      fader: any_level(edit rng),
    })
  }

  // Sparse churches are the ones that pass, and dense ones have the loops.
  sparseness = 3 + rng.below(8)
  for from in sources + ["Box"] + strips {
    for to in strips + ["Box"] + outputs {
      if rng.below(sparseness) != 0 { continue }
      is_send = strips.has(from) and not outputs.has(to) and rng.below(4) != 0
      stage = if strips.has(from) { rng.below(3) } else { 2 }
      church.links.push(Link {
        from,
        to,
        stage,
        is_send,
        level: if is_send { any_level(edit rng) } else { 0 },
      })
    }
  }

  for source in sources {
    for output in outputs {
      if church.asks.is_empty() or rng.below(4) != 0 {
        church.asks.push(Ask { source, output, must_hear: rng.below(3) != 0 })
      }
    }
  }

  for source in sources {
    if rng.below(3) != 0 { continue }
    listeners = outputs.filter(output => {
      church.asks.has(Ask { source, output, must_hear: true }) or rng.below(3) != 0
    })

    church.permits.push(Permit { source, listeners })
  }

  church
}

// Voices seldom share a way by chance. Here both are also wired through Main to both outputs.
pub fn with_main_mix(church: Church) -> Church {
  main_mix: List<(Text, Text)> = [
    ("Pastor", "Ch 1"),
    ("Choir", "Ch 2"),
    ("Ch 1", "Main"),
    ("Ch 2", "Main"),
    ("Main", "Hall"),
    ("Main", "Stream"),
  ]

  var links = church.links
  for (from, to) in main_mix {
    if links.any(link => link.from == from and link.to == to) { continue }
    links.push(Link { from, to, stage: 2, is_send: to == "Main", level: 0 })
  }

  Church { ..church, links }
}

// Closed groups seldom overlap by chance. Here several do, and the voices have many ways to go.
pub fn with_closed_groups(church: Church, seed: u64) -> Church {
  var rng = random.new(seed), knobs = church.knobs, links = with_main_mix(church).links
  for number in 0..=rng.below(4) {
    is_muted = rng.below(2) == 0
    knobs.push(Knobs {
      name: "group {number}",
      members: strips.filter(_ => rng.below(2) == 0),
      is_muted,
      fader: if is_muted { any_level(edit rng) } else { none },
    })
  }

  for from in strips {
    for to in strips {
      if rng.below(2) == 0 or links.any(link => link.from == from and link.to == to) { continue }
      level: Int? = if rng.below(2) == 0 { none } else { 0 }
      links.push(Link { from, to, stage: rng.below(3), is_send: true, level })
    }
  }

  Church { ..church, knobs, links }
}

// Marks a few places as effects, in any order. The channels are the least likely.
pub fn with_effects(church: Church, seed: u64) -> Church {
  var rng = random.new(seed), effects = List<Text>()
  for (name, odds) in [("Ears", 2), ("Box", 2), ("Main", 4), ("Ch 1", 6), ("Ch 2", 6)] {
    if rng.below(odds) == 0 { effects.push(name) }
  }

  rng.shuffle(edit effects)
  Church { ..church, effects }
}

// Sends one or both of the sources away, in any order, and perhaps twice.
pub fn with_away(church: Church, seed: u64) -> Church {
  var rng = random.new(seed)
  away = List.filled_by(1 + rng.below(3), _ => sources[rng.below(sources.size)])
  Church { ..church, away }
}

// A church of each kind above, with no effects and nobody away.
pub fn varied(seed: u64) -> List<Church> {
  [made_up(seed), with_main_mix(made_up(seed)), with_closed_groups(made_up(seed), ~seed)]
}

fn level_text(level: Int?) -> Text {
  if level is some(n) { "{n}" } else { "off" }
}

pub data Files { cables: Text, scene: Text, sheet: Text }

pub fn Files.new(church: Church) -> Files {
  var cables: Text = names, scene = "", sheet = "Too quiet below: {quietest}\n"
  for link in church.links.filter(link => not link.is_send) {
    cables.add(
      "{link.from}{if link.stage < 2 { ", {taps[link.stage]}" } else { "" }} -> {link.to}\n"
    )
  }

  for effect in church.effects { cables.add("effect: {effect}\n") }

  for knobs in church.knobs {
    scene.add("[{knobs.name.replace("group", "group:")}]\nfader: {level_text(knobs.fader)}\n")
    scene.add("muted: {if knobs.is_muted { "yes" } else { "no" }}\n")
    for member in knobs.members.filter(member => member != knobs.name) {
      scene.add("members: {member}\n")
    }

    for link in church.links.filter(link => link.is_send and link.from == knobs.name) {
      sign = if link.level is some(n) and n > 0 { "+" } else { "" }
      scene.add("send: {link.to}, {taps[link.stage]}, {sign}{level_text(link.level)}\n")
    }
  }

  for ask in church.asks {
    sheet.add("{ask.output} must {if ask.must_hear { "" } else { "not " }}hear: {ask.source}\n")
  }

  for permit in church.permits {
    who = if permit.listeners.is_empty() { "Nobody" } else { "Only {permit.listeners.join(", ")}" }
    sheet.add("{who} may hear: {permit.source}\n")
  }

  for source in church.away_elsewhere { sheet.add("[Other]\nAway: {source}\n") }
  for source in church.away { sheet.add("[S]\nAway: {source}\n") }

  // A sheet with no rule for any scene would be refused.
  if church.asks.is_empty() and church.permits.is_empty() {
    sheet.add("[Other]\nNobody may hear: Pastor\n")
  }

  Files { cables, scene, sheet }
}

pub fn Files.load(self) -> (Rig, SavedScene) {
  rig = rigs.read(@cables)
  saved = SavedScene {
    name: "S",
    file: "S.txt",
    scene: scene_files.read(rig, @scene),
    sheet: sheets.read(rig, ["S", "Other"], @sheet)[0],
  }

  (rig, saved)
}

pub fn report_on(church: Church) -> Text {
  (rig, saved) = Files(church).load()
  reports.check(rig, saved).text
}
