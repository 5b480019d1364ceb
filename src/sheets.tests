import random

const cables = "mics: Pastor, Talkback\noutputs: Hall, Ears, Stream\nchannels: Ch 1"
const pastor = 0
const talkback = 1

fn sheets_of(file: Str) -> List<Sheet> { read(rigs.read(cables), ["Worship", "Sermon"], file) }

// What is asked of the hall, the earpieces and the stream.
fn Sheet.wishes(self, source: PlaceId) -> List<Wish?> {
  [2, 3, 4].map(output => @wish(Voice { source, output: PlaceId(output) }))
}

fn mistake_in(file: Str) -> Text {
  _ = sheets_of(file) catch e { return "{e.line}: {e.message}" }
  "none"
}

test "a scene has the rules at the top, and those under its own headings" {
  sheets =
    sheets_of("Hall must hear: Pastor\n[sermon]\nEars, Stream MUST NOT hear: Pastor, Talkback")
  expect sheets[0].wishes(pastor) == [:must_hear, none, none]
  expect sheets[1].wishes(pastor) == [:must_hear, :must_not_hear, :must_not_hear]
  expect sheets[1].rule(Voice { source: talkback, output: 4 })
    == Rule { wish: :must_not_hear, line: 3 }
}

test "a heading can name several scenes" {
  sheets = sheets_of("[Worship, Sermon]\nNobody may hear: Talkback")
  expect sheets[each(0, 1)].wishes(talkback) == [:must_not_hear, :must_not_hear, :must_not_hear]
}

test "a private source is kept out of every output that isn't listed" {
  expect sheets_of("Only Ears may hear: Talkback")[0].wishes(talkback)
    == [:must_not_hear, :may_hear, :must_not_hear]
}

test "must and must not outrank may, in either order" {
  may = "Only Hall, Ears may hear: Talkback"
  must = "Ears must hear: Talkback\nHall must not hear: Talkback"
  file = each("{may}\n{must}", "{must}\n{may}")
  expect sheets_of(file)[0].wishes(talkback) == [:must_not_hear, :must_hear, :must_not_hear]
}

test "a contradiction is refused, so a scene can't undo a private source" {
  expect mistake_in("Only Ears may hear: Talkback\n[Sermon]\nStream must hear: Talkback")
    == "3: in Sermon, Stream both must and must not hear Talkback (see line 1)"
  expect mistake_in("Hall must hear: Pastor\nNobody may hear: Pastor")
    == "2: in Worship, Hall both must and must not hear Pastor (see line 1)"
}

test "each mistake is named, with its line" {
  expect mistake_in(each("", "# to do\n[Sermon]", "Too quiet below: -40"))
    .starts_with("1: the sheet is empty")
  expect mistake_in("[Sermn]\nHall must hear: Pastor") == `1: there is no scene called "Sermn"`
  expect mistake_in("Hall must hear: Pastr") == `1: "Pastr" isn't named in the cable list`
  expect mistake_in("Hall must hear: Ch 1")
    == `1: "Ch 1" is a channel, so it can't be used as a source`
  expect mistake_in("Pastor must hear: Hall")
    == `1: "Pastor" is a source, so it can't be used as an output`
  expect mistake_in(each("Hall may hear: Pastor", "Hall: Pastor", "Hall must hear Pastor"))
    .starts_with(`1: expected "X must hear:"`)
}

test "the strictest limit on quiet voices is the one that counts" {
  rule = "Hall must hear: Pastor"
  expect sheets_of(rule)[0].quietest is none
  sheets = sheets_of(
    "{rule}\nToo quiet below: -40\n[Sermon]\ntoo quiet below: -20 dB\nToo quiet below: -60"
  )
  expect sheets.map(sheet => sheet.quietest) == [-40, -20]
  expect mistake_in("Too quiet below: {each("off", "low")}") == "1: expected a level such as -40"
}

test "a heading ends the one before it, and a scene can come under several" {
  sheets = sheets_of("""
    [Worship]
    Too quiet below: -30
    Hall must hear: Pastor
    [Sermon]
    Nobody may hear: Pastor
    [Worship]
    Ears must not hear: Pastor
    """)
  expect sheets[0].wishes(pastor) == [:must_hear, :must_not_hear, none]
  expect sheets[1].wishes(pastor) == [:must_not_hear, :must_not_hear, :must_not_hear]
  expect sheets.map(sheet => sheet.quietest) == [-30, none]
}

// Who is away in Worship, and who in Sermon.
fn away_in(file: Str) -> List<List<PlaceId>> {
  sheets_of(file).map(sheet => sheet.away.keys().sorted())
}

test "a source is away in every scene, or in just those of its heading" {
  rule = "Hall must hear: Pastor"
  expect away_in(rule) == [[], []]
  expect away_in(each("Away: Pastor\n{rule}", "{rule}\n AWAY : pastor")) == [[pastor], [pastor]]
  expect away_in("{rule}\n[Sermon]\nAway: Talkback\n[Worship]") == [[], [talkback]]
  expect away_in("{rule}\n[Sermon, Worship]\nAway: Talkback") == [[talkback], [talkback]]
}

test "lines that say who is away add up, and may name a source again" {
  file = "Away: Talkback, Talkback\nHall must hear: Pastor\n[Sermon]\nAway: Pastor\nAway: Talkback"
  expect away_in(file) == [[talkback], [pastor, talkback]]
}

test "only a source can be away" {
  expect mistake_in("Away: Pastor, Talkbak") == `1: "Talkbak" isn't named in the cable list`
  expect mistake_in("Away: Ch 1") == `1: "Ch 1" is a channel, so it can't be used as a source`
  expect mistake_in("Away: Hall") == `1: "Hall" is an output, so it can't be used as a source`
  expect mistake_in(each("Away:", "Away: Pastor,", "Away: ,")) == "1: a name is missing"
  expect mistake_in(each("Away", "Away Pastor")).starts_with(`1: expected "X must hear:"`)
}

test "being away isn't a rule, and excuses no contradiction" {
  expect mistake_in("Away: Pastor").starts_with("1: the sheet is empty")
  expect mistake_in("Away: Pastor\nHall must hear: Pastor\nNobody may hear: Pastor")
    == "3: in Worship, Hall both must and must not hear Pastor (see line 2)"
}

// A rule's words are put in lower case before its outputs are looked up, which mustn't lose one.
test "any name that an output can have works in each kind of rule" (drawn: Text) {
  name = each(drawn, "Nobody", "Only", "Away", "Hall must not", "may hear", "İ Straße", "Gbọ̀ngàn")

  // It's not one name.
  if name.contains("\n") or name.contains("\r") or name.contains(",") { return }
  rig = rigs.read("mics: Pastor\noutputs: {name}, Foyer") catch _ { return }
  sheets = read(
    rig,
    ["A", "B", "C"],
    "[A]\n{name} must hear: Pastor\n[B]\n{name} must not hear: Pastor\n[C]\nOnly {name} may hear: Pastor",
  )
  expect sheets.map(sheet => sheet.wish(Voice { source: pastor, output: 1 }))
    == [:must_hear, :must_not_hear, :may_hear]
  expect sheets.map(sheet => sheet.wish(Voice { source: pastor, output: 2 }))
    == [none, none, :must_not_hear]
}

test "a scene may have a comma in its name, so long as no heading spells it" {
  rig = rigs.read(cables)
  names: List<Text> = ["Jan 10, 2027", "Jan 10", "2027 Vigil"]
  sheets = read(rig, names, "Hall must hear: Pastor\n[Jan 10, 2027 Vigil]\nEars must hear: Pastor")
  expect sheets.map(sheet => sheet.count(:must_hear)) == [1, 2, 2]
  expect read(rig, names, "[2027 Vigil, JAN 10,2027]\nEars must hear: Pastor") fails Mistake {
    line: 1,
    message: `a heading can't name "Jan 10, 2027", so take the comma out of its file's name`,
  }
}

// A scene is named after its file, so its name may have any of the marks that the sheet uses.
fn made_up_scene_names(edit rng: random.Rng) -> List<Text> {
  words: List<Text> = ["Praise", "PRAISE", "10:30", "[#2]"]
  joints: List<Text> = [" ", ", ", ",", " , ", " -> "]
  var names = List<Text>()
  for _ in 0..8 {
    var name = words[rng.below(words.size)]
    while rng.below(3) == 0 {
      name.add("{joints[rng.below(joints.size)]}{words[rng.below(words.size)]}")
    }

    if names.all(other => key(other) != key(name)) { names.push(name) }
  }

  names
}

// The harm: a volunteer lists a scene in a heading, and it's checked without that heading's rules.
test "a heading's rules go to just the scenes that were written in it, or it's refused" (
  seed: u64,
) {
  var rng = random.new(seed)
  names = made_up_scene_names(edit rng)
  written = names[..1] + names[1..].filter(_ => rng.below(3) == 0)
  heading = written.join(", ")
  sheets = read(rigs.read(cables), names, "[{heading}]\nNobody may hear: Pastor") catch mistake {
    // It may only be refused if it could be read as naming a scene that has a comma.
    parts = heading.split(',').map(part => key(part))
    expect mistake.line == 1
    expect names.any(
      name => name.contains(",") and name.split(',').all(part => parts.has(key(part)))
    )
    return
  }

  expect sheets.map(sheet => sheet.count(:must_not_hear) > 0)
    == names.map(name => written.has(name))
}
