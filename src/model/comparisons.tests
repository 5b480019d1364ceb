// Compares the program's report, or its traces, with the slow model's answers, line by line.
import ../reports
import ./churches { Files }
import ./slow_model { Church, Link, link_text, outputs, path_text, sources, strips }

// Returns the report, once it has been compared with the model.
pub fn compare(church: Church) -> Text {
  files = Files(church)
  (rig, saved) = files.load()
  report = reports.check(rig, saved).text
  files.expect_citations(report)
  blocks = report.split_text("\n\n  ").list()[1..]
  loops = after(report, "LOOP: ")
  church.expect_loops(loops)

  wanted = sources.sum(source => outputs.count(output => church.is_wanted(source, output)))
  forbidden = sources.sum(source => outputs.count(output => church.must_not_hear(source, output)))
  away = sources.filter(source => church.away.has(source)).join(", ")
  ending = if away.is_empty() { ")" } else { "; away: {away})" }
  expect report.lines()[0]
    .ends_with("(checked {wanted} must hear, {forbidden} must not hear{ending}")
  expect report.contains("NO RULES") == (wanted + forbidden == 0)
  expect report.contains("NO RULES: everyone who must be heard in this scene is away\n")
    == (wanted + forbidden == 0 and church.asks.any(ask => ask.must_hear))

  var problem_count = loops.size + report.count("NO RULES")
  var doubled = List<Int>()
  fed = church.effects.filter(effect => sources.any(source => church.reaches(source, effect)))
  for source in sources + fed {
    for output in outputs {
      title = church.title(source, output) else continue
      at = blocks.find_where(block => block.starts_with(title)) else panic("no {title} in {report}")
      church.expect_details(blocks[at], source, output)
      if title.starts_with("DOUBLED") { doubled.push(at) }
      problem_count += 1
    }
  }

  expect blocks.size == problem_count and doubled.is_sorted()
  expect report.starts_with(if problem_count == 0 { "S: ok" } else { "S: {problem_count} problem" })

  kinds = ["NO RULES", "LEAK", "MISSING", "EFFECT ONLY", "TOO QUIET", "DOUBLED", "LOOP"]
  expect blocks.filter_map(block => kinds.find_where(kind => block.starts_with(kind))).is_sorted()
  report
}

pub fn compare_traces(church: Church) {
  files = Files(church)
  (rig, saved) = files.load()
  for place, source in sources {
    text = reports.trace(rig, saved, place)
    files.expect_citations(text)
    blocks = text.split_text("\n\n  ").list()
    expect blocks.size == outputs.size + 1 and blocks[0] == "{source} in S:"
    for at, output in outputs {
      verdict = if church.reaches_dry(source, output) {
        "heard"
      } else if church.reaches(source, output) {
        "heard only through an effect"
      } else {
        "not heard"
      }

      through = church.effects.filter(
        effect => church.reaches(source, effect) and church.reaches(effect, output)
      )
      if verdict == "heard" and not through.is_empty() {
        expect blocks[at + 1].trim_end().ends_with("\n    Also through: {through.join(", ")}")
      } else {
        expect not blocks[at + 1].contains("Also through")
      }

      expect blocks[at + 1].starts_with("{output}: {verdict}\n")
      church.expect_details(blocks[at + 1], source, output)
    }
  }
}

fn Church.expect_details(self, block: Str, source: Text, output: Text) {
  wired = @paths(source, output)
  is_leak = block.starts_with("LEAK")
  is_wet = not is_leak and not @reaches_dry(source, output)
  open = wired.filter(path => @is_open(path) and (is_leak or is_wet or @is_dry(path)))
  shown = after(block, "Path: ") + after(block, "Another path: ")
  paths = shown.flat_map(text => open.filter(path => path_text(path) == text))
  expect Set.of(shown).size == min(open.size, if is_wet { 1 } else { 2 })
    and paths.size == shown.size
  expect paths.first()?.size == open.map(path => path.size).min()
  expect block.lines()
      .filter(line => line.ends_with("from before that"))
      .map(line => copy line.trim())
    == paths.flat_map(path => path.flat_map(link => @warnings(link)))

  if is_leak {
    @expect_leak_point(block, source, paths[0])
  } else if paths is [first, second] {
    expect after(block, "Splits into: ")
      == [link_text(first.filter(link => not second.has(link))[0])]
    expect after(block, "And: ") == [link_text(second.filter(link => not first.has(link))[0])]
  }

  is_stopped = if @must_hear(source, output) { is_wet } else { open.is_empty() }
  expect block.contains("Stops at: ") == is_stopped
  if not is_stopped { return }
  expect block.contains("No cable or send") == wired.is_empty()
  if @advisable(source, output).is_empty() {
    @expect_gap(block, source, output)
  } else {
    @expect_advice(block, source, output)
  }
}

fn Church.expect_leak_point(self, block: Str, source: Text, path: [Link]) {
  named = path.first_where(link => [link_text(link)] == after(block, "Gets through at: "))
    else panic("the point isn't on the path")

  // The harm: a volunteer closes the point, and a voice goes without warning or without need.
  lost = @lost_without(named)
  warning: List<Text> = if lost.is_empty() { [] } else { [lost.join(", ")] }
  expect after(block, "Closing it also silences: ") == warning
  safe = path.filter(link => @lost_without(link).is_empty())
  expect safe.is_empty() or safe.has(named)

  astray = path.filter(link => not @listeners(source).any(output => @reaches(link.to, output)))
  turning = astray.first_where(link => strips.has(link.from)) else astray[0]
  if safe.is_empty() or safe.has(turning) {
    expect named == turning
  } else {
    expect named == (safe.first_where(link => strips.has(link.from)) else safe[0])
  }
}

fn Church.expect_advice(self, block: Str, source: Text, output: Text) {
  wired = @advisable(source, output)
  blocked = wired.first_where(path => [path_text(path)] == after(block, "Blocked path: "))
    else panic("the blocked path isn't wired")
  shut = @to_open(blocked)
  expect after(block, "Stops at: ") + after(block, "And at: ") == shut

  // The harm: a volunteer does as the report says, and a private voice gets out without warning.
  expect @opening(shut).reaches(source, output)
  must_hear = @must_hear(source, output)
  expect not must_hear or @opening(shut).reaches_dry(source, output)
  leaks: List<Text> = if must_hear { @new_leaks(shut) } else { [] }
  warning: List<Text> = if leaks.is_empty() { [] } else { [leaks.join(", ")] }
  expect after(block, "Opening this also leaks: ") == warning

  // The harm: they do as it says and get feedback, or hold back for fear of feedback that can't
  // come.
  makes_loop = must_hear and @makes_loop(shut)
  loop_line = if makes_loop { "    Opening this also makes a loop\n" } else { "" }
  expect block.count("makes a loop") == if makes_loop { 1 } else { 0 }
  expect block.contains("\n{loop_line}    Blocked path: ")
  expect leaks.is_empty() or block.contains("leaks: {warning[0]}\n{loop_line}    Blocked path: ")

  // The harm: they are sent to a risky control, or to one more, when there was no need.
  risky = @to_open(@links).filter(control => must_hear and not @new_leaks([control]).is_empty())
  counts = wired.map(path => @to_open(path)).map(controls => {
    (controls.count(control => risky.has(control)), controls.size)
  })

  expect counts.min() == (shut.count(control => risky.has(control)), shut.size)
}

// Each side of a gap is wired to its own end, and is given with just the places that it joins.
fn Church.expect_gap(self, block: Str, source: Text, output: Text) {
  near = after(block, "Stops at: ")[0]
  is_wired = not @paths(source, output).is_empty()
  words = if is_wired { "Only effects lead" } else { "No cable or send leads" }
  far = after(block, "{words} from there to ")[0]

  // The harm: a volunteer is sent to a splitter that works, and not to the one channel that it
  // feeds.
  own = @own_cables(source)
    .filter(path => not is_wired or path.all(link => not @effects.has(link.to)))
  channels = Set.of(own.map(path => path[path.size - 1].to))
  expect channels.size != 1 or channels.has(near)

  if is_wired {
    expect not @effects.has(near) and not @effects.has(far)
    expect channels.size == 1 or not @paths(near, far).is_empty()
    expect near == source or not @dry_paths(source, near).is_empty()
    expect far == output or not @dry_paths(far, output).is_empty()
  }

  expect near == source or not @paths(source, near).is_empty()
  expect far == output or not @paths(far, output).is_empty()
  expect places_after(block, "{near}, which feeds ")
    == @links.filter(link => link.from == near).map(link => link.to).sorted()
  expect places_after(block, "{far}, which is fed by ")
    == @links.filter(link => link.to == far).map(link => link.from).sorted()
}

fn Church.expect_loops(self, shown: [Text]) {
  loops = @open_loops()
  listed = loops.filter(path => shown.has(path_text(path)))
  expect listed.size == shown.size
  expect loops.all(path => path.all(link => listed.any(other => other.has(link))))
}

// A volunteer goes to the line that the report gives, so it has to be the right one.
fn Files.expect_citations(self, report: Str) {
  for line in report.lines() {
    if cited_line(line, "cables.txt") is some(at) {
      ends = @cables.lines()[at].split_text(" -> ").list()
      expect line.contains("the cable from {ends[0].cut(',').0} to {ends[1]} (")
    } else if cited_line(line, "S.txt") is some(at) {
      lines = @scene.lines()
      heading = lines[..at].last_where(above => above.starts_with("[")) else panic("no heading")
      to = lines[at].trim_prefix("send: ").cut(',').0
      expect line.contains("the send from {heading[1..heading.size - 1]} to {to} (")
    } else if cited_line(line, "sheet.txt") is some(at) {
      source = sources.filter(name => line.contains(name))[0]
      output = outputs.filter(name => line.contains(name))[0]
      rule = @sheet.lines()[at]
      if line.contains("LEAK") {
        expect rule == "{output} must not hear: {source}"
          or (rule.ends_with("may hear: {source}") and not rule.contains(output))
      } else {
        expect rule == "{output} must hear: {source}"
      }
    }
  }
}

// What follows a label on each line that has it, without any file name or final clause.
fn after(block: Str, label: Str) -> List<Text> {
  block.lines().filter_map(line => {
    rest = try line.trim().strip_prefix(label)
    copy rest.cut_text(" (S.txt").0.cut_text(" (cables.txt").0.cut_text(", which").0
  })
}

fn places_after(block: Str, words: Str) -> List<Text> {
  listed = (block.cut_text(words).1 else panic("no {words} in {block}")).lines()[0]
  if listed == "nothing" { return [] }
  listed.trim_prefix("only ").split_text(", ").map(name => copy name).sorted()
}

// The line of a file that a line of the report points to, as in "(sheet.txt:2)".
fn cited_line(line: Str, file_name: Str) -> Int? {
  (try (try line.cut_text("({file_name}:").1).cut(')').0.to_int()) - 1
}
