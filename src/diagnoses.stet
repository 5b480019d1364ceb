// Decides which voices of a scene are judged, the order of its findings, and which analysis gives
// the advice for each.
import ./checks { Finding }
import ./effects
import ./leak_points { LeakPoint }
import ./loops
import ./losses
import ./paths
import ./rigs { Rig }
import ./scenes { FeedId, Voice }
import ./setups { SavedScene }
import ./stops { Stop, Survey }

pub spec fn has_problem(rig: Rig, saved: SavedScene, voice: Voice) -> Bool {
  (rig.is_a(voice.source, :source) or effects.is_fed(rig, saved.scene, voice.source))
    and rig.is_a(voice.output, :output)
    and not checks.is_fine(saved.scene, saved.sheet, voice)
}

// Whether a scene has a rule to be held to, no loop, no doubled effect, and no source that leaks,
// is missing, is only heard through an effect, is doubled or is too quiet.
pub spec fn is_well(rig: Rig, saved: SavedScene) -> Bool {
  opaque
  saved.sheet.asks_something_spec()
    and (every path: List<FeedId> { not loops.is_loop(saved.scene, path) })
    and every voice: Voice { not has_problem(rig, saved, voice) }
}

// The harm: an all-clear, though the pastor only gets to the hall through the reverb.
pub proof fn every_wanted_voice_is_dry_in_a_well_scene(rig: Rig, saved: SavedScene, voice: Voice) {
  require is_well(rig, saved)
  require rig.is_a(voice.source, :source) and rig.is_a(voice.output, :output)
  require saved.sheet.wish(voice) == :must_hear
  require not saved.sheet.away.has(voice.source)
  claim any path: List<FeedId> {
    paths.is_open_path(saved.scene, path, voice.source, voice.output) and saved.scene.is_dry(path)
  }
}

// Returns each problem of a voice in the scene, the most urgent first.
pub fn find(rig: Rig, saved: SavedScene) -> List<Finding> {
  claim checks.are_real(saved.scene, saved.sheet, result)
  claim every finding in result { has_problem(rig, saved, finding.voice) }
  claim every voice: Voice {
    if has_problem(rig, saved, voice) {
      any finding in result { finding.voice == voice }
    }
  }

  // An effect is judged like a source. The sheet can't name one, so it can only be doubled.
  sources = rig.places_of(:source) + effects.find_fed(rig, saved.scene)
  outputs = rig.places_of(:output)
  findings = checks.find_problems(saved.scene, saved.sheet, sources, outputs)

  // Leaks come first, since they can't be taken back once the service has begun.
  findings.sorted_by(finding => urgency(finding.problem))
}

fn urgency(problem: checks.Problem) -> Int {
  match problem {
    :leak(_, _) => 0
    :missing => 1
    :effect_only(_) => 2
    :too_quiet(_, _) => 3
    :doubled(_, _) => 4
  }
}

// A leak has a point to close, and a voice that is missing or effect only has a stop. No other
// finding has advice.
pub type Advice = point(LeakPoint) | stop(Stop)

// Whether a finding is real, and has the advice that it should.
pub spec fn is_right(rig: Rig, saved: SavedScene, finding: Finding, advice: Advice?) -> Bool {
  has_problem(rig, saved, finding.voice)
    and checks.is_real(saved.scene, saved.sheet, finding.voice, finding.problem)
    and match finding.problem {
      :leak(path, _) => advice is some(:point(point))
        and leak_points.is_right(rig, saved.scene, saved.sheet, path, point)
      :missing | :effect_only(_) => advice is some(:stop(stop))
        and stops.is_right(rig, saved.scene, saved.sheet, finding.voice, stop)
      :too_quiet(_, _) | :doubled(_, _) => advice is none
    }
}

// What the advice for a scene's findings is drawn from. Each can take as long to work out as the
// findings did, so it's none unless some finding needs it.
pub type Analyses { lost: List<List<Voice>>?, survey: Survey? }

pub spec fn Analyses.are_of(self, rig: Rig, saved: SavedScene) -> Bool {
  if @lost is some(lost) and not losses.cover_every_feed(rig, saved.scene, saved.sheet, lost) {
    return false
  }

  if @survey is some(survey) { survey.is_of(rig, saved.scene, saved.sheet) } else { true }
}

pub fn analyze(rig: Rig, saved: SavedScene, findings: [Finding]) -> Analyses {
  claim result.are_of(rig, saved)

  var analyses = Analyses { lost: none, survey: none }
  if findings.any(finding => finding.problem is :leak(_, _)) {
    analyses.lost = losses.by_feed(rig, saved.scene, saved.sheet)
  }

  stopped = findings
    .filter(finding => finding.problem is :missing | :effect_only(_))
    .map(finding => finding.voice.source)
  if not stopped.is_empty() {
    analyses.survey = stops.survey(rig, saved.scene, saved.sheet, Set.of(stopped).keys())
  }

  analyses
}

// Returns the advice for one of the findings that were analyzed. It's asked for one at a time,
// since keeping it for thousands of findings at once is slower.
pub fn advise(rig: Rig, saved: SavedScene, analyses: Analyses, finding: Finding) -> Advice? {
  proved require has_problem(rig, saved, finding.voice)
  proved require checks.is_real(saved.scene, saved.sheet, finding.voice, finding.problem)
  proved require analyses.are_of(rig, saved)
  claim is_right(rig, saved, finding, result)

  match finding.problem {
    :leak(path, _) => {
      lost = analyses.lost else panic("a scene with a leak has its losses worked out")
      :point(leak_points.choose(rig, saved.scene, saved.sheet, finding.voice.source, path, lost))
    }
    :missing | :effect_only(_) => {
      survey = analyses.survey else panic("a scene with a stopped voice is surveyed")
      :stop(stops.find_stop(rig, saved.scene, saved.sheet, survey, finding.voice))
    }
    :too_quiet(_, _) | :doubled(_, _) => none
  }
}
