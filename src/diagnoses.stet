// Decides which voices of a scene are judged, the order of its findings, and which analysis gives
// the advice for each.
import ./checks { Finding }
import ./effects
import ./leak_points { LeakPoint }
import ./loops
import ./losses
import ./paths
import ./rigs { Rig }
import ./scenes { FeedId, Voice }
import ./setups { SavedScene }
import ./stops { Stop, Survey }

// A leak has a point to close, and a voice that is missing or effect only has a stop. No other
// finding has advice.
pub type Advice = point(LeakPoint) | stop(Stop)

pub data Diagnosis { finding: Finding, advice: Advice? }

pub spec fn has_problem(rig: Rig, saved: SavedScene, voice: Voice) -> Bool {
  (rig.is_a(voice.source, :source) or effects.is_fed(rig, saved.scene, voice.source))
    and rig.is_a(voice.output, :output)
    and not checks.is_fine(saved.scene, saved.sheet, voice)
}

// Whether a scene has a rule to be held to, no loop, no doubled effect, and no source that leaks,
// is missing, is only heard through an effect, is doubled or is too quiet.
pub spec fn is_well(rig: Rig, saved: SavedScene) -> Bool {
  opaque
  saved.sheet.asks_something_spec()
    and (every path: List<FeedId> { not loops.is_loop(saved.scene, path) })
    and every voice: Voice { not has_problem(rig, saved, voice) }
}

// The harm: an all-clear, though the pastor only gets to the hall through the reverb.
pub proof fn every_wanted_voice_is_dry_in_a_well_scene(rig: Rig, saved: SavedScene, voice: Voice) {
  require is_well(rig, saved)
  require rig.is_a(voice.source, :source) and rig.is_a(voice.output, :output)
  require saved.sheet.wish(voice) == :must_hear
  require not saved.sheet.away.has(voice.source)
  claim any path: List<FeedId> {
    paths.is_open_path(saved.scene, path, voice.source, voice.output) and saved.scene.is_dry(path)
  }
}

// Whether a finding is real, and has the advice that it should.
pub spec fn is_right(rig: Rig, saved: SavedScene, finding: Finding, advice: Advice?) -> Bool {
  has_problem(rig, saved, finding.voice)
    and checks.is_real(saved.scene, saved.sheet, finding.voice, finding.problem)
    and match finding.problem {
      :leak(path, _) => advice is some(:point(point))
        and leak_points.is_right(rig, saved.scene, saved.sheet, path, point)
      :missing | :effect_only(_) => advice is some(:stop(stop))
        and stops.is_right(rig, saved.scene, saved.sheet, finding.voice, stop)
      :too_quiet(_, _) | :doubled(_, _) => advice is none
    }
}

// Returns each problem of a voice in the scene, the most urgent first.
pub fn find(rig: Rig, saved: SavedScene) -> List<Diagnosis> {
  claim every found in result { is_right(rig, saved, found.finding, found.advice) }
  claim every voice: Voice {
    if has_problem(rig, saved, voice) {
      any found in result { found.finding.voice == voice }
    }
  }

  findings = list_findings(rig, saved)

  // Each analysis can take as long as the findings did, so it's only run if some finding needs it.
  has_leak = findings.any(finding => finding.problem is :leak(_, _))
  lost: List<List<Voice>>? = if has_leak {
    losses.by_feed(rig, saved.scene, saved.sheet)
  } else {
    none
  }

  stopped = findings
    .filter(finding => finding.problem is :missing | :effect_only(_))
    .map(finding => finding.voice.source)
  survey: Survey? = if stopped.is_empty() {
    none
  } else {
    stops.survey(rig, saved.scene, saved.sheet, Set.of(stopped).keys())
  }

  var diagnoses = List<Diagnosis>()
  for finding in take findings {
    advice = advise(rig, saved, finding, lost, survey)
    diagnoses.push(Diagnosis { finding, advice })
  }

  diagnoses
}

fn list_findings(rig: Rig, saved: SavedScene) -> List<Finding> {
  claim checks.are_real(saved.scene, saved.sheet, result)
  claim every finding in result { has_problem(rig, saved, finding.voice) }
  claim every voice: Voice {
    if has_problem(rig, saved, voice) {
      any finding in result { finding.voice == voice }
    }
  }

  // An effect is judged like a source. The sheet can't name one, so it can only be doubled.
  sources = rig.places_of(:source) + effects.find_fed(rig, saved.scene)
  outputs = rig.places_of(:output)
  findings = checks.find_problems(saved.scene, saved.sheet, sources, outputs)

  prove every voice: Voice {
    if has_problem(rig, saved, voice) {
      any finding in findings { finding.voice == voice }
    }
  }

  // Leaks come first, since they can't be taken back once the service has begun.
  findings.sorted_by(finding => urgency(finding.problem))
}

fn urgency(problem: checks.Problem) -> Int {
  match problem {
    :leak(_, _) => 0
    :missing => 1
    :effect_only(_) => 2
    :too_quiet(_, _) => 3
    :doubled(_, _) => 4
  }
}

fn advise(
  rig: Rig,
  saved: SavedScene,
  finding: Finding,
  lost: List<List<Voice>>?,
  survey: Survey?,
) -> Advice? {
  proved require has_problem(rig, saved, finding.voice)
  proved require checks.is_real(saved.scene, saved.sheet, finding.voice, finding.problem)
  proved require if lost is some(by_feed) {
    losses.cover_every_feed(rig, saved.scene, saved.sheet, by_feed)
  }

  proved require if survey is some(surveyed) { surveyed.is_of(rig, saved.scene, saved.sheet) }
  claim is_right(rig, saved, finding, result)

  match finding.problem {
    :leak(path, _) => {
      by_feed = lost else panic("a scene with a leak has its losses worked out")
      :point(leak_points.choose(rig, saved.scene, saved.sheet, finding.voice.source, path, by_feed))
    }
    :missing | :effect_only(_) => {
      surveyed = survey else panic("a scene with a stopped voice is surveyed")
      :stop(stops.find_stop(rig, saved.scene, saved.sheet, surveyed, finding.voice))
    }
    :too_quiet(_, _) | :doubled(_, _) => none
  }
}
