// Measures the room of many fights: a line for each, and a summary for each difficulty.
import ./dodge
import ./number { Frames, Number }
import ./projectile { Fault, Loss }
import ./room { Pixels, Room }
import ./script { Script }
import ./search { Goal }
import ./world { Fight }

const max_seeds = 1000

// Both ends are included.
pub data Seeds { first: Int, last: Int } where first <= last

pub Seeds is Shown, FromText {
  misfit = "must be a range such as 1..10, which goes upward and has 1,000 seeds at most"

  fn text(self) -> Text { "{@first}..{@last}" }

  fn read(text: Str) -> Seeds? {
    (before, after) = text.cut_text("..")
    (first, last) = (try before.to_int(), try (try after).to_int())
    if 0 <= i128(last) - first < max_seeds { Seeds { first, last } } else { none }
  }
}

// Which fights to survey, and the room that each needs to pass.
pub data Plan { difficulties: List<Number>, seeds: Seeds, need: Pixels }

// Names one of a survey's fights.
pub data Label { difficulty: Number, seed: Int }

pub Label is Shown {
  fn text(self) -> Text { "difficulty {number.text(@difficulty)}, seed {@seed}" }
}

// A mistake in the script that stopped a survey, and the fight that met it.
pub data Stopped { fault: Fault, label: Label }

// Returns whether every fight passed. `report` gets each line as soon as it's known, and `warn` is
// told of each fight's first lost launch.
pub fn run(
  script: Script,
  goal: Goal,
  plan: Plan,
  report: fn(Str),
  warn: fn(Loss?, Label),
) -> Bool {
  var has_passed = true
  for difficulty in plan.difficulties {
    summary = summarize(judge_seeds(script, difficulty, plan.seeds, goal, report, warn), plan.need)
    report("difficulty {number.text(difficulty)}: {summary}")
    if summary.passed < summary.total { has_passed = false }
  }

  has_passed
}

// Returns an entry for every seed, even if one line stands for them all.
fn judge_seeds(
  script: Script,
  difficulty: Number,
  seeds: Seeds,
  goal: Goal,
  report: fn(Str),
  warn: fn(Loss?, Label),
) -> List<Entry> {
  var fight = Fight { script, difficulty, seed: none }

  // What happens before the seed is used would happen with any, so it's labeled with the first.
  first = Label { difficulty, seed: seeds.first }
  common = judge_any_seed(fight, goal, loss => warn(loss, first)) catch fault {
    fail Stopped { fault, label: first }
  }

  var entries = List<Entry>()
  if common is some(verdict) {
    report("difficulty {number.text(difficulty)}, any seed: {verdict}")
    for seed in seeds.first..=seeds.last { entries.push(Entry { seed, verdict }) }
    return entries
  }

  for seed in seeds.first..=seeds.last {
    fight.seed = seed
    label = Label { difficulty, seed }
    verdict = judge(fight, goal, loss => warn(loss, label)) catch fault {
      fail Stopped { fault, label }
    }

    report("{label}: {verdict}")
    entries.push(Entry { seed, verdict })
  }

  entries
}

pub type Verdict = trapped(Frames) | aims(Frames) | clear(Room)

pub Verdict is Shown {
  fn text(self) -> Text {
    match self {
      :trapped(frame) => "no route survives frame {frame}"
      :aims(frame) => "aims on frame {frame}"
      :clear(spare) => "{spare}"
    }
  }
}

// Fails with any Fault but aiming. `warn` is told of the first lost launch, as `dodge` would meet
// it.
fn judge(fight: Fight, goal: Goal, warn: fn(Loss?)) -> Verdict {
  // Room is only reported for a route that has passed a replay with that much added.
  claim if succeeds and result is :clear(spare) {
    any dodge.roomiest(searched, asked, _) returned answer {
      identical(searched, fight)
        and asked == goal
        and answer is :found((_, found))
        and found == spare
    }
  }

  answer = dodge.roomiest(fight, goal, world => warn(world.first_loss)) catch Fault(fault) {
    if fault.problem is not :aims_at_no_player { fail fault }
    warn(fault.first_loss)
    return :aims(fault.frame)
  }

  match answer {
    :found((_, spare)) => :clear(spare)
    :trapped(frame) => :trapped(frame)
  }
}

// Returns none if the fight uses its seed, for a draw or a variant, before its search ends.
fn judge_any_seed(unseeded: Fight, goal: Goal, warn: fn(Loss?)) -> Verdict? {
  require unseeded.seed is none

  judge(unseeded, goal, warn) catch Fault { problem: :needs_a_seed, .. } { none }
}

// A lower rank is worse.
fn Verdict.rank(self) -> (Int, Int) {
  match self {
    :trapped(frame) => (0, frame)
    :aims(frame) => (1, frame)
    :clear(spare) => (2, spare.pixels)
  }
}

pub data Entry { seed: Int, verdict: Verdict }
pub data Summary { passed: Size, total: Size, worst_seed: Int }

pub Summary is Shown {
  fn text(self) -> Text { "passed {@passed} of {@total}, worst seed {@worst_seed}" }
}

spec fn Entry.is_worse_than(self, other: Entry) -> Bool {
  match (@verdict, other.verdict) {
    (:trapped(a), :trapped(b)) | (:aims(a), :aims(b)) => a < b or a == b and @seed < other.seed
    (:clear(a), :clear(b)) => a.pixels < b.pixels or a.pixels == b.pixels and @seed < other.seed
    (:trapped(_), _) | (:aims(_), :clear(_)) => true
    else => false
  }
}

pub fn summarize(entries: [Entry], need: Pixels) -> Summary {
  require not entries.is_empty()
  claim result.total == entries.size
  claim (result.passed == result.total)
    == every each in entries { each.verdict is :clear(spare) and spare.pixels >= need }

  claim any worst in entries {
    worst.seed == result.worst_seed and every each in entries { not each.is_worse_than(worst) }
  }

  worst = entries.min_by(each => (each.verdict.rank(), each.seed)) else panic("there's an entry")
  Summary {
    passed: entries.count(each => each.verdict is :clear(spare) and spare.pixels >= need),
    total: entries.size,
    worst_seed: worst.seed,
  }
}
