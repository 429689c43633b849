// What a survey says of one fight, and of all the seeds at one difficulty.
import ./dodge
import ./number { Frames }
import ./projectile { Fault, Loss }
import ./room { Pixels, Room }
import ./search { Goal }
import ./world { Fight }

pub type Verdict = trapped(Frames) | aims(Frames) | clear(Room)

pub Verdict is Shown {
  fn text(self) -> Text {
    match self {
      :trapped(frame) => "no route survives frame {frame}"
      :aims(frame) => "aims on frame {frame}"
      :clear(spare) => "{spare}"
    }
  }
}

// Fails with any Fault but aiming. `warn` is told of the first lost launch, as `dodge` would meet
// it.
pub fn judge(fight: Fight, goal: Goal, warn: fn(Loss?)) -> Verdict {
  // Room is only reported for a route that has passed a replay with that much added.
  claim if succeeds and result is :clear(spare) {
    any dodge.roomiest(searched, asked, _) returned answer {
      identical(searched, fight)
        and asked == goal
        and answer is :found((_, found))
        and found == spare
    }
  }

  answer = dodge.roomiest(fight, goal, world => warn(world.first_loss)) catch Fault(fault) {
    if fault.problem is not :aims_at_no_player { fail fault }
    warn(fault.first_loss)
    return :aims(fault.frame)
  }

  match answer {
    :found((_, spare)) => :clear(spare)
    :trapped(frame) => :trapped(frame)
  }
}

// Returns none if the fight uses its seed, for a draw or a variant, before its search ends.
pub fn judge_any_seed(fight: Fight, goal: Goal, warn: fn(Loss?)) -> Verdict? {
  judge(Fight { ..fight, seed: none }, goal, warn) catch Fault { problem: :needs_a_seed, .. } {
    none
  }
}

// A lower rank is worse.
fn Verdict.rank(self) -> (Int, Int) {
  match self {
    :trapped(frame) => (0, frame)
    :aims(frame) => (1, frame)
    :clear(spare) => (2, spare.pixels)
  }
}

pub data Entry { seed: Int, verdict: Verdict }
pub data Summary { passed: Size, total: Size, worst_seed: Int }

pub Summary is Shown {
  fn text(self) -> Text { "passed {@passed} of {@total}, worst seed {@worst_seed}" }
}

spec fn Entry.is_worse_than(self, other: Entry) -> Bool {
  match (@verdict, other.verdict) {
    (:trapped(a), :trapped(b)) | (:aims(a), :aims(b)) => a < b or a == b and @seed < other.seed
    (:clear(a), :clear(b)) => a.pixels < b.pixels or a.pixels == b.pixels and @seed < other.seed
    (:trapped(_), _) | (:aims(_), :clear(_)) => true
    else => false
  }
}

pub fn summarize(entries: [Entry], need: Pixels) -> Summary {
  require not entries.is_empty()
  claim result.total == entries.size
  claim (result.passed == result.total)
    == every each in entries { each.verdict is :clear(spare) and spare.pixels >= need }

  claim any worst in entries {
    worst.seed == result.worst_seed and every each in entries { not each.is_worse_than(worst) }
  }

  worst = entries.min_by(each => (each.verdict.rank(), each.seed)) else panic("there's an entry")
  Summary {
    passed: entries.count(each => each.verdict is :clear(spare) and spare.pixels >= need),
    total: entries.size,
    worst_seed: worst.seed,
  }
}
