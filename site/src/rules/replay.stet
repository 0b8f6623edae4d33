// Replays the log with more battery or less use.
import ./count { amp_hour }
import ./logbook { Level, full_level }
import ./missed { MissedUse }
import ./plan { Plan }
import ./report { Report }
import ./steps { Step, find_steps }

// A log that's ready to replay. `misses` has one item for each blackout.
pub type Replay { pub readonly misses: List<MissedUse>, pub readonly steps: List<Step> }

pub fn Replay.of(report: Report) -> Replay {
  misses = report.blackouts.map(blackout => MissedUse.of(report.history, blackout))
  Replay { steps: find_steps(report.history, misses), misses }
}

// What the replay holds after a step, and what would have taken it below empty on the way.
data Outcome { held: Int, lacking: Int }

fn full_in(step: Step, plan: Plan) -> Int { step.capacity + plan.added * amp_hour }

fn play(step: Step, plan: Plan, held: Int) -> Outcome {
  full = full_in(step, plan)
  paid = (if step.starts_full { full } else { held }) - step.missed * (100 - plan.cut) / 100
  moved = max(paid, 0) + step.after - step.before + step.drawn * plan.cut / 100
  Outcome { held: moved.clamp(0, full), lacking: max(-paid, 0) + max(-moved, 0) }
}

// The milliamp-seconds that each blackout is short by.
pub fn Replay.shortfalls(self, plan: Plan) -> List<Int> {
  var shortfalls = List.filled(@misses.size, 0), held = 0
  for step in @steps {
    outcome = play(step, plan, held)
    held = outcome.held
    if step.blackout is some(position) { shortfalls[position] += outcome.lacking }
  }

  shortfalls
}

// The replay at each of the report's readings, as a share of its own full. It's none where the
// charge is uncertain.
pub fn Replay.levels(self, report: Report, plan: Plan) -> List<Level?> {
  var levels: List<Level?> =
    report.history.marks.map(mark => if mark == :full { some(Level(full_level)) } else { none })
  var held = 0
  for step in @steps {
    held = play(step, plan, held).held
    if levels[step.to] is not none { continue }
    share = F64(held) / F64(full_in(step, plan))
    levels[step.to] = (share * F64(full_level)).round().to_int_clamped(0, full_level)
  }

  levels
}
