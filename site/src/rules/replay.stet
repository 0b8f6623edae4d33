// Replays the log with more battery or less use.
import ./count { amp_hour }
import ./logbook { Level, full_level }
import ./missed { MissedUse }
import ./plan { Plan }
import ./report { Report }
import ./steps { Step, are_joined, find_steps, goes_without }

// A log that's ready to replay. `misses` has one item for each blackout.
pub type Replay { pub readonly misses: List<MissedUse>, pub readonly steps: List<Step> }
  claim are_joined(@steps)
  claim every i, missed in @misses {
    if missed.unknown is none { goes_without(@steps, i) }
  }

pub fn Replay.of(report: Report) -> Replay {
  claim result.misses.size == report.blackouts.size

  misses = report.blackouts.map(blackout => MissedUse.of(report.history, blackout))
  Replay { steps: find_steps(report.history, misses), misses }
}

// What's left of `held` once the step's missed use is paid for. This may be below empty.
spec fn after_paying(step: Step, plan: Plan, held: Int) -> Int {
  start = if step.starts_full { step.capacity + plan.added * 3_600_000 } else { held }
  start - step.missed * (100 - plan.cut) / 100
}

// And once it has then moved with the true charge, and got back the cut's share.
spec fn after_moving(step: Step, plan: Plan, held: Int) -> Int {
  max(after_paying(step, plan, held), 0) + (step.after - step.before) + step.drawn * plan.cut / 100
}

// What the replay holds after this many steps.
spec fn held_after(steps: [Step], plan: Plan, count: Int) -> Int {
  decreases max(count, 0)

  if not (0 < count <= steps.size) { return 0 }
  step = steps[count - 1]
  moved = after_moving(step, plan, held_after(steps, plan, count - 1))
  min(max(moved, 0), step.capacity + plan.added * 3_600_000)
}

// What would have taken it below empty in this many steps, while this blackout was the latest.
spec fn lacked(steps: [Step], plan: Plan, position: Int, count: Int) -> Int {
  claim result >= 0
  decreases max(count, 0)

  if not (0 < count <= steps.size) { return 0 }
  (step, held) = (steps[count - 1], held_after(steps, plan, count - 1))
  earlier = lacked(steps, plan, position, count - 1)
  if not (step.blackout is some(latest) and latest == position) { return earlier }
  earlier - min(after_paying(step, plan, held), 0) - min(after_moving(step, plan, held), 0)
}

pub spec fn shortfall_of(replay: Replay, plan: Plan, position: Int) -> Int {
  lacked(replay.steps, plan, position, replay.steps.size)
}

// What the replay holds after a step, and what would have taken it below empty on the way.
data Outcome { held: Int, lacking: Int }

fn full_in(step: Step, plan: Plan) -> Int { step.capacity + plan.added * amp_hour }

fn play(step: Step, plan: Plan, held: Int) -> Outcome {
  full = full_in(step, plan)
  paid = (if step.starts_full { full } else { held }) - step.missed * (100 - plan.cut) / 100
  moved = max(paid, 0) + step.after - step.before + step.drawn * plan.cut / 100
  Outcome { held: moved.clamp(0, full), lacking: max(-paid, 0) + max(-moved, 0) }
}

// The milliamp-seconds that each blackout is short by.
pub fn Replay.shortfalls(self, plan: Plan) -> List<Int> {
  claim result.size == @misses.size
  claim every i, shortfall in result { shortfall == shortfall_of(self, plan, i) }

  var shortfalls = List.filled(@misses.size, 0), held = 0
  for count, step in @steps {
    invariant shortfalls.size == @misses.size and held == held_after(@steps, plan, count)
    invariant every i, shortfall in shortfalls { shortfall == lacked(@steps, plan, i, count) }

    outcome = play(step, plan, held)
    held = outcome.held
    if step.blackout is some(position) { shortfalls[position] += outcome.lacking }
  }

  shortfalls
}

// The replay at each of the report's readings, as a share of its own full. It's none where the
// charge is uncertain.
pub fn Replay.levels(self, report: Report, plan: Plan) -> List<Level?> {
  var levels: List<Level?> =
    report.history.marks.map(mark => if mark == :full { some(Level(full_level)) } else { none })
  var held = 0
  for step in @steps {
    held = play(step, plan, held).held
    if levels[step.to] is not none { continue }
    share = F64(held) / F64(full_in(step, plan))
    levels[step.to] = (share * F64(full_level)).round().to_int_clamped(0, full_level)
  }

  levels
}

// The harm to rule out: she buys more battery or uses less, and some blackout comes out worse.
pub proof fn more_never_hurts(replay: Replay, less: Plan, more: Plan) {
  require less.added <= more.added and less.cut <= more.cut
  claim every i in 0..replay.misses.size {
    shortfall_of(replay, more, i) <= shortfall_of(replay, less, i)
  }

  prove every i in 0..replay.misses.size {
    shortfall_of(replay, more, i) <= shortfall_of(replay, less, i)
  } by {
    holds_no_less(replay.steps, less, more, i, replay.steps.size)
  }
}

proof fn holds_no_less(steps: [Step], less: Plan, more: Plan, position: Int, count: Size) {
  require less.added <= more.added and less.cut <= more.cut and count <= steps.size
  claim held_after(steps, less, count) <= held_after(steps, more, count)
  claim lacked(steps, more, position, count) <= lacked(steps, less, position, count)
  decreases count

  if count > 0 {
    holds_no_less(steps, less, more, position, count - 1)
    step = steps[count - 1]
    prove step.missed * (100 - more.cut) <= step.missed * (100 - less.cut)
    prove step.drawn * less.cut <= step.drawn * more.cut
  }
}

// Another: the lights did fail, and the page says that changing nothing would have prevented it.
pub proof fn doing_nothing_prevents_nothing(replay: Replay, plan: Plan, position: Size) {
  require plan.added == 0 and plan.cut == 0
  require position < replay.misses.size and replay.misses[position].unknown is none
  claim shortfall_of(replay, plan, position) > 0

  never_beats_the_truth(replay.steps, plan, position, replay.steps.size)
}

proof fn never_beats_the_truth(steps: [Step], plan: Plan, position: Size, count: Size) {
  require plan.added == 0 and plan.cut == 0 and are_joined(steps) and count <= steps.size
  claim if count > 0 { held_after(steps, plan, count) <= steps[count - 1].after }
  claim every i in 0..count {
    if steps[i].blackout == position and steps[i].before == 0 and steps[i].missed > 0 {
      lacked(steps, plan, position, count) > 0
    }
  }

  decreases count

  if count > 0 { never_beats_the_truth(steps, plan, position, count - 1) }
}
