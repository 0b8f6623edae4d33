// What a replay needs to know of each step, whatever her plan is.
import ./history { History }
import ./levels { leg_from }
import ./logbook { Level, full_level }
import ./missed { MissedUse, misses_something }

// The step to the reading at index `to`. Amounts are in milliamp-seconds.
pub data Step {
  to: Size,
  starts_full: Bool,
  capacity: Int,
  // The true charge at each end.
  before: Int,
  after: Int,
  drawn: Int,
  missed: Int,
  // The position of the latest blackout to have begun by its start.
  blackout: Size?,
} where capacity > 0 and before >= 0 and after >= 0 and drawn >= 0 and missed >= 0

// The true charge starts each step full, or as the step before left it, whatever their capacities.
pub spec fn are_joined(steps: [Step]) -> Bool {
  every i, step in steps {
    if step.starts_full {
      step.before == step.capacity
    } else {
      i > 0 and step.before == steps[i - 1].after
    }
  }
}

// One of this blackout's steps misses some use while the real battery is empty.
pub spec fn goes_without(steps: [Step], position: Int) -> Bool {
  any step in steps {
    step.blackout is some(latest) and latest == position and step.before == 0 and step.missed > 0
  }
}

// This leaves out the steps that have an uncertain charge at either end, or a full point at both.
pub fn find_steps(history: History, misses: [MissedUse]) -> List<Step> {
  proved require every missed in misses { misses_something(history, missed) }
  proved require every later in 0..misses.size {
    every earlier in 0..later { misses[earlier].from < misses[later].from }
  }

  claim are_joined(result)
  claim every i, missed in misses {
    if missed.unknown is none { goes_without(result, i) }
  }

  (readings, marks) = (history.log.readings, history.marks)
  var steps = List<Step>(), begun = 0, capacity = capacity_after(history, 0)
  for to in 1..readings.size {
    invariant are_joined(steps) and 0 <= begun <= misses.size
    invariant every i in begun..misses.size { misses[i].from >= to - 1 }
    invariant every i in 0..begun {
      if misses[i].unknown is none { goes_without(steps, i) }
    }

    invariant if not history.uncertain[to - 1] and marks[to - 1] != :full {
      steps.size > 0
        and steps[steps.size - 1].after == share_of(capacity, history.estimates[to - 1].level)
    }

    from = to - 1
    if begun < misses.size and misses[begun].from == from { begun += 1 }
    if history.uncertain[from] or history.uncertain[to] { continue }
    if marks[from] == :full and marks[to] == :full { continue }
    if marks[from] is :full | :empty { capacity = capacity_after(history, from) }
    both = max(-readings[from].milliamps, 0) + max(-readings[to].milliamps, 0)
    steps.push(Step {
      to,
      starts_full: marks[from] == :full,
      capacity,
      before: share_of(capacity, history.estimates[from].level),
      after: share_of(capacity, history.estimates[to].level),
      drawn: both * (readings[to].at - readings[from].at) / 2,
      missed: if begun > 0 { misses[begun - 1].in_step(history, from) } else { 0 },
      blackout: if begun > 0 { begun - 1 } else { none },
    })
  }

  steps
}

fn capacity_after(history: History, first: Size) -> Int {
  leg_from(history.log, history.battery, history.marks, history.runs, first).capacity
}

// It's done in two parts, since a huge capacity times a level could overflow.
fn share_of(capacity: Int, level: Level) -> Int {
  capacity / full_level * level + capacity % full_level * level / full_level
}
