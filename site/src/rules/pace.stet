// How often the logger was writing. That can change along a log, so each step has its own pace.
import ./logbook { Reading, minute }

part lemmas/pace

// How many steps on each side of one are asked for its pace.
const side = 11

// The median of the eleven steps before this one, or of the eleven after, whichever is longer. A
// side with fewer doesn't count, and if neither does, it's the median of them all.
pub spec fn pace_of(readings: [Reading], step: Int) -> Int {
  opaque

  require 0 <= step < readings.size - 1

  steps = range_list(1, readings.size).map(i => readings[i].at - readings[i - 1].at)
  (has_before, has_after) = (step >= 11, step + 12 <= steps.size)
  if not has_before and not has_after { return steps.sorted()[steps.size / 2] }
  if not has_before { return steps[step + 1..step + 12].sorted()[5] }
  if not has_after { return steps[step - 11..step].sorted()[5] }
  max(steps[step - 11..step].sorted()[5], steps[step + 1..step + 12].sorted()[5])
}

// The pace, in seconds, of the step from each reading to the next.
pub fn find_paces(readings: [Reading]) -> List<Int> {
  require readings.size > 0
  claim never panics
  claim result.size == readings.size - 1
  claim every step, pace in result { pace == pace_of(readings, step) }

  steps = List.filled_by(readings.size - 1, i => readings[i + 1].at - readings[i].at)
  medians = List.filled_by(max(steps.size - side + 1, 0), i => middle(steps[i..i + side]))
  List.filled_by(steps.size, step => match (medians.get(step - side), medians.get(step + 1)) {
    (some(before), some(after)) => max(before, after)
    (some(only), none) | (none, some(only)) => only
    (none, none) => middle(steps)
  })
}

// The median of a few steps. It's found by counting, since sorting each side of each step would add
// a third to the time that a long log takes to open.
fn middle(steps: [Int]) -> Int {
  require steps.size > 0
  claim result == steps.sorted()[steps.size / 2]
  claim never panics

  for index, step in steps {
    invariant every i in 0..index { steps[i] != steps.sorted()[steps.size / 2] }

    proof counts_find_its_place(steps, steps.size / 2, step)
    if steps.count(it => it < step) <= steps.size / 2 < steps.count(it => it <= step) {
      return step
    }
  }

  panic("some step is in the middle")
}

// A step and a half, in whole minutes, so that one missing reading makes a gap unless they're a
// minute apart or less.
pub fn gap_minutes_for(pace: Int) -> Int { (pace * 3 / 2).ceil_div(minute).clamp(2, 180) }
