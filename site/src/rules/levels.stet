// Works out the charge between the points at which it's known.
import ./battery { Battery, is_unbroken }
import ./capacity { Run, capacity_near }
import ./count { gained }
import ./float { spill_at, spilled }
import ./logbook { Level, Logbook, Reading, Time, full_level }
import ./marks { Mark }

part lemmas/levels

// `correction` is what was added to the running count to get `level`, in the same units.
pub data Estimate { level: Level, correction: Int = 0 }

// A reading whose level is known, or has to be taken as known.
data Anchor { at: Time, count: Int, level: Int }

// How to turn counts into levels along one leg, which is a stretch with no gap or known level in
// it. If there's an anchor at each end, the count from one misses the other by some amount. That's
// the drift, and it's taken to have built up evenly over the time between them.
data Scale { from: Anchor, to: Anchor?, capacity: Int }

// The float that the step to this reading spills, after `earlier` since the anchor. Nothing is
// spilled where it's counted backward.
fn Scale.spill(
  self,
  log: Logbook,
  battery: Battery,
  counts: [Int],
  index: Size,
  earlier: Int,
) -> Int {
  if log.readings[index].at <= @from.at { return 0 }
  room = Int(i128(@capacity) * (full_level - @from.level) / full_level)
  spill_at(log, battery, counts, index, @from.count + room + earlier)
}

// This is a float, since a long leg and a tiny capacity could overflow an Int.
fn Scale.counted(self, count: Int) -> F64 {
  F64(@from.level) + F64(count - @from.count) * F64(full_level) / F64(@capacity)
}

fn Scale.estimate(self, at: Int, count: Int) -> Estimate {
  var correction = 0.0
  if @to is some(to) {
    drift = F64(to.level) - @counted(to.count)
    correction = drift * F64(at - @from.at) / F64(to.at - @from.at)
  }

  Estimate {
    level: (@counted(count) + correction).round().to_int_clamped(0, full_level),
    correction: correction.round().to_int_clamped(-full_level, full_level),
  }
}

table known_level(mark: Mark) -> Level? {
  :full          => some(full_level)
  :empty         => some(0)
  :plain or :dip => none
}

// A leg is a whole stretch of readings with no gap, full point or empty point in it.
pub spec fn is_leg(log: Logbook, battery: Battery, marks: [Mark], first: Int, last: Int) -> Bool {
  marks.size == log.readings.size
    and is_unbroken(log, battery, first, last)
    and (every i in first..=last { marks[i] is :plain | :dip })
    and (if is_unbroken(log, battery, first - 1, first) { marks[first - 1] is :full | :empty })
    and if is_unbroken(log, battery, last, last + 1) { marks[last + 1] is :full | :empty }
}

// The level at a reading by the count alone, from a full or empty point before it or after it.
// Counting on from one, the float that's spilled is left out.
pub spec fn counted_from(
  log: Logbook,
  battery: Battery,
  marks: [Mark],
  known: Int,
  index: Int,
  capacity: Int,
) -> F64 {
  require 0 < capacity <= Int.max_value()
  require marks.size == log.readings.size and 0 <= known < marks.size and 0 <= index < marks.size

  room = if marks[known] == :full { 0 } else { capacity }
  change = gained(log, battery, marks, 0, index)
    - gained(log, battery, marks, 0, known)
    - spilled(log, battery, marks, known, room, index)
  F64(if marks[known] == :full { 10_000 } else { 0 }) + F64(change) * 10_000.0 / F64(capacity)
}

pub spec fn is_rounded(estimate: Estimate, counted: F64, correction: F64) -> Bool {
  estimate.level == (counted + correction).round().to_int_clamped(0, 10_000)
    and estimate.correction == correction.round().to_int_clamped(-10_000, 10_000)
}

// What the estimate for a reading on this leg has to be. With a known point at each end, what the
// count misses by is spread over the time between them. With one, it's counted from there. With
// none it's a guess, of which this says nothing.
pub spec fn is_estimate_on_leg(
  log: Logbook,
  battery: Battery,
  marks: [Mark],
  runs: [Run],
  first: Int,
  last: Int,
  index: Int,
  estimate: Estimate,
) -> Bool {
  require is_leg(log, battery, marks, first, last)
  require first <= index <= last
  require every run in runs { run.empty < log.readings.size }

  (before, after) = (first - 1, last + 1)
  has_before = is_unbroken(log, battery, before, first)
  has_after = is_unbroken(log, battery, last, after)
  capacity =
    capacity_near(log, battery, runs, log.readings[if has_after { after } else { last }].at)
  if has_before and has_after {
    missed = F64(if marks[after] == :full { 10_000 } else { 0 })
      - counted_from(log, battery, marks, before, after, capacity)
    start = log.readings[before].at
    correction = missed * F64(log.readings[index].at - start) / F64(log.readings[after].at - start)
    return is_rounded(
      estimate,
      counted_from(log, battery, marks, before, index, capacity),
      correction,
    )
  }

  if not has_before and not has_after { return true }
  known = if has_before { before } else { after }
  is_rounded(estimate, counted_from(log, battery, marks, known, index, capacity), 0.0)
}

pub spec fn is_estimate_at(
  log: Logbook,
  battery: Battery,
  marks: [Mark],
  runs: [Run],
  index: Int,
  estimate: Estimate,
) -> Bool {
  require every run in runs { run.empty < log.readings.size }

  every first in 0..=index {
    every last in index..log.readings.size {
      if is_leg(log, battery, marks, first, last) {
        is_estimate_on_leg(log, battery, marks, runs, first, last, index, estimate)
      }
    }
  }
}

// One estimate for each reading.
pub fn find_levels(
  log: Logbook,
  battery: Battery,
  marks: [Mark],
  counts: [Int],
  runs: [Run],
) -> List<Estimate> {
  require marks.size == log.size() and counts.size == log.size()
  proved require every run in runs { run.empty < log.readings.size }
  proved require every i, count in counts { count == gained(log, battery, marks, 0, i) }
  claim result.size == marks.size
  claim every i, estimate in result { is_estimate_at(log, battery, marks, runs, i, estimate) }
  claim every i, estimate in result {
    (if marks[i] == :full { estimate.level == 10_000 })
      and (if marks[i] == :empty { estimate.level == 0 })
  }

  var estimates = List<Estimate>(), scale: Scale? = none, spill = 0
  spec var first = 0
  for index, reading in log.readings {
    invariant estimates.size == index

    invariant if scale is some(it) {
      0 <= first < index
        and is_unbroken(log, battery, first, index - 1)
        and (every i in first..index { marks[i] is :plain | :dip })
        and (if is_unbroken(log, battery, first - 1, first) { marks[first - 1] is :full | :empty })
        and is_scale_from(log, battery, marks, counts, runs, first, it)
    } else {
      index == 0 or marks[index - 1] is :full | :empty
    }

    invariant if scale is some(it) {
      if is_unbroken(log, battery, first - 1, first) {
        spill == spilled_on_leg(log, battery, marks, first, it, index - 1)
      } else {
        it.from.at < log.readings[index - 1].at or spill == 0
      }
    }

    if known_level(marks[index]) is some(level) {
      estimates.push(Estimate { level })
      scale = none
      continue
    }

    if battery.has_gap_before(log, index) { scale = none }
    spec first = if scale is none { index } else { first }
    if scale is none { spill = 0 }
    current = scale else scale_of_leg(log, battery, marks, counts, runs, index)
    spill += current.spill(log, battery, counts, index, spill)
    estimates.push(current.estimate(reading.at, counts[index] - spill))
    scale = current
  }

  estimates
}

fn scale_of_leg(
  log: Logbook,
  battery: Battery,
  marks: [Mark],
  counts: [Int],
  runs: [Run],
  first: Size,
) -> Scale {
  proved require first < log.readings.size
    and marks.size == log.readings.size
    and counts.size == marks.size
  proved require every run in runs { run.empty < log.readings.size }
  proved require every i, count in counts { count == gained(log, battery, marks, 0, i) }
  proved require if is_unbroken(log, battery, first - 1, first) {
    marks[first - 1] is :full | :empty
  }

  claim is_scale_from(log, battery, marks, counts, runs, first, result)

  Leg { end, capacity } = leg_from(log, battery, marks, runs, first)
  before = if is_joined(log, battery, first) { anchor(log, marks, counts, first - 1) } else { none }
  after = if is_joined(log, battery, end) { anchor(log, marks, counts, end) } else { none }
  if before is some(from) {
    open = Scale { from, to: none, capacity }
    to = after else return open

    // What's spilled on the way isn't drift.
    var spill = 0
    for index in first..=end {
      invariant spill == spilled_on_leg(log, battery, marks, first, open, index - 1)

      spill += open.spill(log, battery, counts, index, spill)
    }

    return Scale { ..open, to: Anchor { ..to, count: to.count - spill } }
  }

  // After a gap there's nothing to count on from, so count backward from the end of the leg.
  from = after else guess(log.readings[first..end], marks[first..end], counts[first..end], battery)
  Scale { from, to: none, capacity }
}

// `end` is the index just past the leg, and `capacity` is what the charge along it is a share of.
pub data Leg { end: Size, capacity: Int }

// The leg that goes on from this reading to the next full point, empty point or gap.
pub fn leg_from(log: Logbook, battery: Battery, marks: [Mark], runs: [Run], first: Size) -> Leg {
  require first < log.size() and marks.size == log.size()
  proved require every run in runs { run.empty < log.readings.size }

  claim is_unbroken(log, battery, first, result.end - 1)
  claim every i in first + 1..result.end { marks[i] is :plain | :dip }
  claim if is_unbroken(log, battery, result.end - 1, result.end) {
    marks[result.end] is :full | :empty
      and result.capacity == capacity_near(log, battery, runs, log.readings[result.end].at)
  } else {
    result.capacity == capacity_near(log, battery, runs, log.readings[result.end - 1].at)
  }

  var end = first + 1
  while is_joined(log, battery, end) and known_level(marks[end]) is none { end += 1 }
  last = if is_joined(log, battery, end) { end } else { end - 1 }
  Leg { end, capacity: capacity_near(log, battery, runs, log.readings[last].at) }
}

// Whether there's a reading at this index, and one just before it.
fn is_joined(log: Logbook, battery: Battery, index: Size) -> Bool {
  0 < index < log.size() and not battery.has_gap_before(log, index)
}

fn anchor(log: Logbook, marks: [Mark], counts: [Int], index: Size) -> Anchor? {
  Anchor { at: log.readings[index].at, count: counts[index], level: try known_level(marks[index]) }
}

// With no anchor at all, go by the voltage at the quietest moment outside a dip. A full battery at
// rest is about 45% of the way up from its empty voltage to its charging voltage.
fn guess(readings: [Reading], marks: [Mark], counts: [Int], battery: Battery) -> Anchor {
  var quietest = marks.find(:plain) else panic("a reading follows every dip")
  for index, reading in readings {
    if marks[index] == :dip { continue }
    if reading.milliamps.abs() < readings[quietest].milliamps.abs() { quietest = index }
  }

  above_empty = readings[quietest].millivolts - battery.empty_millivolts
  level =
    above_empty * full_level * 100 / (45 * (battery.full_millivolts - battery.empty_millivolts))
  Anchor { at: readings[quietest].at, count: counts[quietest], level: level.clamp(0, full_level) }
}
