// Works out the charge between the points at which it's known.
import ./battery { Battery }
import ./capacity { Run, capacity_near }
import ./logbook { Level, Logbook, Reading, full_level }
import ./marks { Mark }

// `correction` is what was added to the running count to get `level`, in the same units.
pub data Estimate { level: Level, correction: Int = 0 }

// A reading whose level is known, or has to be taken as known.
data Anchor { at: Int, count: Int, level: Int }

// How to turn counts into levels along one leg, which is a stretch with no gap or known level in
// it. If there's an anchor at each end, the count from one misses the other by some amount. That's
// the drift, and it's taken to have built up evenly over the time between them.
data Scale { from: Anchor, to: Anchor?, capacity: Int }

// This is a float, since a long leg and a tiny capacity could overflow an Int.
fn Scale.counted(self, count: Int) -> F64 {
  F64(@from.level) + F64(count - @from.count) * F64(full_level) / F64(@capacity)
}

fn Scale.estimate(self, at: Int, count: Int) -> Estimate {
  var correction = 0.0
  if @to is some(to) {
    drift = F64(to.level) - @counted(to.count)
    correction = drift * F64(at - @from.at) / F64(to.at - @from.at)
  }

  Estimate {
    level: (@counted(count) + correction).round().to_int_clamped(0, full_level),
    correction: correction.round().to_int_clamped(-full_level, full_level),
  }
}

table known_level(mark: Mark) -> Level? {
  :full          => some(full_level)
  :empty         => some(0)
  :plain or :dip => none
}

// One estimate for each reading.
pub fn find_levels(
  log: Logbook,
  battery: Battery,
  marks: [Mark],
  counts: [Int],
  runs: [Run],
) -> List<Estimate> {
  require marks.size == log.size() and counts.size == log.size()
  claim result.size == marks.size
  claim every i, estimate in result {
    (if marks[i] == :full { estimate.level == 10_000 })
      and (if marks[i] == :empty { estimate.level == 0 })
  }

  var estimates = List<Estimate>(), scale: Scale? = none
  for index, reading in log.readings {
    if known_level(marks[index]) is some(level) {
      estimates.push(Estimate { level })
      scale = none
      continue
    }

    if battery.has_gap_before(log, index) { scale = none }
    current = scale else scale_of_leg(log, battery, marks, counts, runs, index)
    estimates.push(current.estimate(reading.at, counts[index]))
    scale = current
  }

  estimates
}

fn scale_of_leg(
  log: Logbook,
  battery: Battery,
  marks: [Mark],
  counts: [Int],
  runs: [Run],
  first: Size,
) -> Scale {
  var end = first + 1
  while is_joined(log, battery, end) and known_level(marks[end]) is none { end += 1 }
  before = if is_joined(log, battery, first) { anchor(log, marks, counts, first - 1) } else { none }
  after = if is_joined(log, battery, end) { anchor(log, marks, counts, end) } else { none }
  capacity = capacity_near(log, battery, runs, after?.at else log.readings[end - 1].at)
  if before is some(from) { return Scale { from, to: after, capacity } }

  // After a gap there's nothing to count on from, so count backward from the end of the leg.
  from = after else guess(log.readings[first..end], marks[first..end], counts[first..end], battery)
  Scale { from, to: none, capacity }
}

// Whether there's a reading at this index, and one just before it.
fn is_joined(log: Logbook, battery: Battery, index: Size) -> Bool {
  0 < index < log.size() and not battery.has_gap_before(log, index)
}

fn anchor(log: Logbook, marks: [Mark], counts: [Int], index: Size) -> Anchor? {
  Anchor { at: log.readings[index].at, count: counts[index], level: try known_level(marks[index]) }
}

// With no anchor at all, go by the voltage at the quietest moment outside a dip. A full battery at
// rest is about 45% of the way up from its empty voltage to its charging voltage.
fn guess(readings: [Reading], marks: [Mark], counts: [Int], battery: Battery) -> Anchor {
  var quietest = marks.find(:plain) else panic("a reading follows every dip")
  for index, reading in readings {
    if marks[index] == :dip { continue }
    if reading.milliamps.abs() < readings[quietest].milliamps.abs() { quietest = index }
  }

  above_empty = readings[quietest].millivolts - battery.empty_millivolts
  level =
    above_empty * full_level * 100 / (45 * (battery.full_millivolts - battery.empty_millivolts))
  Anchor { at: readings[quietest].at, count: counts[quietest], level: level.clamp(0, full_level) }
}
