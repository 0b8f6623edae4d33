// The running count of the charge that has gone into the battery and come out of it.
import ./battery { Battery, is_unbroken }
import ./logbook { Logbook }
import ./marks { Mark }

// Charge is counted in milliamp-seconds.
pub const amp_hour = 3_600_000

// An unbroken record leads to this reading from an earlier full point, and nothing has flowed out.
pub spec fn is_still_full(log: Logbook, battery: Battery, marks: [Mark], index: Int) -> Bool {
  any full in 0..index {
    full < marks.size
      and marks[full] == :full
      and is_unbroken(log, battery, full, index)
      and every i in full + 1..=index { log.readings[i].milliamps >= 0 }
  }
}

// All of a current that flows out, and the battery's share of one that flows in.
pub spec fn kept_milliamps(log: Logbook, battery: Battery, index: Int) -> Int {
  require 0 <= index < log.readings.size
  claim result.abs() <= 2_000_000

  milliamps = log.readings[index].milliamps
  min(milliamps, 0) + max(milliamps, 0) * battery.efficiency / 100
}

// What the battery gained since the reading before, at the mean of the two currents.
pub spec fn gained_at(log: Logbook, battery: Battery, marks: [Mark], index: Int) -> Int {
  claim if 0 < index < log.readings.size {
    result.abs() <= 2_000_000 * (log.readings[index].at - log.readings[index - 1].at)
  }

  if not is_unbroken(log, battery, index - 1, index) { return 0 }
  if is_still_full(log, battery, marks, index) { return 0 }
  seconds = log.readings[index].at - log.readings[index - 1].at
  (kept_milliamps(log, battery, index - 1) + kept_milliamps(log, battery, index)) * seconds / 2
}

// What it gained from one reading to a later one.
pub spec fn gained(log: Logbook, battery: Battery, marks: [Mark], first: Int, last: Int) -> Int {
  claim if 0 <= first <= last < log.readings.size {
    result.abs() <= 2_000_000 * (log.readings[last].at - log.readings[first].at)
  }

  decreases max(last - first, 0)

  if last <= first { return 0 }
  gained(log, battery, marks, first, last - 1) + gained_at(log, battery, marks, last)
}

// For each reading, the charge that the battery has gained since the first. Nothing is counted
// across a gap, so two counts can be compared only where the record between them is unbroken.
pub fn running_count(log: Logbook, battery: Battery, marks: [Mark]) -> List<Int> {
  require marks.size == log.size()
  claim result.size == log.readings.size
  claim every i, count in result { count == gained(log, battery, marks, 0, i) }

  var counts = List<Int>(), total = 0, is_topped_up = false
  for index, reading in log.readings {
    invariant counts.size == index and total == gained(log, battery, marks, 0, index - 1)
    invariant every i, count in counts { count == gained(log, battery, marks, 0, i) }
    invariant is_topped_up
      == (index > 0
        and (marks[index - 1] == :full or is_still_full(log, battery, marks, index - 1)))

    is_joined = index > 0 and not battery.has_gap_before(log, index)

    // What trickles into a full battery isn't stored, so the count waits for the next discharge.
    is_topped_up = is_topped_up and is_joined and reading.milliamps >= 0
    if is_joined and not is_topped_up {
      previous = log.readings[index - 1]
      both = stored(previous.milliamps, battery) + stored(reading.milliamps, battery)
      total += both * (reading.at - previous.at) / 2
    }

    if marks[index] == :full { is_topped_up = true }
    counts.push(total)
  }

  counts
}

fn stored(milliamps: Int, battery: Battery) -> Int {
  if milliamps > 0 { milliamps * battery.efficiency / 100 } else { milliamps }
}

// What was gained between two readings is the difference of their counts.
pub proof fn gains_add_up(log: Logbook, battery: Battery, marks: [Mark], first: Int, last: Int) {
  require 0 <= first <= last
  claim gained(log, battery, marks, first, last)
    == gained(log, battery, marks, 0, last) - gained(log, battery, marks, 0, first)
}

pub proof fn loses_at_most(
  log: Logbook,
  battery: Battery,
  marks: [Mark],
  first: Size,
  last: Size,
  heaviest: Size,
) {
  require first <= last < log.readings.size
  require every i in first..=last { -log.readings[i].milliamps <= heaviest }
  claim -gained(log, battery, marks, first, last)
    <= heaviest * (log.readings[last].at - log.readings[first].at)
  decreases last

  if first < last {
    loses_at_most(log, battery, marks, first, last - 1, heaviest)
  }
}

pub proof fn loses_at_least(
  log: Logbook,
  battery: Battery,
  marks: [Mark],
  first: Size,
  last: Size,
  lightest: Size,
) {
  require first < last and is_unbroken(log, battery, first, last)
  require lightest > 0 and lightest >= log.readings[first].milliamps
  require every i in first + 1..=last { -log.readings[i].milliamps >= lightest }
  claim -gained(log, battery, marks, first, last)
    >= lightest * (log.readings[last].at - log.readings[first + 1].at)
  decreases last

  if first + 1 < last {
    loses_at_least(log, battery, marks, first, last - 1, lightest)

    // Both ends of the last step draw at least that much.
    prove -gained_at(log, battery, marks, last)
      >= lightest * (log.readings[last].at - log.readings[last - 1].at)
  }
}
