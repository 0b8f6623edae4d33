// The running count of the charge that has gone into the battery and come out of it.
import ./battery { Battery, is_unbroken }
import ./logbook { Logbook }
import ./marks { Mark }

// Charge is counted in milliamp-seconds.
pub const amp_hour = 3_600_000

// An unbroken record leads to this reading from an earlier full point, and nothing has flowed out.
pub spec fn is_still_full(log: Logbook, battery: Battery, marks: [Mark], index: Int) -> Bool {
  any full in 0..index {
    full < marks.size
      and marks[full] == :full
      and is_unbroken(log, battery, full, index)
      and every i in full + 1..=index { log.readings[i].milliamps >= 0 }
  }
}

// All of a current that flows out, and the battery's share of one that flows in.
pub spec fn kept_milliamps(log: Logbook, battery: Battery, index: Int) -> Int {
  require 0 <= index < log.readings.size
  claim result.abs() <= 2_000_000

  milliamps = log.readings[index].milliamps
  min(milliamps, 0) + max(milliamps, 0) * battery.efficiency / 100
}

// What flowed into the battery since the reading before, at the mean of the two currents.
pub spec fn flowed_at(log: Logbook, battery: Battery, marks: [Mark], index: Int) -> Int {
  claim if 0 < index < log.readings.size {
    result.abs() <= 2_000_000 * (log.readings[index].at - log.readings[index - 1].at)
  }

  if not is_unbroken(log, battery, index - 1, index) { return 0 }
  if is_still_full(log, battery, marks, index) { return 0 }
  seconds = log.readings[index].at - log.readings[index - 1].at
  (kept_milliamps(log, battery, index - 1) + kept_milliamps(log, battery, index)) * seconds / 2
}

// An unbroken record leads from this reading to a later full point, with no empty one on the way.
pub spec fn fills_again(log: Logbook, battery: Battery, marks: [Mark], index: Int) -> Bool {
  any full in index + 1..marks.size {
    is_unbroken(log, battery, index, full)
      and marks[full] == :full
      and every i in index + 1..full { marks[i] != :empty }
  }
}

// How much more the battery could hold. Between two full points, a count that rises above full is
// drift, which the correction needs to see. With no second one, nothing would take it off again. So
// the room is kept from the last full point until an empty one or a gap, and is otherwise none.
pub spec fn room_at(log: Logbook, battery: Battery, marks: [Mark], index: Int) -> Int? {
  claim if result is some(room) { room >= 0 }
  decreases max(index + 1, 0)

  if not (0 <= index < marks.size) or marks[index] == :empty { return none }
  if marks[index] == :full {
    return if fills_again(log, battery, marks, index) { none } else { 0 }
  }

  if not is_unbroken(log, battery, index - 1, index) { return none }
  max(try room_at(log, battery, marks, index - 1) - flowed_at(log, battery, marks, index), 0)
}

// What it gained since the reading before, which is no more than it had room for.
pub spec fn gained_at(log: Logbook, battery: Battery, marks: [Mark], index: Int) -> Int {
  claim if 0 < index < log.readings.size {
    result.abs() <= 2_000_000 * (log.readings[index].at - log.readings[index - 1].at)
  }

  flowed = flowed_at(log, battery, marks, index)
  if room_at(log, battery, marks, index - 1) is some(room) { min(flowed, room) } else { flowed }
}

// What it gained from one reading to a later one.
pub spec fn gained(log: Logbook, battery: Battery, marks: [Mark], first: Int, last: Int) -> Int {
  claim if 0 <= first <= last < log.readings.size {
    result.abs() <= 2_000_000 * (log.readings[last].at - log.readings[first].at)
  }

  decreases max(last - first, 0)

  if last <= first { return 0 }
  gained(log, battery, marks, first, last - 1) + gained_at(log, battery, marks, last)
}

// For each reading, the charge that the battery has gained since the first. Nothing is counted
// across a gap, so two counts can be compared only where the record between them is unbroken.
pub fn running_count(log: Logbook, battery: Battery, marks: [Mark]) -> List<Int> {
  require marks.size == log.size()
  claim result.size == log.readings.size
  claim every i, count in result { count == gained(log, battery, marks, 0, i) }

  var counts = List<Int>(), total = 0, is_topped_up = false, room: Int? = none
  for index, reading in log.readings {
    invariant counts.size == index and total == gained(log, battery, marks, 0, index - 1)
    invariant every i, count in counts { count == gained(log, battery, marks, 0, i) }
    invariant room == room_at(log, battery, marks, index - 1)
    invariant is_topped_up
      == (index > 0
        and (marks[index - 1] == :full or is_still_full(log, battery, marks, index - 1)))

    is_joined = index > 0 and not battery.has_gap_before(log, index)

    // What trickles into a full battery isn't stored, so the count waits for the next discharge.
    is_topped_up = is_topped_up and is_joined and reading.milliamps >= 0
    if is_joined and not is_topped_up {
      previous = log.readings[index - 1]
      both = stored(previous.milliamps, battery) + stored(reading.milliamps, battery)
      flowed = both * (reading.at - previous.at) / 2
      gain = min(flowed, room else flowed)
      total += gain
      room = room.map(it => it - gain)
    }

    if not is_joined or marks[index] == :empty { room = none }
    if marks[index] == :full {
      is_topped_up = true
      room = if is_filled_again(log, battery, marks, index) { none } else { 0 }
    }

    counts.push(total)
  }

  counts
}

fn is_filled_again(log: Logbook, battery: Battery, marks: [Mark], index: Size) -> Bool {
  proved require index < marks.size and marks.size == log.readings.size
  claim result == fills_again(log, battery, marks, index)

  for later in index + 1..marks.size {
    if battery.has_gap_before(log, later) or marks[later] == :empty { return false }
    if marks[later] == :full { return true }
  }

  false
}

pub fn stored(milliamps: Int, battery: Battery) -> Int {
  if milliamps > 0 { milliamps * battery.efficiency / 100 } else { milliamps }
}

// What was gained between two readings is the difference of their counts.
pub proof fn gains_add_up(log: Logbook, battery: Battery, marks: [Mark], first: Int, last: Int) {
  require 0 <= first <= last
  claim gained(log, battery, marks, first, last)
    == gained(log, battery, marks, 0, last) - gained(log, battery, marks, 0, first)
}

// On the way from the last full point to an empty one, the count is never above full.
pub proof fn stays_below_full(
  log: Logbook,
  battery: Battery,
  marks: [Mark],
  full: Size,
  index: Size,
  empty: Size,
) {
  require full <= index < empty < marks.size and is_unbroken(log, battery, full, empty)
  require marks[full] == :full and marks[empty] == :empty
  require every i in full + 1..empty { marks[i] is :plain | :dip }
  claim room_at(log, battery, marks, index) == some(-gained(log, battery, marks, full, index))
  decreases index

  if full < index {
    stays_below_full(log, battery, marks, full, index - 1, empty)
  }
}

pub proof fn loses_at_most(
  log: Logbook,
  battery: Battery,
  marks: [Mark],
  first: Size,
  last: Size,
  heaviest: Size,
) {
  require first <= last < log.readings.size
  require every i in first..=last { -log.readings[i].milliamps <= heaviest }
  claim -gained(log, battery, marks, first, last)
    <= heaviest * (log.readings[last].at - log.readings[first].at)
  decreases last

  if first < last {
    loses_at_most(log, battery, marks, first, last - 1, heaviest)

    // Neither end of the last step draws more than that.
    prove -flowed_at(log, battery, marks, last)
      <= heaviest * (log.readings[last].at - log.readings[last - 1].at)
  }
}

pub proof fn loses_at_least(
  log: Logbook,
  battery: Battery,
  marks: [Mark],
  first: Size,
  last: Size,
  lightest: Size,
) {
  require first < last and is_unbroken(log, battery, first, last)
  require lightest > 0 and lightest >= log.readings[first].milliamps
  require every i in first + 1..=last { -log.readings[i].milliamps >= lightest }
  claim -gained(log, battery, marks, first, last)
    >= lightest * (log.readings[last].at - log.readings[first + 1].at)
  decreases last

  if first + 1 < last {
    loses_at_least(log, battery, marks, first, last - 1, lightest)

    // Both ends of the last step draw at least that much.
    prove -flowed_at(log, battery, marks, last)
      >= lightest * (log.readings[last].at - log.readings[last - 1].at)
  }
}
