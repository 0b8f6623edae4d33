// A charger goes on trickling into a full battery, which doesn't keep it. What's left out of the
// count for that is spilled. Only the charge goes by this, since it needs a capacity to say what's
// full.
import ./battery { Battery, is_unbroken }
import ./count { flowed_at, gained, gains_add_up, kept_milliamps, stays_below_full, stored }
import ./logbook { Logbook, Reading }
import ./marks { Mark }

// A charging current of no more than "Tapered to", below the full voltage.
pub spec fn is_float(log: Logbook, battery: Battery, index: Int) -> Bool {
  0 <= index < log.readings.size
    and 0 < log.readings[index].milliamps <= battery.tail_milliamps
    and log.readings[index].millivolts < battery.full_millivolts
}

// The part of the step to this reading that its ends on float bring in.
pub spec fn floated_at(log: Logbook, battery: Battery, index: Int) -> Int {
  claim result >= 0
  claim if 0 < index < log.readings.size {
    result <= 2_000_000 * (log.readings[index].at - log.readings[index - 1].at)
  }

  if not (0 < index < log.readings.size) { return 0 }
  early = if is_float(log, battery, index - 1) {
    kept_milliamps(log, battery, index - 1)
  } else {
    0
  }

  late = if is_float(log, battery, index) { kept_milliamps(log, battery, index) } else { 0 }
  (early + late) * (log.readings[index].at - log.readings[index - 1].at) / 2
}

// What has been spilled by this reading, counting on from `known`, where there was `room` for that
// much more. If the count is above full already, that's all of a step's float, and otherwise as
// much of it as would take the count above.
pub spec fn spilled(
  log: Logbook,
  battery: Battery,
  marks: [Mark],
  known: Int,
  room: Int,
  index: Int,
) -> Int {
  claim result >= 0
  claim if 0 <= known <= index < log.readings.size {
    result <= 2_000_000 * (log.readings[index].at - log.readings[known].at)
  }

  decreases max(index - known, 0)

  if index <= known { return 0 }
  earlier = spilled(log, battery, marks, known, room, index - 1)
  full = gained(log, battery, marks, 0, known) + room + earlier
  float = floated_at(log, battery, index)
  if gained(log, battery, marks, 0, index - 1) > full { return earlier + float }
  earlier + min(max(gained(log, battery, marks, 0, index) - full, 0), float)
}

// What's spilled in the step to this reading, if the battery is full at a count of `full`.
pub fn spill_at(log: Logbook, battery: Battery, counts: [Int], index: Size, full: Int) -> Int {
  require 0 < index < counts.size and counts.size == log.size()
  claim result
    == if counts[index - 1] > full {
      floated_at(log, battery, index)
    } else {
      min(max(counts[index] - full, 0), floated_at(log, battery, index))
    }

  (previous, reading) = (log.readings[index - 1], log.readings[index])
  float =
    (on_float(previous, battery) + on_float(reading, battery)) * (reading.at - previous.at) / 2
  if counts[index - 1] > full { float } else { (counts[index] - full).clamp(0, float) }
}

fn on_float(reading: Reading, battery: Battery) -> Int {
  is_trickle = 0 < reading.milliamps <= battery.tail_milliamps
  if is_trickle and reading.millivolts < battery.full_millivolts {
    stored(reading.milliamps, battery)
  } else {
    0
  }
}

// The harm to rule out: nothing but float comes in from `first` to `last`, for however long, and
// the battery seems to hold more than when it's full, or than it did if it was counted above that.
pub proof fn float_never_overfills(
  log: Logbook,
  battery: Battery,
  marks: [Mark],
  known: Size,
  room: Size,
  first: Size,
  last: Size,
) {
  spec full = gained(log, battery, marks, 0, known) + room
  spec held_before =
    gained(log, battery, marks, 0, first) - spilled(log, battery, marks, known, room, first)
  spec held_after =
    gained(log, battery, marks, 0, last) - spilled(log, battery, marks, known, room, last)

  require known <= first <= last < log.readings.size
  require every i in first..=last { is_float(log, battery, i) or log.readings[i].milliamps <= 0 }

  claim held_after <= max(full, held_before)

  decreases last

  if first < last {
    float_never_overfills(log, battery, marks, known, room, first, last - 1)
    prove flowed_at(log, battery, marks, last) <= floated_at(log, battery, last)
  }
}

// On a run, the count has stopped at full already.
pub proof fn a_run_spills_nothing(
  log: Logbook,
  battery: Battery,
  marks: [Mark],
  full: Size,
  index: Size,
  empty: Size,
) {
  require full <= index <= empty < marks.size and is_unbroken(log, battery, full, empty)
  require marks[full] == :full and marks[empty] == :empty
  require every i in full + 1..empty { marks[i] is :plain | :dip }
  require gained(log, battery, marks, full, empty) < 0
  claim spilled(log, battery, marks, full, 0, index) == 0
  decreases index

  if full < index {
    a_run_spills_nothing(log, battery, marks, full, index - 1, empty)
    stays_below_full(log, battery, marks, full, index - 1, empty)
    gains_add_up(log, battery, marks, full, index - 1)
  }
}
