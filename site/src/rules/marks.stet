// Finds the readings at which the charge is known without counting: full points and empty points.
import ./battery { Battery, is_unbroken, longest_step }
import ./full_times { is_in_spike, is_said_full, judge_time }
import ./logbook { Logbook, Reading, minute }

part lemmas/marks

// A `dip` is low only because of a load that passes, so its voltage says nothing about the charge.
pub type Mark = plain | dip | full | empty

// A low voltage that lasts this long isn't a passing dip.
pub const dip_minutes = 30

// A reading is a full point if the page finds it so, or if she has said so.
pub spec fn is_full_point(log: Logbook, battery: Battery, index: Int) -> Bool {
  ends_held_taper(log, battery, index) or is_said_full(log, battery, index)
}

// One that's found ends a stretch of three readings or more, with no gap, that lasts for the hold
// time. All through it the voltage is high and the current is a trickle, which hasn't risen by the
// end.
pub spec fn ends_held_taper(log: Logbook, battery: Battery, last: Int) -> Bool {
  any first in 0..last - 1 { is_held_taper(log, battery, first, last) }
}

pub spec fn is_held_taper(log: Logbook, battery: Battery, first: Int, last: Int) -> Bool {
  is_unbroken(log, battery, first, last)
    and log.readings[last].at - log.readings[first].at >= battery.hold_minutes * 60
    and log.readings[last].milliamps <= log.readings[first].milliamps
    and every i in first..=last {
      log.readings[i].millivolts >= battery.full_millivolts
        and 0 <= log.readings[i].milliamps <= battery.tail_milliamps
    }
}

// A passing dip is a whole stretch of low readings that lasts less than 30 minutes, and is under
// load all through. The next reading follows with no gap, and doesn't show the load cut off.
pub spec fn is_in_passing_dip(log: Logbook, battery: Battery, index: Int) -> Bool {
  any first in 0..=index {
    any last in index..log.readings.size { is_passing_dip(log, battery, first, last) }
  }
}

pub spec fn is_passing_dip(log: Logbook, battery: Battery, first: Int, last: Int) -> Bool {
  first <= last
    and is_unbroken(log, battery, first, last + 1)
    and (if is_unbroken(log, battery, first - 1, first) {
      log.readings[first - 1].millivolts > battery.empty_millivolts
    })
    and log.readings[last + 1].millivolts > battery.empty_millivolts
    and not shows_cut_off(log.readings[last + 1], battery)
    and log.readings[last].at - log.readings[first].at < 1800
    and every i in first..=last {
      log.readings[i].millivolts <= battery.empty_millivolts
        and -log.readings[i].milliamps > battery.idle_milliamps
    }
}

// No more flows, either way, than with the lights out, and the voltage is at most three tenths of
// the way back from empty to full.
pub spec fn shows_cut_off(reading: Reading, battery: Battery) -> Bool {
  -battery.idle_milliamps <= reading.milliamps <= battery.idle_milliamps
    and 10 * reading.millivolts <= 7 * battery.empty_millivolts + 3 * battery.full_millivolts
}

// A low reading with no more coming in than with the lights out, where the next is missing, is low
// too or shows a cut-off.
pub spec fn stays_down(log: Logbook, battery: Battery, index: Int) -> Bool {
  0 <= index < log.readings.size
    and log.readings[index].millivolts <= battery.empty_millivolts
    and log.readings[index].milliamps <= battery.idle_milliamps
    and if is_unbroken(log, battery, index, index + 1) {
      log.readings[index + 1].millivolts <= battery.empty_millivolts
        or shows_cut_off(log.readings[index + 1], battery)
    }
}

// Whether this reading, taken alone, looks like a full battery.
pub fn looks_full(reading: Reading, battery: Battery) -> Bool {
  reading.millivolts >= battery.full_millivolts and 0 <= reading.milliamps <= battery.tail_milliamps
}

pub fn is_found_full(log: Logbook, battery: Battery, index: Size) -> Bool {
  require index < log.size()
  claim result == ends_held_taper(log, battery, index)

  last = log.readings[index]
  if not looks_full(last, battery) { return false }
  for from in reverse 0..index {
    first = log.readings[from]
    if battery.has_gap_before(log, from + 1) or not looks_full(first, battery) { return false }
    is_held = index - from >= 2 and last.at - first.at >= battery.hold_minutes * minute
    if is_held and last.milliamps <= first.milliamps { return true }
  }

  false
}

// Whether this reading is empty, unless it's in a passing dip. A low voltage looks empty if it
// stays low, or the load is cut off, or the readings stop.
fn looks_empty(log: Logbook, battery: Battery, index: Size) -> Bool {
  require index < log.size()
  claim result == stays_down(log, battery, index)

  reading = log.readings[index]
  if reading.millivolts > battery.empty_millivolts or battery.is_charging(reading) { return false }
  next = log.readings.get(index + 1) else return true
  battery.has_gap_before(log, index + 1)
    or next.millivolts <= battery.empty_millivolts
    or is_cut_off(next, battery)
}

// An empty battery's voltage rebounds a little when its load is cut. If it comes a long way back,
// the load has only finished.
pub fn is_cut_off(reading: Reading, battery: Battery) -> Bool {
  claim result == shows_cut_off(reading, battery)

  rebound = reading.millivolts - battery.empty_millivolts
  not battery.is_charging(reading)
    and not battery.is_drawing(reading)
    and rebound * 10 <= (battery.full_millivolts - battery.empty_millivolts) * 3
}

// For each reading, whether it's in a passing dip. Each stretch of low readings is judged once, at
// the reading that follows it, since a fast logger can write thousands in one dip.
fn find_dips(log: Logbook, battery: Battery) -> List<Bool> {
  claim result.size == log.readings.size
  claim every i, is_dip in result { is_dip == is_in_passing_dip(log, battery, i) }

  var dips = List.filled(log.size(), false), first = 0
  for index, reading in log.readings {
    // The readings from `first` up to this one are low, and are all of their stretch so far.
    invariant first <= index and dips.size == log.readings.size
    invariant every i in first..index { log.readings[i].millivolts <= battery.empty_millivolts }
    invariant first == index or is_unbroken(log, battery, first, index - 1)
    invariant if is_unbroken(log, battery, first - 1, first) {
      log.readings[first - 1].millivolts > battery.empty_millivolts
    }

    invariant every i, is_dip in dips {
      is_dip == (i < first and is_in_passing_dip(log, battery, i))
    }

    if battery.has_gap_before(log, index) { first = index }
    if reading.millivolts <= battery.empty_millivolts { continue }
    if first < index and has_passed(log.readings[first..index], reading, battery) {
      dips[first..index].fill(true)
    }

    first = index + 1
  }

  dips
}

fn has_passed(lows: [Reading], next: Reading, battery: Battery) -> Bool {
  require lows.size > 0

  lows[lows.size - 1].at - lows[0].at < dip_minutes * minute
    and lows.all(low => battery.is_drawing(low))
    and not is_cut_off(next, battery)
}

// One mark for each reading.
pub fn find_marks(log: Logbook, battery: Battery) -> List<Mark> {
  claim result.size == log.readings.size
  claim every i, mark in result { (mark == :full) == is_full_point(log, battery, i) }
  claim every i, mark in result { (mark == :dip) == is_in_passing_dip(log, battery, i) }
  claim every i, mark in result {
    (mark == :empty) == (stays_down(log, battery, i) and not is_in_passing_dip(log, battery, i))
  }

  dips = find_dips(log, battery)
  var marks = List.filled_by(log.size(), index => if dips[index] {
    Mark.dip
  } else {
    mark_at(log, battery, index)
  })

  for time in battery.full_times {
    if judge_time(log, battery, time) is :used(index) { marks[index] = :full }
  }

  marks
}

fn mark_at(log: Logbook, battery: Battery, index: Size) -> Mark {
  require index < log.size()

  if is_found_full(log, battery, index) { return :full }
  if looks_empty(log, battery, index) { :empty } else { :plain }
}
