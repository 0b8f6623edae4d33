// Judges the times at which she says that the battery was full.
import ./battery { Battery, ClockTime }
import ./logbook { Logbook, is_nearest, minute }

// A time is used only if there's a reading this near to it.
pub const reach_minutes = 30

// What becomes of one of her times. Each index is that of the nearest reading.
pub type Ruling = used(index: Size) | too_far | too_low(index: Size) | in_spike(index: Size)

// One of her times makes this reading a full point.
pub spec fn is_said_full(log: Logbook, battery: Battery, index: Int) -> Bool {
  any time in battery.full_times { makes_full(log, battery, time, index) }
}

pub spec fn makes_full(log: Logbook, battery: Battery, time: Int, index: Int) -> Bool {
  is_in_reach(log, time, index)
    and log.readings[index].millivolts > battery.empty_millivolts
    and not is_in_spike(log, battery, index)
}

// It's the nearest reading, and is within 30 minutes.
pub spec fn is_in_reach(log: Logbook, time: Int, index: Int) -> Bool {
  is_nearest(log, time, index) and (log.readings[index].at - time).abs() <= 1800
}

pub spec fn is_in_spike(log: Logbook, battery: Battery, index: Int) -> Bool {
  any first in 0..=index {
    any last in index..log.readings.size { is_spike(log, battery, first, last) }
  }
}

// A spike is a whole stretch at the full voltage that a lower reading follows. It has fewer than
// three readings, or lasts less than the hold time.
spec fn is_spike(log: Logbook, battery: Battery, first: Int, last: Int) -> Bool {
  0 <= first <= last < log.readings.size - 1
    and (first == 0 or log.readings[first - 1].millivolts < battery.full_millivolts)
    and log.readings[last + 1].millivolts < battery.full_millivolts
    and (every i in first..=last { log.readings[i].millivolts >= battery.full_millivolts })
    and (last - first < 2
      or log.readings[last].at - log.readings[first].at < battery.hold_minutes * 60)
}

pub fn judge_time(log: Logbook, battery: Battery, time: ClockTime) -> Ruling {
  // A time is used whenever it can be, and otherwise the reason that's given is true.
  claim every i in 0..log.readings.size {
    (result == :used(i)) == makes_full(log, battery, time, i)
  }

  claim match result {
    :used(index) => makes_full(log, battery, time, index)
    :too_far => every reading in log.readings { (reading.at - time).abs() > 1800 }
    :too_low(index) =>
      is_in_reach(log, time, index) and log.readings[index].millivolts <= battery.empty_millivolts
    :in_spike(index) => is_in_reach(log, time, index) and is_in_spike(log, battery, index)
  }

  index = log.nearest(time)
  reading = log.readings[index]
  if (reading.at - time).abs() > reach_minutes * minute { return :too_far }
  if reading.millivolts <= battery.empty_millivolts { return :too_low(index) }
  if is_spiking(log, battery, index) { :in_spike(index) } else { :used(index) }
}

// Widens the reading to its whole stretch, but gives up once that's too long for a spike.
fn is_spiking(log: Logbook, battery: Battery, index: Size) -> Bool {
  require index < log.size()
  claim result == is_in_spike(log, battery, index)

  if log.readings[index].millivolts < battery.full_millivolts { return false }
  var first = index, last = index
  while battery.is_too_brief(log, first, last) {
    invariant every i in first..=last { log.readings[i].millivolts >= battery.full_millivolts }

    if first > 0 and log.readings[first - 1].millivolts >= battery.full_millivolts {
      first -= 1
    } else {
      next = log.readings.get(last + 1) else return false
      if next.millivolts < battery.full_millivolts { return true }
      last += 1
    }
  }

  false
}
