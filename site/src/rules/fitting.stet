// Notices when a log and the settings don't belong together.
import ./battery { Battery, is_unbroken }
import ./logbook { Logbook, Millivolts, median }
import ./pace { gap_minutes_for }

const system_volts = [6, 12, 24, 36, 48]

// The kind of system that this voltage is most like. A "12 V" battery sits at about 12.8.
fn system_of(millivolts: Int) -> Int {
  system_volts.min_by(volts => (millivolts * 1000 / (volts * 1067) - 1000).abs()) else 12
}

// The kind of system that the full and empty voltages are for.
pub fn system_set_for(battery: Battery) -> Int {
  system_of((battery.full_millivolts + battery.empty_millivolts) / 2)
}

fn usual_millivolts(log: Logbook) -> Int {
  median(log.readings.map(reading => Int(reading.millivolts))) else panic("a log has readings")
}

// The settings for a new log. With a 12 V system's voltages, every quiet hour of a 24 V one would
// look full, so they're scaled. The limit for a gap starts out automatic.
pub fn fitted(battery: Battery, log: Logbook) -> Battery {
  // Nothing else of hers is touched.
  claim result == Battery {
    ..battery,
    gap_minutes: none,
    old_gap_minutes: none,
    full_millivolts: result.full_millivolts,
    empty_millivolts: result.empty_millivolts,
  }

  unscaled = Battery { ..battery, gap_minutes: none, old_gap_minutes: none }
  wanted = system_of(usual_millivolts(log))
  current = system_set_for(battery)
  full = Millivolts.of(battery.full_millivolts * wanted / current) else return unscaled
  empty = Millivolts.of(battery.empty_millivolts * wanted / current) else return unscaled
  if empty >= full { return unscaled }
  Battery { ..unscaled, full_millivolts: full, empty_millivolts: empty }
}

// The settings once readings have been added to the `earlier` log. A short first part may have
// misled the fit, so voltages that still fit that are fitted to the whole. Others are her own.
pub fn refitted(battery: Battery, earlier: Logbook, whole: Logbook) -> Battery {
  // Adding readings neither sets a limit for gaps nor takes hers away.
  claim if battery.old_gap_minutes is none { result.gap_minutes == battery.gap_minutes }
  claim result.full_times == battery.full_times

  hers = settled(battery, earlier)
  if fitted(hers, earlier).full_millivolts != hers.full_millivolts { return hers }
  Battery { ..fitted(hers, whole), gap_minutes: hers.gap_minutes }
}

// A limit that version 1 saved with this log is hers, unless it's just what fitted the usual step.
// A single reading kept any limit of two minutes or more.
pub fn settled(battery: Battery, log: Logbook) -> Battery {
  minutes = battery.old_gap_minutes else return battery
  fit = log.usual_step().map(gap_minutes_for) else max(minutes, 2)
  Battery {
    ..battery,
    gap_minutes: if minutes == fit { none } else { minutes },
    old_gap_minutes: none,
  }
}

// The harm to rule out, whatever the pace elsewhere: the logger writes every `pace` seconds or
// sooner on both sides of a hole that's twice that and over three minutes, and no gap is marked.
pub proof fn a_hole_is_always_a_gap(battery: Battery, log: Logbook, after_hole: Size, pace: Size) {
  spec readings = log.readings

  require 11 < after_hole < readings.size - 11
  require every i in after_hole - 11..=after_hole + 11 {
    i == after_hole or readings[i].at - readings[i - 1].at <= pace
  }

  require readings[after_hole].at - readings[after_hole - 1].at > max(2 * pace, 180)

  claim not is_unbroken(log, fitted(battery, log), after_hole - 1, after_hole)
}

// And the opposite: the logger keeps a steady pace of three hours or less for 22 steps or more, and
// one of those is called a gap, though no hour was left out there.
pub proof fn a_steady_pace_has_no_gap(
  battery: Battery,
  log: Logbook,
  first: Size,
  last: Size,
  pace: Size,
) {
  require first + 22 <= last < log.readings.size and pace <= 10_800
  require every i in first + 1..=last { log.readings[i].at - log.readings[i - 1].at == pace }
  require every from in log.left_out {
    from + 3600 <= log.readings[first].at or log.readings[last].at < from
  }

  claim is_unbroken(log, fitted(battery, log), first, last)

  prove every step in first..last { log.paces[step] >= pace }
}

// Charging raises the voltage. If the two move against each other, the current's sign is wrong.
pub fn seems_reversed(log: Logbook) -> Bool {
  mean = log.readings.sum(reading => F64(reading.millivolts)) / F64(log.size())
  log.size() >= 10
    and log.readings.sum(it => (F64(it.millivolts) - mean) * F64(it.milliamps)) < -1.0
}
