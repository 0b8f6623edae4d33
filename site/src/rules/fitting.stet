// Notices when a log and the settings don't belong together.
import ./battery { Battery, is_unbroken }
import ./logbook { Logbook, Millivolts, median }

const system_volts = [6, 12, 24, 36, 48]

// The kind of system that this voltage is most like. A "12 V" battery sits at about 12.8.
fn system_of(millivolts: Int) -> Int {
  system_volts.min_by(volts => (millivolts * 1000 / (volts * 1067) - 1000).abs()) else 12
}

// The kind of system that the full and empty voltages are for.
pub fn system_set_for(battery: Battery) -> Int {
  system_of((battery.full_millivolts + battery.empty_millivolts) / 2)
}

fn usual_millivolts(log: Logbook) -> Int {
  median(log.readings.map(reading => Int(reading.millivolts))) else panic("a log has readings")
}

// With a 12 V system's voltages, every quiet hour of a 24 V one would look full, so they're scaled
// to the log's.
fn scaled(battery: Battery, log: Logbook) -> Battery {
  claim differ_only_in_voltages(result, battery)

  (wanted, current) = (system_of(usual_millivolts(log)), system_set_for(battery))
  full = Millivolts.of(battery.full_millivolts * wanted / current) else return battery
  empty = Millivolts.of(battery.empty_millivolts * wanted / current) else return battery
  if empty >= full { return battery }
  Battery { ..battery, full_millivolts: full, empty_millivolts: empty }
}

spec fn differ_only_in_voltages(one: Battery, other: Battery) -> Bool {
  one == Battery {
    ..other,
    full_millivolts: one.full_millivolts,
    empty_millivolts: one.empty_millivolts,
  }
}

// The settings for a new log. The limit for a gap starts out automatic.
pub fn fitted(battery: Battery, log: Logbook) -> Battery {
  // Nothing else of hers is touched.
  claim differ_only_in_voltages(result, battery.with_gap_minutes(none))

  scaled(battery.with_gap_minutes(none), log)
}

// The settings once readings have been added to the `earlier` log. A short first part may have
// misled the fit, so voltages that still fit that are fitted to the whole. Others are her own.
pub fn refitted(battery: Battery, earlier: Logbook, whole: Logbook) -> Battery {
  // Adding readings neither sets a limit for gaps nor takes hers away, and keeps her times.
  claim differ_only_in_voltages(result, battery)

  still_fits = scaled(battery, earlier).full_millivolts == battery.full_millivolts
  if still_fits { scaled(battery, whole) } else { battery }
}

// The harm to rule out, whatever the pace elsewhere: the logger writes every `pace` seconds or
// sooner on both sides of a hole that's twice that and over three minutes, and no gap is marked.
pub proof fn a_hole_is_always_a_gap(battery: Battery, log: Logbook, after_hole: Size, pace: Size) {
  spec readings = log.readings

  require 11 < after_hole < readings.size - 11
  require every i in after_hole - 11..=after_hole + 11 {
    i == after_hole or readings[i].at - readings[i - 1].at <= pace
  }

  require readings[after_hole].at - readings[after_hole - 1].at > max(2 * pace, 180)

  claim not is_unbroken(log, fitted(battery, log), after_hole - 1, after_hole)

  prove log.paces[after_hole - 1] <= pace
}

// And the opposite: the logger keeps a steady pace of three hours or less for 22 steps or more, and
// one of those is called a gap, though no hour was left out there.
pub proof fn a_steady_pace_has_no_gap(
  battery: Battery,
  log: Logbook,
  first: Size,
  last: Size,
  pace: Size,
) {
  require first + 22 <= last < log.readings.size and pace <= 10_800
  require every i in first + 1..=last { log.readings[i].at - log.readings[i - 1].at == pace }
  require every from in log.left_out {
    from + 3600 <= log.readings[first].at or log.readings[last].at < from
  }

  claim is_unbroken(log, fitted(battery, log), first, last)

  prove every step in first..last { log.paces[step] >= pace }
}

// Charging raises the voltage. If the two move against each other, the current's sign is wrong.
pub fn seems_reversed(log: Logbook) -> Bool {
  mean = log.readings.sum(reading => F64(reading.millivolts)) / F64(log.size())
  log.size() >= 10
    and log.readings.sum(it => (F64(it.millivolts) - mean) * F64(it.milliamps)) < -1.0
}
