import ./battery { Battery, ClockTime }
import ./history { History }
import ./logbook { Logbook, Milliamps, Millivolts, Reading, Time }

// Midnight at the start of 1 January 2026.
pub const new_year = 1_767_225_600

pub fn reading(minutes: Int, volts: F64, amps: F64) -> Reading {
  Reading {
    at: Time(new_year + minutes * 60),
    millivolts: Millivolts((volts * 1000.0).round().to_int() else panic("volts")),
    milliamps: Milliamps((amps * 1000.0).round().to_int() else panic("amps")),
  }
}

// Each row has the minutes since the new year, the volts and the amps.
pub fn log_of(rows: [(Int, F64, F64)]) -> Logbook {
  Logbook.of(rows.map(row => reading(row.0, row.1, row.2))) else panic("there are no rows")
}

// Each stretch is a number of readings, `step` minutes apart, with their volts and amps. Those at
// no volts are left out, which makes a gap.
pub fn log_in_stretches(stretches: [(Int, F64, F64)], step: Int = 10) -> Logbook {
  var rows = List<(Int, F64, F64)>(), minutes = 0
  for (count, volts, amps) in stretches {
    for _ in 0..count {
      if volts > 0.0 { rows.push((minutes, volts, amps)) }
      minutes += step
    }
  }

  log_of(rows)
}

// Stretches that tests put together. The last reading of `charged` is a full point, the first of
// `flat` is an empty one, and each reading of `draining` takes one amp-hour.
pub const charged = (4, 14.4, 0.0)
pub const flat = (2, 11.5, 0.0)
pub const gap = (3, 0.0, 0.0)

pub fn draining(amp_hours: Int) -> (Int, F64, F64) { (amp_hours, 12.2, -6.0) }

// The history of a lossless battery that's labeled 100 Ah, so that an amp-hour is one percent.
// `full_at` has her times, in minutes since the new year.
pub fn history_of(stretches: [(Int, F64, F64)], full_at: List<Int> = []) -> History {
  full_times = full_at.map(minutes => ClockTime(new_year + minutes * 60))
  battery = Battery { label_amp_hours: 100, efficiency: 100, full_times }
  History.of(log_in_stretches(stretches), battery)
}
