// Short logs for the page's tests, with amounts that are easy to work out by hand.
import ../rules/helpers { log_in_stretches, new_year }
import ../text/cells { read_stamp }
import ../words

// Each is a number of readings, with their volts and amps. Those at no volts are left out.
pub type Stretches = List<(Int, F64, F64)>

// One line for each reading, `step` minutes apart. If `from` has an offset, so does each line, and
// a gauge is logged if it's given a percentage.
pub fn csv_of(
  stretches: [(Int, F64, F64)],
  from: Str = "2026-01-05 09:00",
  step: Int = 10,
  gauge: Str = "",
) -> Text {
  start = read_stamp(from, false) else panic("not a time")
  gauge_cell = if gauge.is_empty() { "" } else { ",{gauge}" }
  lines = log_in_stretches(stretches, step: step).readings.map(it => {
    time = words.written("%F %R", start.seconds + it.at - new_year)
    "{time}{from[16..]},{F64(it.millivolts) / 1000.0},{F64(it.milliamps) / 1000.0}{gauge_cell}"
  })

  lines.join("\n")
}

// Where the logs of the rules' own tests begin.
pub const new_years_day = "2026-01-01 00:00"

// Leaves out the lines from one time of day to another, both included.
pub fn without(log: Str, from: Str, to: Str) -> Text {
  log.lines().filter(line => not (from <= line[11..16] <= to)).join("\n")
}

pub const full: Stretches = [(6, 14.4, 2.0)]
pub const float: Stretches = [(6, 13.6, 1.0)]

// It's empty after 81 Ah, the lights are out for an hour, it charges, and they come back.
pub const down: Stretches = [(48, 12.4, -10.0), (1, 11.5, -10.0)]
pub const dark: Stretches = [(5, 11.9, -0.1)]
pub const sun: Stretches = [(13, 13.0, 10.0)]
pub const lights_on: Stretches = [(1, 12.4, -10.0)]

pub const ending: Stretches = dark + sun + lights_on
pub const evening: Stretches = down + ending

// From 09:00, it's full at 09:50, empty at 18:00, and charging from 19:00 until it ends at 21:00.
pub const plain_day: Stretches = full + down + dark + sun

// At a reading a minute from 09:00, it's full at 09:59, and gives 5 A until 17:59.
pub const until_six: Stretches = [(60, 14.4, 2.0), (480, 12.5, -5.0)]

// It's full from 00:30 to 06:00, and then gives 6 A until it's empty at 18:10. The readings stop
// from 18:20 to 21:00, and it charges at 12 A until midnight.
pub fn day_with_a_gap() -> Text {
  stretches = [(37, 14.4, 0.0), (72, 12.0, -6.0), (2, 11.5, 0.0), (15, 0.0, 0.0), (19, 13.0, 12.0)]
  csv_of(stretches, from: new_years_day, gauge: "55")
}

pub const two_readings = "2026-01-05 18:00,12.4,-6\n2026-01-05 18:10,12.4,-6"
