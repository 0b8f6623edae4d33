// Nights are drawn as a logger lives them, and written down by its clock.
import time
import ../rules/battery { Battery, GapMinutes }
import ../rules/history { History }
import ../rules/logbook { Logbook, Reading, day, hour, minute }
import ../words
import ./parse { parse }
import ./write { write_history, write_log }

// The hour that happens twice there.
table Place | date: Str    | hour_of_day: Int {
  london    | "2026-10-25" | 1
  berlin    | "2025-10-26" | 2
  helsinki  | "2026-10-25" | 3
  denver    | "2026-11-01" | 1
  havana    | "2026-11-01" | 0
  hobart    | "2026-04-05" | 2
  santiago  | "2026-04-04" | 23
}

fn Place.repeated_hour(self) -> Int {
  (time.Date.parse(@date) else panic("not a date")).day_number() * day + @hour_of_day * hour
}

table Pace    | seconds: Int {
  half_minute | 30
  minutely    | 60
  sevens      | 420
  tens        | 600
  quarters    | 900
  halves      | 1800
  forty_fives | 2700
  hourly      | 3600
}

// The readings for five hours on each side of a time. No two have the same voltage.
fn night_around(middle: Int, pace: Pace, phase: u16) -> List<Reading> {
  List.filled_by(10 * hour / pace.seconds, i => Reading {
    at: middle - 5 * hour + Int(phase) % pace.seconds + i * pace.seconds,
    millivolts: 13_000 - i,
    milliamps: -6000,
  })
}

fn text_of(readings: [Reading]) -> Text {
  readings.map(it => "{words.written("%F %T", it.at)},{F64(it.millivolts) / 1000.0},-6").join("\n")
}

// The readings as they're stamped by a clock that goes back at this time.
fn set_back(readings: [Reading], at: Int) -> List<Reading> {
  readings.map(it => Reading { ..it, at: if it.at < at { it.at } else { it.at - hour } })
}

fn log_in(text: Str) -> Logbook { parse(text).log else panic("nothing was read") }

type Order = as_written | newest_first | twice

fn in_order(readings: [Reading], order: Order) -> List<Reading> {
  match order {
    :as_written => readings.map(it => it)
    :newest_first => readings.reversed()
    :twice => readings + readings
  }
}

test "wherever the clock goes back, just that hour is left out, and leaves a gap" (
  place: Place,
  pace: Pace,
  phase: u16,
  order: Order,
) {
  from = place.repeated_hour()
  written = set_back(night_around(from + hour, pace, phase), from + hour)
  log = log_in(text_of(in_order(written, order)))
  expect log.readings == written.filter(it => not (from <= it.at < from + hour))
  expect Battery {}.has_gap_before(log, log.count_before(from))
}

// One paste has both passes. Another may have come before it, or may follow it.
type Pasting = whole | after_a_start(lines: u8) | before_the_rest(lines: u8)

test "a step that's no gap took as long as its stamps say, however the night was pasted and kept" (
  place: Place,
  pace: Pace,
  phase: u16,
  pasting: Pasting,
  gap_minutes: GapMinutes?,
) {
  change = place.repeated_hour() + hour
  lived = night_around(change, pace, phase)
  written = set_back(lived, change)
  second_pass = lived.count(it => it.at < change)
  lines_an_hour = hour.ceil_div(pace.seconds)
  (first, second) = match pasting {
    :whole => (written[..], written[..])
    :after_a_start(lines) => (written[..second_pass - lines % (2 * lines_an_hour)], written[..])
    :before_the_rest(lines) => {
      cut = second_pass + 1 + lines % (2 * lines_an_hour)
      (written[..cut], written[cut..])
    }
  }

  battery = Battery { gap_minutes }
  pasted = log_in(text_of(first))
  for kept in [
    pasted,
    log_in(write_log(pasted)),
    log_in(write_history(History.of(pasted, battery))),
  ] {
    log = log_in(write_log(kept.with_added(log_in(text_of(second)))))
    for index in 1..log.size() {
      if battery.has_gap_before(log, index) { continue }

      // The voltage falls by a millivolt at each reading.
      (early, late) = (log.readings[index - 1], log.readings[index])
      expect late.at - early.at == (early.millivolts - late.millivolts) * pace.seconds
    }
  }
}

// Two exports overlap by that many lines, or one line or all are written again with another value.
type Muddle = overlap(at: u16, lines: u8) | one_again(at: u16) | all_again

fn muddled(night: [Reading], muddle: Muddle) -> List<Reading> {
  match muddle {
    :overlap(at, lines) => {
      cut = Int(at) % night.size
      night[..cut] + night[max(cut - Int(lines), 0)..]
    }
    :one_again(at) => {
      cut = Int(at) % night.size
      night[..=cut] + [Reading { ..night[cut], millivolts: 14_000 }] + night[cut + 1..]
    }
    :all_again => night.flat_map(it => [it, Reading { ..it, millivolts: 14_000 }])
  }
}

test "lines that only repeat lose no time, even on the night that clocks go back" (
  place: Place,
  pace: Pace,
  phase: u16,
  order: Order,
  muddle: Muddle,
) {
  // A slow logger's one line again is just what the clock going back looks like, so it's a day
  // later.
  is_unclear = muddle is :one_again(_) and pace.seconds > 30 * minute
  middle = place.repeated_hour() + if is_unclear { day } else { 0 }
  lines = in_order(muddled(night_around(middle, pace, phase), muddle), order)
  expect parse(text_of(lines)).log == Logbook.of(lines)
}
