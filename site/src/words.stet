// How times and amounts are written. Times are on the logger's clock, so no zone is applied.
import zone
import ./rules/count { amp_hour }
import ./rules/logbook { day, hour, minute }

pub fn written(pattern: Str, time: Int) -> Text {
  zone.format(pattern, Moment.from_ms(time * 1000))
}

pub fn date(time: Int) -> Text { written("%-d %b %Y", time) }

pub fn dates(from: Int, to: Int) -> Text {
  if date(from) == date(to) { date(from) } else { "{date(from)} to {date(to)}" }
}

pub fn moment(time: Int) -> Text { written("%a %-d %b %Y, %H:%M", time) }
pub fn short_moment(time: Int) -> Text { written("%-d %b, %H:%M", time) }

// Keeps a number with its unit, where a line would otherwise break between them.
pub fn tied(amount: Str) -> Text { amount.replace(" ", "\u{a0}") }

pub fn duration(seconds: Int) -> Text {
  total = (seconds + minute / 2) / minute
  if total < 60 { return tied("{total} min") }
  if total >= 48 * 60 {
    return tied("{(F64(seconds) / F64(day)).to_fixed(1)} days".replace(".0", ""))
  }

  hours = tied("{total / 60} h")
  if total % 60 == 0 { hours } else { "{hours} {tied("{total % 60} min")}" }
}

pub fn times(count: Int) -> Text {
  match count {
    1 => "once"
    2 => "twice"
    else => "{count} times"
  }
}

pub fn percent(level: Int) -> Text { "{(level + 50) / 100}%" }

pub fn exact_amp_hours(count: Int) -> Text { tied("{count.with_commas()} Ah") }

// To a tenth if it's under ten, and otherwise to the nearest whole one.
pub fn rounded_amp_hours(milliamp_seconds: Int) -> Text {
  amount = F64(milliamp_seconds) / F64(amp_hour)
  if amount < 9.95 { return tied("{number(amount, 1)} Ah") }
  exact_amp_hours(amount.round().to_int_clamped(0, Int.max_value()))
}

pub fn energy(watt_hours: F64) -> Text {
  if watt_hours.abs() < 999.5 { return tied("{number(watt_hours, 0)} Wh") }
  tied("{number(watt_hours / 1000.0, if watt_hours.abs() < 9995.0 { 2 } else { 1 })} kWh")
}

pub fn volts(millivolts: Int) -> Text { tied("{number(F64(millivolts) / 1000.0, 2)} V") }

pub fn amps(milliamps: Int, places: Size = 2) -> Text {
  tied("{number(F64(milliamps) / 1000.0, places)} A")
}

pub fn minutes(count: Int) -> Text { tied(count.with_noun("minute", "minutes")) }
pub fn days(count: Int) -> Text { tied(count.with_noun("day", "days")) }

// This has a real minus sign, and none for what rounds to zero.
pub fn number(value: F64, places: Size) -> Text {
  digits = value.abs().to_fixed(places)
  if value < 0.0 and digits.to_float() != 0.0 { "−{digits}" } else { digits }
}

expect [0, 89, 3599, 5400, 47 * hour, 2 * day, 60 * hour].map(duration)
  == ["0_min", "1_min", "1_h", "1_h 30_min", "47_h", "2_days", "2.5_days"].map(
    it => it.replace("_", "\u{a0}")
  )

expect [-0.2, 999.4, 999.6, -1234.0, 456_700.0].map(energy)
  == ["0 Wh", "999 Wh", "1.00 kWh", "−1.23 kWh", "456.7 kWh"].map(tied)

expect moment(1_767_225_600 + 19 * hour) == "Thu 1 Jan 2026, 19:00"
expect [1, 2, 3].map(times) == ["once", "twice", "3 times"]
