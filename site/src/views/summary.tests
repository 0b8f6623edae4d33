import test_tabs { css }
import ../rules/helpers { new_year }
import ../rules/logbook { Logbook, Reading, hour }
import ../text/write { write_log }
import ../testing/actions { tab_with }
import ../testing/logs { csv_of, until_six }
import ../testing/screen { blackout_times, duration_read, figure }

with test_tabs

const stops_once = "the readings stop during 1 blackout"

test "the time in the dark is unknown if the logger stops with the lights" {
  (lows, shown) = each((1, "Unknown"), (3, "At least 2 min"))
  stretches = until_six + [(lows, 11.5, -90.0), (180 - lows, 0.0, 0.0), (10, 13.0, 10.0)]
  tab = tab_with(csv_of(stretches, step: 1))
  expect blackout_times(tab) == ["Mon 5 Jan 2026, 18:00"]
  expect figure(tab, "In the dark") == [shown, stops_once]
}

test "a line can't break between the time in the dark and its unit" {
  tab = tab_with(csv_of(until_six + [(11, 11.5, -90.0)], step: 1))
  expect tab.screen().contains("At least 10\u{a0}min")
}

test "a blackout that outlasts the log gives only the least time in the dark" {
  tab = tab_with(csv_of(until_six + [(31, 11.5, -90.0), (60, 12.4, -5.0)], step: 1))
  expect figure(tab, "In the dark") == ["At least 1 h 30 min", stops_once]
}

test "every blackout adds to the time in the dark, but only those of unknown length are counted" {
  stretches = until_six + [
    (3, 11.5, -90.0), (57, 11.9, -0.1), (10, 13.0, 10.0), (50, 12.0, -10.0), (1, 11.5, -10.0),
    (10, 11.9, -0.1),
  ]
  tab = tab_with(csv_of(stretches, step: 1))
  expect blackout_times(tab) == ["Mon 5 Jan 2026, 18:00", "Mon 5 Jan 2026, 20:00"]
  expect figure(tab, "In the dark") == ["At least 1 h 10 min", stops_once]
}

test "the time in the dark isn't exact if the lights were out already when the readings resumed" {
  tab = tab_with(csv_of(until_six + [(300, 0.0, 0.0), (20, 11.5, -0.1), (10, 13.0, 10.0)], step: 1))
  expect figure(tab, "In the dark")
    == ["At least 20 min", "the readings start or stop during 1 blackout"]
}

type StepSeconds = Int where 1 <= it <= 600
type DarkReadings = Int where 0 <= it <= 5

// How the readings come to the low voltage: with the lights on, or after a gap, straight away or
// with the load cut off already.
type Start = seen | low | cut_off
data Night { start: Start, dark_readings: DarkReadings, is_seen_to_end: Bool }
type Nights = List<Night> where it.size <= 3

// Each night has its start, a low voltage, and some readings with the load cut off. Then either the
// readings stop, or there's one more like those and charging resumes. The log ends with enough
// ordinary readings to make `step` its usual one.
fn log_of_nights(step: Int, nights: [Night]) -> Logbook {
  var readings = List<Reading>(), at = new_year
  for night in nights {
    if night.start != :seen { at += 4 * hour }
    var rows = match night.start {
      :seen => List.filled(3, (12_400, -5000))
      :low => []
      :cut_off => List.filled(2, (11_900, -100))
    }

    rows.push((11_500, -5000))
    rows.append(List.filled(night.dark_readings, (11_900, -100)))
    if night.is_seen_to_end { rows.extend([(11_900, -100), (13_000, 10_000)]) }
    for (millivolts, milliamps) in rows {
      at += step
      readings.push(Reading { at, millivolts, milliamps })
    }

    if not night.is_seen_to_end { at += 4 * hour }
  }

  for i in 1..=6 {
    readings.push(Reading { at: at + i * step, millivolts: 12_400, milliamps: -5000 })
  }

  Logbook.of(readings) else panic("there are no readings")
}

fn Night.logged_seconds(self, step: Int) -> Int {
  step * (@dark_readings + if @is_seen_to_end { 2 } else { 0 })
}

test "a time in the dark is given as exact just when every start and end was logged" (
  step: StepSeconds,
  nights: Nights,
) {
  set_time_limit(5m)
  tab = tab_with(write_log(log_of_nights(step, nights)))
  seconds = nights.sum(night => night.logged_seconds(step))
  verb = if nights.all(night => night.start == :seen) { "stop" } else { "start or stop" }
  stops = match nights.count(night => night.start != :seen or not night.is_seen_to_end) {
    0 => none
    1 => some("the readings {verb} during 1 blackout")
    count => some("the readings {verb} during {count} blackouts")
  }

  if stops is some(reason) {
    shown = if seconds < 30 { "Unknown" } else { "At least {duration_read(seconds)}" }
    expect figure(tab, "In the dark") == [shown, reason]
  } else {
    expect figure(tab, "In the dark")
      == [duration_read(seconds), "from empty until charging resumed"]
  }

  expect blackout_times(tab).size == nights.size
  for position, night in nights {
    tab.click(css("aside li:nth-child({position + 1}) button"))
    resumed = "Charging resumed {duration_read(night.logged_seconds(step))} later."
    expect tab.texts(css(".story > p")).last()
      == if not night.is_seen_to_end {
        "The readings stop before charging resumed, so its length isn't known."
      } else if night.start == :seen {
        resumed
      } else {
        "{resumed} The lights may have been out already, so its length isn't known."
      }

    tab.click("All blackouts")
  }
}
