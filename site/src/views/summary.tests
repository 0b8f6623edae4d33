import test_tabs
import ./pasting { blackout_times, figure, tab_with_evening }

with test_tabs

const stops_once = "the readings stop during 1 blackout"

test "the time in the dark is unknown if the logger stops with the lights" {
  (last_low, shown) = each(("18:00", "Unknown"), ("18:02", "At least 2 min"))
  tab = tab_with_evening([("18:00", last_low, 11.5, -90.0), ("21:00", "21:09", 13.0, 10.0)])
  expect blackout_times(tab) == ["Mon 5 Jan 2026, 18:00"]
  expect figure(tab, "In the dark") == [shown, stops_once]
}

test "a blackout that outlasts the log gives only the least time in the dark" {
  tab = tab_with_evening([("18:00", "18:30", 11.5, -90.0), ("18:31", "19:30", 12.4, -5.0)])
  expect figure(tab, "In the dark") == ["At least 1 h 30 min", stops_once]
}

test "every blackout adds to the time in the dark, but only those of unknown length are counted" {
  tab = tab_with_evening([
    ("18:00", "18:02", 11.5, -90.0),
    ("18:03", "18:59", 11.9, -0.1),
    ("19:00", "19:09", 13.0, 10.0),
    ("19:10", "19:59", 12.0, -10.0),
    ("20:00", "20:00", 11.5, -10.0),
    ("20:01", "20:10", 11.9, -0.1),
  ])
  expect blackout_times(tab) == ["Mon 5 Jan 2026, 18:00", "Mon 5 Jan 2026, 20:00"]
  expect figure(tab, "In the dark") == ["At least 1 h 10 min", stops_once]
}
