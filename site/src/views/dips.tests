// What the whole page makes of a heavy load that pulls the voltage down for a while.
import test_tabs { css, open_tab }
import ../testing/actions { apply, tab_with }
import ../testing/logs { csv_of, full, lights_on, sun, until_six }
import ../testing/screen { blackout_times, downloaded, figure, run_sizes }

with test_tabs

const kettle = (3, 11.5, -90.0)

test "a kettle that several readings catch isn't a blackout" {
  tab = tab_with(csv_of(until_six + [kettle, (300, 12.4, -5.0)], step: 1))
  expect tab.texts(css("h1")) == ["These readings show no blackout."]
  expect figure(tab, "Usable capacity")[0] == "Unknown"
  expect figure(tab, "In the dark") == ["0 min", "from empty until charging resumed"]

  // 69.44 Ah of the 400 have gone, and 4.5 of them went to the kettle.
  lines = downloaded(tab).lines()
  expect lines.last() == "2026-01-05 23:02:00,12.400,-5.000,,82.64,false,"
  expect lines.has("2026-01-05 18:01:00,11.500,-90.000,,89.44,false,")
  expect lines[1..].all(line => line.ends_with(",") or line.ends_with(",full"))
}

test "a run goes on through a kettle, to the real blackout" {
  stretches =
    until_six + [kettle, (297, 12.2, -20.0), (1, 11.5, -20.0), (59, 11.9, -0.1), (10, 13.0, 10.0)]
  tab = tab_with(csv_of(stretches, step: 1))
  expect blackout_times(tab) == ["Mon 5 Jan 2026, 23:00"]
  expect run_sizes(tab) == ["144 Ah", "36%"]
  expect figure(tab, "In the dark") == ["1 h", "from empty until charging resumed"]
}

test "a dip of 29 minutes passes" {
  tab = tab_with(csv_of(until_six + [(30, 11.5, -90.0), (60, 12.4, -5.0)], step: 1))
  expect blackout_times(tab).is_empty() and run_sizes(tab).is_empty()
}

test "a low voltage that lasts 30 minutes is a blackout" {
  tab = tab_with(csv_of(until_six + [(31, 11.5, -90.0), (60, 12.4, -5.0)], step: 1))
  expect blackout_times(tab) == ["Mon 5 Jan 2026, 18:00"]
  expect run_sizes(tab) == ["41 Ah", "10%"]
}

test "a kettle that ends with the load cut off is a blackout" {
  tab = tab_with(csv_of(until_six + [kettle, (57, 11.9, -0.1), (10, 13.0, 10.0)], step: 1))
  expect blackout_times(tab) == ["Mon 5 Jan 2026, 18:00"]
  expect run_sizes(tab) == ["41 Ah", "10%"]
  expect figure(tab, "In the dark") == ["1 h", "from empty until charging resumed"]
}

test "none of the sample year's blackouts is taken for a dip" {
  tab = open_tab("/")
  expect blackout_times(tab).size == 9
  expect figure(tab, "In the dark") == ["3.3 days", "from empty until charging resumed"]
  expect tab.texts(css(".runs td b"))
    == ["283 Ah", "243 Ah", "228 Ah", "233 Ah", "231 Ah", "234 Ah"]
}

test "the method says what a passing dip is" {
  expect open_tab("/").texts(css(".method p"))[1]
    == "Empty is 11.60 V or less, unless it's a dip that passes. That's one that lasts less than "
      + "30 minutes, draws more than 0.40 A throughout, and doesn't end with the load cut off or the "
      + "readings stopping."
}

// It's low for ten hours from 18:10, while the sensor reads this current.
fn dark_night(amps: F64) -> Text {
  csv_of(full + [(48, 12.4, -10.0), (1, 11.7, -10.0), (60, 11.4, amps)] + sun + lights_on)
}

test "a sensor that reads a little high doesn't hide a night in the dark" {
  (amps, capacity) = each((-0.02, "82 Ah"), (0.02, "82 Ah"), (0.4, "81 Ah"))
  tab = tab_with(dark_night(amps))
  expect blackout_times(tab) == ["Mon 5 Jan 2026, 18:10"]
  expect figure(tab, "In the dark")[0] == "10 h" and figure(tab, "Usable capacity")[0] == capacity
}

test "a low voltage is charging only if more than the draw when cut off comes in" {
  tab = tab_with(dark_night(0.41))
  expect tab.texts(css("h1")) == ["These readings show no blackout."]
  apply(tab, "Draw when cut off (A)", "0.5")
  expect blackout_times(tab) == ["Mon 5 Jan 2026, 18:10"]
}
