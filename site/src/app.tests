import test_tabs { css, open_tab }
import ./testing/actions { tab_with }
import ./testing/screen { blackout_times, downloaded, figure, main_causes }

test "the page opens on the sample year" with test_tabs {
  tab = open_tab("/")
  expect tab.texts(css("h1")) == ["The lights failed 9 times, with the gauge reading 32% to 58%."]
  expect tab.is_visible("1 Jul 2025 to 30 Jun 2026, from 51,618 readings")
}

test "the page fits a phone" with test_tabs {
  tab = open_tab("/")
  tab.resize(360, 740)
  tab.click("Blackout of Thu 25 Dec 2025, 20:40")
  expect not tab.overflows_horizontally(css("html"))
}

test "no run of clicks and keys breaks the page" with test_tabs {
  set_time_limit(3m)
  open_tab("/").run_random_steps(60)
}

test "the example in README.md gives the answers that it says" with test_tabs {
  tab = tab_with("""
    time, volts, amps, gauge
    2026-01-05 09:00, 14.4, 2, 100
    2026-01-05 10:00, 14.4, 2, 100
    2026-01-05 11:00, 14.4, 2, 100
    2026-01-05 12:00, 12.4, -20, 95
    2026-01-05 13:00, 12.2, -20, 90
    2026-01-05 14:00, 11.5, -20, 85
    2026-01-05 15:00, 11.9, -0.1, 85
    2026-01-05 16:00, 13.0, 10, 86
    2026-01-05 17:00, 12.4, -20, 85
    """)
  expect tab.texts(css("h1")) == ["The lights failed once, with the gauge reading 85%."]
  expect figure(tab, "Usable capacity") == ["49 Ah", "at the last run, of 400 on the label"]
  expect figure(tab, "In the dark")[0] == "2 h"
  expect blackout_times(tab) == ["Mon 5 Jan 2026, 14:00"]
  expect main_causes(tab) == ["Smaller than its label"]
  expect tab.texts(css(".what-if .verdict")) == ["Short by 40 Ah, or 1 h 25 min of the generator"]
  expect tab.texts(css(".least button")) == ["Add 40 Ah", "Cut 40%"]
  expect downloaded(tab)
      .lines()
      .filter(line => not line.ends_with(","))[1..]
      .map(line => "{line[11..16]} {line.cut_last(',').1 else ""}")
    == ["11:00 full", "14:00 empty"]
}
