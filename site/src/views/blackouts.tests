import test_tabs { BrowserTab, css, open_tab }
import ../rules/helpers { charged, draining, flat, gap }
import ../testing/actions { apply, tab_with }
import ../testing/logs { Stretches, csv_of, ending, evening, float, full, new_years_day }
import ../testing/screen { blackout_times, heading, main_causes }

with test_tabs

fn story_of(tab: BrowserTab) -> List<Text> {
  tab.texts(css(".story :is(h2, p, li, .cells > span)"))
}

// It's empty at 17:20 after 100 Ah, gets 20 back, and is empty again at 00:20. Then there's a gap.
fn tab_with_three() -> BrowserTab {
  second = [(20, 13.0, 6.0), draining(20), flat]
  stretches = [charged, draining(100), flat][..] + second + [gap, draining(6), flat]
  tab_with(csv_of(stretches, from: new_years_day, gauge: "48"))
}

test "each blackout is listed with its main cause and what the gauge read" {
  tab = tab_with_three()
  expect tab.texts(css("aside li :is(b, small)")).chunks(4).map(it => it[..3].join(" | ")).list()
    == [
      "Smaller than its label | Thu 1 Jan 2026, 17:20 | 48%",
      "Never recovered | Fri 2 Jan 2026, 00:20 | 48%",
      "Readings are missing | Fri 2 Jan 2026, 02:10 | 48%",
    ]
}

test "a story says what led up to it, and the chart follows" {
  tab = tab_with_three()
  tab.click("Blackout of Thu 1 Jan 2026, 17:20")
  expect story_of(tab) == [
    "Thu 1 Jan 2026, 17:20",
    "Gauge 48%",
    "Really empty",
    "It was last full 16 h 50 min earlier. From then, 0 Wh went in and 1.22 kWh came out.",
    "Smaller than its label. It was empty after giving 25% of what the label says.",
    "Charging resumed 20 min later.",
  ]
  expect tab.is_disabled("Previous blackout")
  tab.click("Show the last hours")
  expect heading(tab) == "1 Jan, 11:20 to 1 Jan, 19:20"

  tab.click("Next blackout")
  expect tab.name_of(css(".day:first-child")) == "Thu 1: 260\u{a0}Wh in, 1.45\u{a0}kWh out"
  expect tab.attribute(css(".day:first-child .into"), "style")?.contains("18%") == true
  tab.click("Next blackout")
  expect story_of(tab)[3..] == [
    "The readings resumed 1 h earlier. From then, 0 Wh went in and 67 Wh came out.",
    "Readings are missing. There's no unbroken record back to a full charge, so this gives no capacity.",
    "The readings stop before charging resumed, so its length isn't known.",
  ]
  expect tab.is_disabled("Next blackout")
}

test "a story closes if new settings do away with its blackout" {
  tab = tab_with_three()
  tab.click("Blackout of Fri 2 Jan 2026, 02:10")
  apply(tab, "Empty at or below (V)", "11")
  expect story_of(tab).is_empty() and tab.has_text(css("aside"), "None were found")
}

test "the sample's blackouts are put down to what the simulation did" {
  tab = open_tab("/")
  expect main_causes(tab) == [
    "Heavy use", "Little sun", "Never recovered", "A long slide", "Heavy use", "Never recovered",
    "Little sun", "Readings are missing", "Heavy use",
  ]
  tab.click("Blackout of Thu 25 Dec 2025, 20:40")
  tab.click("Evening")
  expect heading(tab) == "Evening of Thu 25 Dec 2025"
}

test "a story counts the spikes on the way down, and gives the daily figures that it compares" {
  // Eight days of 144 Wh each way, and then a day that takes 1,728 Wh.
  usual: List<(Int, F64, F64)> = [(72, 12.0, -1.0), (72, 12.0, 1.0)]
  last_day = [charged, (1, 12.0, 0.0), (1, 15.0, 0.0), (145, 12.0, -6.0), flat]
  tab = tab_with(csv_of(List.filled(8, usual).flat_map(it => it) + last_day, from: new_years_day))
  tab.click(css("aside li button"))
  expect story_of(tab)[1] == "Plain count 64%"
  expect story_of(tab)[4..8] == [
    "Heavy use. Over the last 24 hours it gave 1.72 kWh a day, against the usual 144 Wh.",
    "Little sun. Over the last 24 hours it got 0 Wh a day, against the usual 144 Wh.",
    "Smaller than its label. It was empty after giving 36% of what the label says.",
    "The voltage spiked once on the way down, which a gauge can mistake for a full battery.",
  ]
}

test "a story doesn't give an uncertain charge as if it were known" {
  // Less the drift, it gets 17.9 Ah back, of the 400 on the label or of the 100 that a run gave.
  (before, peak) = each((gap, "4%, though that's uncertain"), (draining(0), "18%"))
  again = [flat, (20, 13.0, 6.0), draining(18), flat]
  tab = tab_with(csv_of([charged, draining(100), before][..] + again))
  tab.click(css("aside li:nth-child(2) button"))
  expect story_of(tab)
    .has("Never recovered. After the last blackout it got back to only about {peak}.")
}

// Nine days that each get 1.11 kWh come first, and the label is 90.
fn tab_after_usual_days(last: Stretches) -> BrowserTab {
  usual = full + [(42, 12.4, -10.0), (48, 12.6, 0.0), (48, 13.5, 10.0)]
  tab = tab_with(csv_of(List.filled(9, usual).flat_map(it => it) + last))
  apply(tab, "Label capacity (Ah)", "90")
  tab
}

test "little sun isn't blamed when she came home to a full battery" {
  away = full + [(138, 13.6, 0.2)]
  tab = tab_after_usual_days(away + away + full + evening)
  expect blackout_times(tab) == ["Fri 16 Jan 2026, 18:00"]
  expect main_causes(tab) == ["More went out than came in"]
  tab.click(css("aside li button"))
  expect not tab.has_text(css(".story"), "Little sun")
}

test "little sun can be blamed from 24 hours after the last full point" {
  (readings, cause) = each((142, "More went out than came in"), (143, "Little sun"))
  tab = tab_after_usual_days(full + [(readings, 12.4, -3.4), (1, 11.5, -3.4)] + ending)
  expect main_causes(tab) == [cause]
  tab.click(css("aside li button"))
  expect tab.has_text(css(".story"), "Little sun") == (readings == 143)
}

// The first blackout's row in the list, and then the cells at the top of its story.
fn row_and_cells(tab: BrowserTab) -> List<Text> {
  row = tab.texts(css("aside li :is(b, small)"))
  tab.click(css("aside li button"))
  cells = tab.texts(css(".story .cells > span"))
  tab.click("All blackouts")
  row + cells
}

const unlogged: Stretches = full + [(6, 12.4, -5.0), (30, 0.0, 0.0)]
const dark_then_sun: Stretches = [(3, 11.4, -0.1), (3, 13.0, 10.0)]

test "a blackout that begins while the charge is uncertain has no plain count" {
  (stretches, time) =
    each((unlogged + dark_then_sun, "16:00"), (dark_then_sun, "09:00"), (float + evening, "18:00"))
  tab = tab_with(csv_of(stretches))
  expect row_and_cells(tab)[1..] == ["Mon 5 Jan 2026, {time}", "Really empty"]
  expect tab.texts(css(".legend li")).has("Plain count")
}

test "a gauge that was logged is given, though the charge is uncertain" {
  tab = tab_with(csv_of(unlogged + dark_then_sun, gauge: "48"))
  expect row_and_cells(tab) == [
    "Readings are missing",
    "Mon 5 Jan 2026, 16:00",
    "48%",
    "gauge",
    "Gauge 48%",
    "Really empty",
  ]
}

test "readings are said to be missing only after a gap, and not at the start of the log" {
  (stretches, cause) = each(
    (unlogged + dark_then_sun, "Readings are missing"),
    (dark_then_sun, "No full charge yet"),
    (float + evening, "No full charge yet"),
  )
  tab = tab_with(csv_of(stretches))
  expect main_causes(tab) == [cause]
  tab.click(css("aside li button"))
  expect tab.texts(css(".story li"))
    == ["{cause}. There's no unbroken record back to a full charge, so this gives no capacity."]
}

test "a story tells of a long slide, and names a day that's only partly logged" {
  tab = tab_with(csv_of(full + [(720, 12.2, -0.8), (1, 11.5, -0.8)] + ending))
  tab.click("Blackout of Sat 10 Jan 2026, 10:00")
  expect tab.texts(css(".story li")) == [
    "A long slide. It went 5 days without a full charge.",
    "Smaller than its label. It was empty after giving 24% of what the label says.",
  ]
  expect [1, 2].map(day => tab.name_of(css(".day:nth-child({day})"))) == [
    "Mon 5: 26\u{a0}Wh in, 137\u{a0}Wh out, partly logged",
    "Tue 6: 0\u{a0}Wh in, 234\u{a0}Wh out",
  ]
}
