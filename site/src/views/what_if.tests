// The ticket's cases. Readings are ten minutes apart, from 09:00 on 5 January 2026.
import test_tabs { BrowserTab, css, open_tab }
import ./pasting { csv_of, paste, tab_with, without }

with test_tabs

type Stretches = List<(Int, F64, F64)>

// The first stretch has no readings, and only sets the clock.
const full: Stretches = [(630, 0.0, 0.0), (6, 14.4, 2.0)]
const down: Stretches = [(48, 12.4, -10.0), (1, 11.5, -10.0), (5, 11.9, -0.1)]
const up: Stretches = [(13, 13.0, 10.0)]
const lights_on: Stretches = [(1, 12.4, -10.0)]

fn one_blackout() -> Text { csv_of(full + down + up + lights_on) }

fn lead(tab: BrowserTab) -> Text { tab.texts(css(".what-if .lead"))[0] }
fn verdicts(tab: BrowserTab) -> List<Text> { tab.texts(css(".what-if .verdict")) }

test "a blackout's verdict is in the panel, and in the story that it opens" {
  tab = tab_with(one_blackout())
  expect lead(tab)
    == "0 of 1 blackout prevented. What's short would take 21 min of the generator in all."
  expect verdicts(tab) == ["Short by 10 Ah, or 21 min of the generator"]
  tab.press_in(css(".what-if td button", text: "Mon 5 Jan 2026, 18:00"), "enter")
  expect tab.texts(css(".story :is(h2, .verdict)"))
    == ["Mon 5 Jan 2026, 18:00", "What if: Short by 10 Ah, or 21 min of the generator."]
  expect tab.is_focused(css("#blackouts"))
}

test "a blackout that can't be judged says why, and so does a log with none" {
  tab = tab_with(csv_of(full))
  expect lead(tab) == "There's no blackout to judge." and verdicts(tab) == []
  lines = one_blackout().lines().map(line => Text(line))
  for (text, reason) in [
    (csv_of(full + down + up), "the readings stop before the load is back"),
    (without(lines, "13:10", "14:10").join("\n"), "the charge is uncertain when it begins"),
    (
      csv_of(full + down + up + [(6, 0.0, 0.0)] + lights_on),
      "a gap in the readings comes before the load is back",
    ),
    (
      csv_of(full + [(5, 11.5, -0.4)] + up + lights_on),
      "no reading in the day before gives a rate of use",
    ),
  ] {
    paste(tab, text, "Replace mine")
    expect verdicts(tab) == ["Can't tell, since {reason}"]
    expect lead(tab) == "There's no blackout to judge. That leaves out 1 that can't be judged."
  }
}

test "the answers follow the readings and the settings" {
  tab = tab_with(csv_of(full + down + up))
  paste(tab, one_blackout(), "Add to mine")
  expect verdicts(tab) == ["Short by 10 Ah, or 21 min of the generator"]
  tab.click(css(".what-if td button"))
  tab.click("Battery")
  tab.type("Charge kept (%)", "50")
  tab.click("Apply")
  expect verdicts(tab) == ["Short by 10 Ah, or 40 min of the generator"]
  tab.click("Battery")
  tab.type("Empty at or below (V)", "11")
  tab.click("Apply")
  expect lead(tab) == "There's no blackout to judge."
}

test "the sample's verdicts" {
  set_time_limit(2m)
  tab = open_tab("/")
  expect lead(tab)
    .starts_with("0 of 8 blackouts prevented. That leaves out 1 that can't be judged.")
  expect dates_of(tab, "Can't tell") == ["Mon 16 Feb"]
}

fn dates_of(tab: BrowserTab, verdict: Str) -> List<Text> {
  (dates, all) = (tab.texts(css(".what-if td button")), verdicts(tab))
  List
    .filled_by(all.size, i => i)
    .filter(i => all[i].starts_with(verdict))
    .map(i => Text(dates[i].cut_text(" 202").0))
}
