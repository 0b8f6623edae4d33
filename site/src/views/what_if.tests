// What more battery, less use or the generator would have done, as the page shows it.
import test_tabs { BrowserTab, css, open_tab, wait }
import ../testing/actions { apply, enter, move_readout, paste, reload, tab_with }
import ../testing/logs { Stretches, csv_of, evening, full, lights_on, plain_day, sun, without }
import ../testing/screen { downloaded, figure }

with test_tabs

fn one_blackout() -> Text { csv_of(full + evening) }

fn lead(tab: BrowserTab) -> Text { tab.texts(css(".what-if .lead"))[0] }
fn verdicts(tab: BrowserTab) -> List<Text> { tab.texts(css(".what-if .verdict")) }
fn least(tab: BrowserTab) -> List<Text> { tab.texts(css(".least button")) }

const added = "Added usable capacity (Ah)"
const cut = "Cut in use (%)"
const generator = "Generator's charging current (A)"

fn entries(tab: BrowserTab) -> List<Text> { [added, cut, generator].map(field => tab.value(field)) }

test "a blackout's verdict is in the panel, and in the story that it opens" {
  tab = tab_with(one_blackout())
  expect lead(tab)
    == "0 of 1 blackout prevented. What's short would take 21 min of the generator in all."
  expect verdicts(tab) == ["Short by 10 Ah, or 21 min of the generator"]
  tab.press_in(css(".what-if td button", text: "Mon 5 Jan 2026, 18:00"), "enter")
  expect tab.texts(css(".story :is(h2, .verdict)"))
    == ["Mon 5 Jan 2026, 18:00", "What if: Short by 10 Ah, or 21 min of the generator."]
  expect tab.is_focused(css("#blackouts"))
}

test "a blackout that can't be judged says why, and so does a log with none" {
  tab = tab_with(csv_of(full))
  expect lead(tab) == "There's no blackout to judge." and verdicts(tab) == []
  expect tab.count(css(".least")) == 0
  enter(tab, added, "500")
  for (text, reason) in [
    (csv_of(plain_day), "the readings stop before the load is back"),
    (without(one_blackout(), "13:10", "14:10"), "the charge is uncertain when it begins"),
    (
      csv_of(plain_day + [(6, 0.0, 0.0)] + lights_on),
      "a gap in the readings comes before the load is back",
    ),
    (
      csv_of(full + [(5, 11.5, -0.4)] + sun + lights_on),
      "no reading in the day before gives a rate of use",
    ),
  ] {
    paste(tab, text, "Replace mine")
    expect verdicts(tab) == ["Can't tell, since {reason}"] and tab.count(css(".least")) == 0
    expect lead(tab) == "There's no blackout to judge. That leaves out 1 that can't be judged."
  }
}

test "the answers follow the readings and the settings" {
  tab = tab_with(csv_of(plain_day))
  paste(tab, one_blackout(), "Add to mine")
  expect verdicts(tab) == ["Short by 10 Ah, or 21 min of the generator"]
  tab.click(css(".what-if td button"))
  apply(tab, "Charge kept (%)", "50")
  expect verdicts(tab) == ["Short by 10 Ah, or 40 min of the generator"]
  apply(tab, "Empty at or below (V)", "11")
  expect lead(tab) == "There's no blackout to judge."
}

test "the sample's verdicts" {
  set_time_limit(2m)
  tab = open_tab("/")
  expect lead(tab)
    .starts_with("0 of 8 blackouts prevented. That leaves out 1 that can't be judged.")
  expect dates_of(tab, "Can't tell") == ["Mon 16 Feb"]
  expect least(tab) == ["Add 376 Ah", "Cut 50%"]
  enter(tab, added, "100")
  expect dates_of(tab, "Prevented") == ["Fri 28 Nov", "Sun 3 May"]
  enter(tab, added, "200")
  expect dates_of(tab, "Short by") == ["Wed 5 Nov", "Fri 26 Dec"]
  expect lead(tab).starts_with("6 of 8 blackouts prevented.")
}

fn dates_of(tab: BrowserTab, verdict: Str) -> List<Text> {
  (dates, all) = (tab.texts(css(".what-if td button")), verdicts(tab))
  List
    .filled_by(all.size, i => i)
    .filter(i => all[i].starts_with(verdict))
    .map(i => Text(dates[i].cut_text(" 202").0))
}

test "one click applies the least capacity or the least cut" {
  (button, expected) = each(("Add 10\u{a0}Ah", "10 0 30"), ("Cut 11%", "0 11 30"))
  tab = tab_with(one_blackout())
  expect entries(tab) == ["0", "0", "30"] and least(tab) == ["Add 10 Ah", "Cut 11%"]
  tab.click(button)
  expect entries(tab).join(" ") == expected
  expect verdicts(tab) == ["Prevented"] and lead(tab) == "1 of 1 blackout prevented."
}

test "each recommendation goes by the other field" {
  tab = tab_with(one_blackout())
  enter(tab, added, "4")
  expect verdicts(tab) == ["Short by 6 Ah, or 13 min of the generator"]
  expect least(tab) == ["Add 10 Ah", "Cut 7%"]
  tab.type(cut, "5")
  tab.press("tab")
  expect verdicts(tab) == ["Short by 1 Ah, or 3 min of the generator"]
  expect least(tab) == ["Add 6 Ah", "Cut 7%"]
}

test "anything but a whole number in range is refused, and the answer stays" {
  tab = tab_with(one_blackout())
  for (field, good, range, bad) in [
    (cut, "5", "0 to 90", "91"),
    (generator, "500", "1 to 500", "501"),
    (generator, "1", "1 to 500", "0"),
    (added, "20,000", "0 to 20,000", "20001"),
  ] {
    enter(tab, field, good)
    answer = (lead(tab), verdicts(tab), least(tab))
    for text in [bad, "2.5", "2,5", "-1", "", "ten", "99999999999999999999"] {
      tab.type(field, "9")
      enter(tab, field, text)
      expect tab.texts(css(".what-if [role=alert]"))
        == ["Enter a whole number from {range}. The answer is still for {good}."]
      expect tab.value(field) == text and (lead(tab), verdicts(tab), least(tab)) == answer
    }

    enter(tab, field, good)
    expect tab.count(css(".what-if [role=alert]")) == 0
  }
}

test "an inverter that stays off all night misses a night's use" {
  tab = tab_with(csv_of(plain_day + [(60, 12.3, -0.1), (12, 13.0, 10.0)] + lights_on))
  expect figure(tab, "In the dark")[0] == "1 h"
  expect verdicts(tab) == ["Short by 92 Ah, or 3 h 15 min of the generator"]
  expect least(tab) == ["Add 92 Ah", "Cut 48%"]
}

test "two blackouts in a row draw on the same added capacity" {
  again: Stretches = [(11, 12.2, -10.0), (1, 11.5, -10.0), (11, 11.9, -0.1)]
  tab = tab_with(csv_of(plain_day + again + sun + lights_on))
  expect verdicts(tab)
    == ["Short by 10 Ah, or 21 min of the generator", "Short by 20 Ah, or 43 min of the generator"]
  expect lead(tab).contains("take 1 h 4 min of") and least(tab) == ["Add 30 Ah", "Cut 23%"]
  enter(tab, generator, "20")
  expect lead(tab).contains("take 1 h 36 min of")
  enter(tab, added, "15")
  expect verdicts(tab) == ["Prevented", "Short by 15 Ah, or 48 min of the generator"]
  tab.click("Mon 5 Jan 2026, 23:00")
  expect tab.texts(css(".story .verdict"))
    == ["What if: Short by 15 Ah, or 48 min of the generator."]
}

test "it says so if nothing in range is enough" {
  tab = tab_with(csv_of(full + [(1, 11.5, -2000.0), (66, 11.9, -0.1)] + sun + lights_on))
  expect tab.texts(css(".least")) == [
    "With use cut by 0%, even adding 20,000 Ah isn't enough.",
    "With 0 Ah added, even a cut of 90% isn't enough.",
  ]
}

test "her plan outlasts a reload, the sample and more readings, and reaches another tab" {
  set_time_limit(2m)
  tab = tab_with(one_blackout())
  wait(1s)
  other = open_tab("/")
  enter(tab, added, "4")
  wait(1s)
  enter(other, cut, "5")
  wait(1s)
  tab.click("Sample year")
  expect entries(tab) == ["0", "0", "30"]
  enter(tab, generator, "7")
  enter(tab, cut, "91")
  tab.click("My readings")
  expect entries(tab) == ["4", "5", "30"]
  for button in ["Add to mine", "Replace mine"] { paste(tab, one_blackout(), button) }
  reload(tab)
  for each_tab in [tab, other] {
    expect entries(each_tab) == ["4", "5", "30"] and least(each_tab) == ["Add 6 Ah", "Cut 7%"]
    expect verdicts(each_tab) == ["Short by 1 Ah, or 3 min of the generator"]
  }
}

test "a plan for the sample doesn't carry over to her first paste" {
  tab = open_tab("/")
  enter(tab, added, "100")
  paste(tab, one_blackout(), "Open")
  expect entries(tab) == ["0", "0", "30"]
}

test "a plan is saved beside settings that had none, or that a crash took" {
  is_lost = each(false, true)
  tab = tab_with("2026-01-05 18:00,24.8,-6\n2026-01-05 19:00,24.8,-6")
  wait(1s)
  if is_lost {
    tab.store(:local, "cabin", none, is_heard: false)
  } else {
    slot = `{"battery":{"full_millivolts":28400,"empty_millivolts":23200},"edition":1}`
    tab.store(:local, "cabin", slot, is_heard: false)
  }

  tab.reload()
  expect entries(tab) == ["0", "0", "30"]
  enter(tab, cut, "5")
  reload(tab)
  expect entries(tab) == ["0", "5", "30"] and tab.has_text(css(".method"), "28.40\u{a0}V")
}

// The readout's first two lines.
fn readout_at(tab: BrowserTab, time: Str) -> Text {
  move_readout(tab, time)
  tab.texts(css(".readout :is(dt, dd)"))[..4].join(" ")
}

test "the replay is drawn once something is added, and changes nothing else" {
  set_time_limit(2m)
  tab = tab_with(one_blackout())
  findings = css(":is(.summary, .meter, .runs, aside)")
  before = (tab.texts(findings), tab.attribute(css("path.charge"), "d"), downloaded(tab))
  expect tab.count(css(".replay")) == 0
  expect readout_at(tab, "18:00").starts_with("True charge 0% Plain count")
  enter(tab, added, "10")
  expect tab.count(css("path.replay")) == 1 and tab.texts(css(".legend li")).has("What if")
  expect readout_at(tab, "18:00") == "True charge 0% What if 11%"
  expect (tab.texts(findings), tab.attribute(css("path.charge"), "d"), downloaded(tab)) == before
  expect tab.texts(css("h1")) == ["The lights failed once."]
  expect figure(tab, "Usable capacity")[0] == "81 Ah" and figure(tab, "In the dark")[0] == "1 h"
}

test "what's saved before the battery fills is lost" {
  set_time_limit(2m)
  tab = tab_with(csv_of(full + [(24, 12.4, -10.0), (30, 13.5, 10.0)] + evening))
  enter(tab, cut, "10")
  expect readout_at(tab, "18:00").ends_with("What if 100%")
  expect tab.texts(css(".what-if td button")) == ["Tue 6 Jan 2026, 03:00"]
  expect verdicts(tab)[0].starts_with("Short by 1 Ah,") and least(tab)[1] == "Cut 11%"
}

test "the replay is absent where the charge is uncertain" {
  set_time_limit(2m)
  tab = tab_with(without(one_blackout(), "13:10", "14:10"))
  enter(tab, added, "500")
  expect readout_at(tab, "13:00").ends_with("What if 97%")
  expect not readout_at(tab, "14:20").contains("What if")

  // There's a point for each reading from 09:30, which is the first full one, to 13:00.
  outline = tab.attribute(css("path.replay"), "d") else ""
  expect outline.words().list().size == 22
}
