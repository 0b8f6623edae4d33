// The times that she enters under Known to be full at.
import test_tabs { BrowserTab, css, open_tab, role, wait }
import ../testing/actions { apply, move_readout, paste, reload, tab_with }
import ../testing/logs { csv_of, evening, float, full, new_years_day }
import ../testing/screen { downloaded, figure, settings }

with test_tabs

const field = "Known to be full at"

fn float_day() -> Text { csv_of(float + evening) }

// The capacity, the days that reached full, the time that's uncertain and the first verdict.
fn answers(tab: BrowserTab) -> List<Text> {
  ["Usable capacity", "Reached full on", "Uncertain for"].map(title => figure(tab, title)[0])
    + [tab.texts(css(".what-if .verdict b"))[0]]
}

const unaided: List<Text> = ["Unknown", "0 days", "12 h 10 min", "Can't tell"]
const from_ten_to: List<Text> = ["81 Ah", "1 day", "50 min", "Short by 10 Ah"]

// The time of day of each full point in the download.
fn full_points(tab: BrowserTab) -> List<Text> {
  downloaded(tab).lines().filter(line => line.ends_with(",full")).map(line => Text(line[11..16]))
}

fn logged(tab: BrowserTab) -> List<Text> {
  downloaded(tab).lines().map(line => line.split(',').list()[..4].join(","))
}

fn energy(tab: BrowserTab) -> List<Text> { tab.texts(css(".meter dd")) }

test "her time gives the answers that float hid, and emptying the field takes them back" {
  set_time_limit(2m)
  tab = tab_with(float_day())
  expect settings(tab, [field]) == [""] and answers(tab) == unaided

  // The notice about the label goes by itself.
  wait(15s)
  (page, download, readings) = (tab.screen(), downloaded(tab), logged(tab))
  expect energy(tab).has("294 Wh") and energy(tab).has("1.02 kWh")
  apply(tab, field, "2026-01-05 09:50")
  for _ in 0..2 {
    expect answers(tab) == from_ten_to and full_points(tab) == ["09:50"]
    expect energy(tab).has("294 Wh") and energy(tab).has("1.02 kWh") and logged(tab) == readings
    reload(tab)
  }

  apply(tab, field, "")
  expect tab.screen() == page and downloaded(tab) == download
}

test "a blackout's story goes back to her time" {
  tab = tab_with(float_day())
  apply(tab, field, "2026-01-05 09:50")
  tab.click("Blackout of Mon 5 Jan 2026, 18:00")
  expect tab.has_text(css(".story"), "It was last full 8\u{a0}h 10\u{a0}min earlier.")
}

test "her time ends the uncertainty after a gap, which is still a gap" {
  tab = tab_with(csv_of(full + [(6, 12.4, -10.0), (12, 0.0, 0.0)] + float + evening))
  expect figure(tab, "Uncertain for")[0] == "14 h 50 min" and answers(tab)[0] == "Unknown"
  apply(tab, field, "2026-01-05 13:50")
  expect figure(tab, "Uncertain for") == ["3 h 30 min", "1 gap in the readings"]
  expect answers(tab)[0] == "81 Ah"
}

test "a run starts at her time, if that's the last full point" {
  tab = tab_with(csv_of(full + [(24, 12.4, -10.0), (12, 13.5, 10.0)] + evening))
  expect answers(tab)[0] == "102 Ah"
  apply(tab, field, "2026-01-05 15:50")
  expect answers(tab)[0] == "80 Ah" and tab.texts(css(".runs td")).has("8 h 10 min")
}

test "a time is taken from two cells of a spreadsheet, or with two spaces in it" {
  between = each("\t", "  ")
  tab = tab_with(float_day())
  row = css("aside li :is(b, small)")
  expect tab.texts(row) == ["No full charge yet", "Mon 5 Jan 2026, 18:00"]
  apply(tab, field, "2026-01-05{between}09:50")
  expect listed(tab) == ["Mon 5 Jan 2026, 09:50", "Used for the reading of 5 Jan, 09:50."]
  expect answers(tab) == from_ten_to
  expect tab.texts(row) == ["Smaller than its label", "Mon 5 Jan 2026, 18:00", "80%", "plain count"]
}

test "a line that isn't a time is named, and nothing is applied until it's mended" {
  set_time_limit(2m)
  tab = tab_with(float_day())
  times = "2026-01-05 09:50\n\n2026-01-05 09:20\n2026-01-05 09:50"
  apply(tab, field, times)
  before = answers(tab)
  expect before[0] == "81 Ah" and full_points(tab) == ["09:20", "09:50"]
  for line in ["2026-02-30 09:00", "yesterday"] {
    tab.click("Battery")
    tab.type("Label capacity (Ah)", "100")
    tab.type(field, "{times}\n{line}")
    expect tab.count(role(:alert)) == 0
    tab.click("Apply")
    expect tab.texts(css(".settings [role=alert]")) == [
      "Line 5, “{line}”, can't be read as a date and time. "
        + "Check the date, and write it as 2026-01-05 09:50.",
    ]
    expect tab.is_focused(field)
    tab.type(field, times)
    expect tab.count(role(:alert)) == 0
    tab.click("Cancel")
    expect answers(tab) == before and tab.is_visible("at the last run, of 400 on the label")
  }

  expect settings(tab, [field]) == ["2026-01-05 09:20\n2026-01-05 09:50"]
}

test "her times outlast the sample, other settings and new readings, and reach another tab" {
  set_time_limit(2m)
  tab = tab_with(float_day())
  wait(1s)
  other = open_tab("/")
  times = "1969-07-20 20:17\n2026-01-05 09:50"
  apply(tab, field, times)
  tab.click("Sample year")
  expect settings(tab, [field]) == [""]
  apply(tab, field, "2025-12-01 12:00")
  tab.click("My readings")
  tab.click("Battery")
  tab.click("Lead-acid")
  tab.click("Apply")
  paste(tab, csv_of(full, from: new_years_day), "Replace mine")
  paste(tab, float_day(), "Replace mine")
  paste(tab, float_day(), "Add to mine")
  reload(tab)
  for each_tab in [tab, other] {
    expect settings(each_tab, [field]) == [times] and answers(each_tab) == from_ten_to
  }
}

test "a time for the sample doesn't carry over to her first paste" {
  tab = open_tab("/")
  apply(tab, field, "2026-01-05 09:50")
  paste(tab, float_day(), "Open")
  expect settings(tab, [field]) == [""] and answers(tab) == unaided
}

// The true charge and the remark.
fn readout_at(tab: BrowserTab, time: Str) -> List<Text> {
  move_readout(tab, time)
  tab.texts(css(".readout :is(dd:first-of-type, p)"))
}

test "the readout says that she said so" {
  set_time_limit(2m)
  tab = tab_with(float_day())
  apply(tab, field, "2026-01-05 09:50")
  expect readout_at(tab, "09:50") == ["100%", "Full: you said so"]
}

test "a time that the page finds full anyway changes nothing" {
  set_time_limit(2m)
  tab = tab_with(csv_of(full + evening))
  findings = css(":is(.summary, .meter, .runs, .what-if, aside)")
  before = (tab.texts(findings), downloaded(tab))
  apply(tab, field, "2026-01-05 09:50")
  expect (tab.texts(findings), downloaded(tab)) == before
  expect listed(tab) == ["Mon 5 Jan 2026, 09:50", "Used for the reading of 5 Jan, 09:50."]
  expect readout_at(tab, "09:50") == ["100%", "Full: the voltage held as the current tapered"]
}

fn listed(tab: BrowserTab) -> List<Text> { tab.texts(css(".method td")) }

const too_far = "Not used, since no reading is within 30 minutes."

fn refused(reading: Str, reason: Str) -> Text {
  "Not used, since the nearest reading, of 5 Jan, {reading}, is {reason}."
}

test "each time is listed with the reading that it made full, or why it made none" {
  set_time_limit(2m)
  tab = tab_with(float_day())
  expect tab.count(css(".full-times")) == 0
  for (time, reading) in [("09:25", "09:20"), ("09:26", "09:30"), ("08:30", "09:00")] {
    apply(tab, field, "2026-01-05 {time}")
    expect listed(tab) == ["Mon 5 Jan 2026, {time}", "Used for the reading of 5 Jan, {reading}."]
    expect full_points(tab) == [reading]
  }

  too_low = refused("18:00", "at or below the empty voltage")
  for (time, reason) in [("08:29", Text(too_far)), ("18:00", too_low)] {
    apply(tab, field, "2026-01-05 {time}")
    expect listed(tab) == ["Mon 5 Jan 2026, {time}", reason]
    expect answers(tab) == unaided and full_points(tab) == []
  }
}

test "her times are listed in order, once each, and counted" {
  tab = tab_with(float_day())
  apply(tab, field, "2026-01-05 09:50\n\n2026-01-05 09:20\n2026-01-05 09:50\n1969-07-20 20:17")
  expect listed(tab) == [
    "Sun 20 Jul 1969, 20:17", too_far,
    "Mon 5 Jan 2026, 09:20", "Used for the reading of 5 Jan, 09:20.",
    "Mon 5 Jan 2026, 09:50", "Used for the reading of 5 Jan, 09:50.",
  ]
  expect tab.texts(css(".full-times > p"))[0].ends_with(". 2 of 3 used.")
}

test "a long list is in pages, and starts again when it's shortened" {
  tab = tab_with(float_day())
  apply(tab, field, List.filled_by(30, i => "2026-01-05 08:{(15 + i).zero_pad(2)}").join("\n"))
  expect tab.texts(css(".full-times > p"))[0].ends_with(". 15 of 30 used.")
  tab.click("Next page")
  expect listed(tab).size == 10 and listed(tab)[8] == "Mon 5 Jan 2026, 08:44"
  apply(tab, field, "2026-01-05 08:29")
  expect listed(tab) == ["Mon 5 Jan 2026, 08:29", too_far]
}

test "a time is judged again when readings are added" {
  tab = tab_with(csv_of(evening, from: "2026-01-05 10:00"))
  apply(tab, field, "2026-01-05 09:20")
  expect listed(tab)[1] == too_far and answers(tab)[0] == "Unknown"
  paste(tab, csv_of(float), "Add to mine")
  expect listed(tab)[1] == "Used for the reading of 5 Jan, 09:20."
  expect answers(tab)[..3] == ["81 Ah", "1 day", "20 min"]
}

test "a time in a spike isn't used, until the settings make it no spike" {
  tab = tab_with(csv_of([(5, 13.6, 1.0), (1, 14.4, 1.0)] + evening))
  apply(tab, field, "2026-01-05 09:50")
  expect listed(tab)[1] == refused("09:50", "in a brief spike. Try a time after it")
  expect answers(tab) == unaided and figure(tab, "Reached full on")[1] == "1 brief spike ignored"
  apply(tab, "Full at or above (V)", "14.5")
  expect listed(tab)[1] == "Used for the reading of 5 Jan, 09:50." and answers(tab) == from_ten_to
}

test "the field works by the keys, and fits a phone with its refusal and its list" {
  set_time_limit(2m)
  tab = tab_with(float_day())
  tab.resize(360, 740)
  tab.press_in("Battery", "enter")
  tab.press_in("Held for (min)", "tab")
  expect tab.is_focused(field)
  tab.type(field, "x".repeat(200))
  tab.press_in("Apply", "enter")
  expect tab.is_focused(field) and not tab.overflows_horizontally(css(".settings"))
  for target in [css("#full-times"), css(".settings [role=alert]")] {
    box = tab.bounding_box(target)
    expect 0.0 <= box.x and box.x + box.width <= 360.0
    expect 0.0 <= box.y and box.y + box.height <= 740.0
  }

  // In the field, Enter begins a line and doesn't apply the form.
  tab.type(field, "2026-01-05 09:50\n2026-01-05 18:00")
  tab.press("enter")
  expect tab.is_focused(field)
  tab.press_in("Apply", "enter")
  expect answers(tab) == from_ten_to and listed(tab).size == 4
  expect not tab.overflows_horizontally(css("html"))
}
