import test_tabs { css, open_tab }
import ../rules/helpers { charged, draining, flat, gap }
import ../sample/sample { sample_year }
import ../text/write { write_log }
import ../testing/actions { paste, preview, tab_with }
import ../testing/logs { csv_of, new_years_day, two_readings }
import ../testing/screen { heading }

with test_tabs

const next_day = "2026-01-06 18:00,12.4,-6"

test "pasted readings are summed up" {
  // The flat stretch is dark for 20 minutes. Doubt lasts 30 minutes at first, and 70 at the gap.
  stretches = [
    charged,
    (1, 12.7, 0.0),
    (2, 14.9, 0.0),
    draining(80),
    flat,
    (1, 13.0, 9.0),
    gap,
    charged,
  ]
  tab = tab_with(csv_of(stretches, from: new_years_day, gauge: "47"))
  expect tab.texts(css("h1")) == ["The lights failed once, with the gauge reading 47%."]
  expect tab.texts(css(".figures dd")) == [
    "80 Ah", "at the last run, of 400 on the label",
    "1 day", "1 brief spike ignored",
    "20 min", "from empty until charging resumed",
    "1 h 40 min", "1 gap in the readings",
  ]
}

test "a single reading opens, and claims nothing" {
  tab = tab_with(next_day)
  expect tab.texts(css("h1")) == ["These readings show no blackout."]
  expect heading(tab) == "6 Jan, 17:00 to 6 Jan, 19:00"
  expect tab.has_text(css(".toast"), "assumes a label of 400\u{a0}Ah")
  expect tab.is_visible("Unknown") and tab.has_text(css(".alert"), "No full charge was found")
}

test "text with no readings can't be opened, and bad lines are named" {
  tab = open_tab("/")
  tab.click("Paste readings")
  expect tab.is_disabled("Open")
  tab.type("Lines of readings", "milk, eggs, flour")
  expect tab.is_disabled("Open") and tab.has_text(css(".preview"), "No readings were found")
  tab.type("Lines of readings", "{two_readings}\n2026-01-05 18:20,low,-6\n{two_readings}")
  expect tab.texts(css(".preview p, .preview li")) == [
    "2 readings, usually 10 min apart: 5 Jan 2026.",
    "The first is 12.40 V and −6.00 A.",
    "Left out for repeating an earlier time: 2 lines.",
    "Left out as unreadable: 1 line.",
    "Line 3: its voltage isn't a number from 1 to 500.",
  ]
  tab.click("Cancel")
  expect tab.has_text(css("h1"), "9 times")
}

test "she's shown which columns were read, and warned if they may be the wrong ones" {
  (first, second, is_warned) = each(
    ("Current", "Load current", false),
    ("Load current", "Solar current", true),
    ("Battery charge current", "Battery discharge current", true),
    ("Wind current", "Battery charge/discharge current", true),
    ("Shunt 1 current", "Shunt 2 current", true),
  )
  tab = open_tab("/")
  preview(tab, "time,Voltage,{first},{second}\n2026-01-05 18:00,12.4,-6,3")
  expect tab.texts(css(".preview p"))[1]
    == "The first is 12.40 V and −6.00 A, from “Voltage” and “{first}”."
  expect tab.has_text(css(".preview"), "may not be the battery's own") == is_warned
}

test "a header that isn't recognized leaves the default order, and she's warned" {
  (above, is_warned) = each(("Zeit;Strom;Spannung\n", true), ("", false), ("Logger 7\n", false))
  tab = open_tab("/")
  preview(tab, "{above}2026-01-05 12:00;6,0;13,2")
  expect tab.has_text(css(".preview"), "The first is 6.00\u{a0}V and 13.20\u{a0}A")
  expect tab.has_text(css(".preview"), "may not be the battery's own") == is_warned
}

test "a reversed current is noticed, and can be turned round" {
  tab = open_tab("/")
  preview(tab, csv_of([charged, (50, 12.2, 6.0), flat]))
  expect tab.has_text(css(".preview"), "Try switching")
  tab.click("Discharge is positive")
  expect not tab.has_text(css(".preview"), "Try switching")
  tab.click("Open")
  expect tab.is_visible("50\u{a0}Ah")
}

test "a long paste stays out of the field, and a dropped file takes its place" {
  tab = open_tab("/")
  preview(tab, csv_of([draining(1000)]))
  expect tab.is_visible("Pasted text") and tab.has_text(css(".found"), "1,000 readings")
  tab.add_file("january.csv", "text/csv", two_readings.bytes)
  tab.drop_files(css(".drop-zone"), ["january.csv"])
  expect tab.is_visible("january.csv") and tab.has_text(css(".found"), "2 readings")
  tab.click("Remove")
  expect tab.value("Lines of readings") == "" and tab.is_disabled("Open")
}

test "more readings are added to hers or replace them, and the sample leaves them alone" {
  tab = tab_with(two_readings)
  tab.click("Sample year")
  expect tab.has_text(css("h1"), "9 times")
  tab.click("Paste readings")
  tab.type("Lines of readings", "{two_readings}\n{next_day}")
  tab.click("Add to mine")
  expect tab.is_visible("5 Jan 2026 to 6 Jan 2026, from 3 readings")
  tab.click("Paste readings")
  tab.type("Lines of readings", next_day)
  tab.click("Replace mine")
  tab.click("Replace")
  expect tab.is_visible("6 Jan 2026, from 1 reading")
}

test "a 24 V log isn't taken to be full all night" {
  tab = tab_with(csv_of([(4, 28.8, 0.0), (10, 25.0, 0.0), (30, 24.4, -6.0), (144, 23.0, 0.0)]))
  expect tab.is_visible("30\u{a0}Ah") and tab.is_visible("1\u{a0}day")
}

test "an added reading takes the place of one with the same time" {
  tab = tab_with(two_readings)
  paste(tab, "2026-01-05 18:10,11.4,-6", "Add to mine")
  expect tab.texts(css("h1")) == ["The lights failed once."]
}

test "a whole year that's pasted gives what the sample does" {
  set_time_limit(2m)
  tab = tab_with(write_log(sample_year()))
  expect tab.is_visible("My readings") and tab.has_text(css("h1"), "9 times")
  expect tab.texts(css(".figures dd"))[0] == "234 Ah"
}

test "she can say that the month comes first, if a date could be read both ways" {
  tab = open_tab("/")
  preview(tab, "1/5/2026 09:00,12.4,-6")
  expect tab.texts(css(".found")) == ["1 reading, on Fri 1 May 2026, 09:00."]
  tab.click("Month comes first")
  expect tab.texts(css(".found")) == ["1 reading, on Mon 5 Jan 2026, 09:00."]
  tab.type("Lines of readings", "2026-01-05 09:00,12.4,-6")
  expect not tab.is_visible("Month comes first")
}

test "a header that she typed still counts when a long paste goes under it" {
  tab = open_tab("/")
  tab.click("Paste readings")
  tab.type("Lines of readings", "time,amps,volts\n")
  tab.paste("Lines of readings", csv_of([(1000, 12.4, -6.5)]).replace("12.4,-6.5", "-6,12.4"))
  expect tab.is_visible("Pasted text") and tab.has_text(css(".found"), "1,000 readings")
  expect tab.texts(css(".preview p"))[1]
    == "The first is 12.40 V and −6.00 A, from “volts” and “amps”."
}

test "a file of over 50 MB is refused, and what she had pasted stays" {
  set_time_limit(3m)
  tab = open_tab("/")
  preview(tab, next_day)
  tab.add_file("big.csv", "text/csv", "x".repeat(50_000_001).bytes)
  tab.drop_files(css(".drop-zone"), ["big.csv"])
  expect tab.texts(css(".paste [role=alert]"))
    == ["big.csv is over 50 MB, which is more than this page can take."]
  expect tab.texts(css(".found")) == ["1 reading, on Tue 6 Jan 2026, 18:00."]
}
