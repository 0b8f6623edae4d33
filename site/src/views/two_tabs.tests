// Battery is open in one tab while another saves.
import test_tabs { BrowserTab, css, open_tab, role, wait }
import ./pasting { apply, csv_of, figure, tab_with }
import ./stretches { at_nine, evening, float }

with test_tabs

const label = "Label capacity (Ah)"
const hold = "Held for (min)"
const times = "Known to be full at"
const full_volts = "Full at or above (V)"
const empty_volts = "Empty at or below (V)"
const added = "Added usable capacity (Ah)"

fn two_tabs() -> (BrowserTab, BrowserTab) {
  first = tab_with(csv_of(at_nine + float + evening))
  wait(1s)
  (first, open_tab("/"))
}

// What Battery has in these fields.
fn shown(tab: BrowserTab, fields: [Str]) -> List<Text> {
  tab.click("Battery")
  values = fields.map(field => tab.value(field))
  tab.click("Cancel")
  values
}

fn reloaded(tab: BrowserTab, fields: [Str]) -> List<Text> {
  wait(1s)
  tab.reload()
  shown(tab, fields)
}

test "Apply keeps a time that another tab has saved" {
  set_time_limit(2m)
  (entered, expected) =
    each(("", "2026-01-05 09:50"), ("2026-01-05 09:20", "2026-01-05 09:20\n2026-01-05 09:50"))
  (a, b) = two_tabs()
  b.click("Battery")
  apply(a, times, "2026-01-05 09:50")
  b.type(label, "100")
  b.type(times, entered)
  b.click("Apply")
  for tab in [a, b] {
    expect reloaded(tab, [label, times]) == ["100", expected]
    expect figure(tab, "Usable capacity") == ["81 Ah", "at the last run, of 100 on the label"]
  }
}

test "she's told if the two tabs' voltages would cross, and nothing is applied" {
  set_time_limit(2m)
  (a, b) = two_tabs()
  b.click("Battery")
  apply(a, empty_volts, "12.0")
  b.type(label, "100")
  b.type(full_volts, "11.9")
  b.click("Apply")
  expect b.has_text(role(:alert), "The empty voltage has to be below the full one.")
  expect reloaded(a, [label, full_volts, empty_volts]) == ["400", "14.20", "12.00"]
}

test "a dialog that was opened on the sample doesn't change her own settings" {
  set_time_limit(2m)
  (a, b) = two_tabs()
  apply(a, times, "2026-01-05 09:50")
  apply(a, label, "100")
  b.click("Sample year")
  b.click("Battery")
  b.type(hold, "40")
  a.type(added, "20")
  a.press("enter")
  wait(1s)
  b.click("Apply")
  expect reloaded(b, [label, hold, times]) == ["100", "30", "2026-01-05 09:50"]
  expect b.value(added) == "20"
}
