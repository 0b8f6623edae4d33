// Battery is open in one tab while another saves.
import random
import test_tabs { BrowserTab, css, open_tab, role, wait }
import ../testing/actions { apply, enter, paste, preview, reload, tab_with }
import ../testing/logs { Stretches, csv_of, evening, float, full }
import ../testing/screen { extent, figure, settings }

with test_tabs

const label = "Label capacity (Ah)"
const hold = "Held for (min)"
const times = "Known to be full at"
const full_volts = "Full at or above (V)"
const empty_volts = "Empty at or below (V)"
const added = "Added usable capacity (Ah)"

fn two_tabs(morning: Stretches = float) -> (BrowserTab, BrowserTab) {
  first = tab_with(csv_of(morning + evening))
  wait(1s)
  (first, open_tab("/"))
}

fn reloaded(tab: BrowserTab, fields: [Str]) -> List<Text> {
  reload(tab)
  settings(tab, fields)
}

test "Apply keeps a time that another tab has saved" {
  set_time_limit(2m)
  (entered, expected) =
    each(("", "2026-01-05 09:50"), ("2026-01-05 09:20", "2026-01-05 09:20\n2026-01-05 09:50"))
  (a, b) = two_tabs()
  b.click("Battery")
  apply(a, times, "2026-01-05 09:50")
  b.type(label, "100")
  b.type(times, entered)
  b.click("Apply")
  for tab in [a, b] {
    expect reloaded(tab, [label, times]) == ["100", expected]
    expect figure(tab, "Usable capacity") == ["81 Ah", "at the last run, of 100 on the label"]
  }
}

test "she's told if the two tabs' voltages would cross, and nothing is applied" {
  set_time_limit(2m)
  (a, b) = two_tabs()
  b.click("Battery")
  apply(a, empty_volts, "12.0")
  b.type(label, "100")
  b.type(full_volts, "11.9")
  b.click("Apply")
  expect b.has_text(role(:alert), "The empty voltage has to be below the full one.")
  expect reloaded(a, [label, full_volts, empty_volts]) == ["400", "14.20", "12.00"]

  // She's shown the voltage that's in the way, and can put back the one that she had.
  expect b.is_visible("Another tab has changed one of them, as shown here. Nothing was applied.")
  expect [label, full_volts, empty_volts].map(field => b.value(field)) == ["100", "11.9", "12.00"]
  b.type(empty_volts, "11.6")
  b.click("Apply")
  expect reloaded(a, [label, full_volts, empty_volts]) == ["100", "11.90", "11.60"]
}

test "if the other tab lowered the full voltage, she can mend her empty one" {
  set_time_limit(2m)
  (a, b) = two_tabs(morning: full)
  b.click("Battery")
  apply(a, full_volts, "12.0")
  b.type(label, "100")
  b.type(empty_volts, "12.5")
  b.click("Apply")
  expect b.has_text(role(:alert), "Nothing was applied.")
  expect [full_volts, empty_volts].map(field => b.value(field)) == ["12.00", "12.5"]
  b.type(empty_volts, "11.8")
  b.click("Apply")
  expect reloaded(a, [label, full_volts, empty_volts]) == ["100", "12.00", "11.80"]
}

test "on a phone, that refusal is brought into sight" {
  set_time_limit(2m)
  (a, b) = two_tabs()

  // The notice about the label would cover Apply.
  wait(15s)
  b.resize(360, 740)
  b.click("Battery")
  apply(a, empty_volts, "12.0")
  b.type(full_volts, "11.9")
  b.press("enter")
  wait(1s)
  box = b.bounding_box(role(:alert))
  expect 0.0 <= box.y and box.y + box.height <= 740.0
}

test "a dialog that was opened on the sample doesn't change her own settings" {
  set_time_limit(2m)
  (a, b) = two_tabs()
  apply(a, times, "2026-01-05 09:50")
  apply(a, label, "100")
  b.click("Sample year")
  b.click("Battery")
  b.type(hold, "40")
  enter(a, added, "20")
  wait(1s)
  b.click("Apply")
  expect b.has_text(css("h1"), "9 times") and settings(b, [label, hold, times]) == ["400", "40", ""]
  expect reloaded(b, [label, hold, times]) == ["100", "30", "2026-01-05 09:50"]
  expect b.value(added) == "20"
}

test "a dialog that was opened on her readings doesn't change the sample, if they're forgotten" {
  set_time_limit(2m)
  (a, b) = two_tabs()
  b.click("Battery")
  b.type(label, "100")
  for button in ["More", "Forget my readings", "Forget"] { a.click(button) }
  wait(1s)
  b.click("Apply")
  expect b.is_visible("at the last run, of 400 on the label")
  paste(b, csv_of(float), "Open")
  expect settings(b, [label]) == ["100"]
}

test "the usual values suit the readings that are open by then, if another tab has replaced them" {
  set_time_limit(2m)
  (a, b) = two_tabs()
  b.click("Battery")
  paste(a, csv_of([(6, 25.0, -3.0)]), "Replace mine")
  wait(1s)
  b.click("Lithium (LiFePO₄)")
  b.click("Apply")
  expect reloaded(a, [full_volts, empty_volts]) == ["28.00", "24.00"]
}

test "Apply keeps a save that this tab never heard of, down to what the fields can't show" {
  set_time_limit(2m)
  is_heard = each(false, true)
  tab = tab_with(csv_of(float + evening))
  wait(1s)
  slot = `{"battery":{"hold_minutes":45,"empty_millivolts":11605,"gap_minutes":90},"edition":1}`
  if is_heard { tab.store(:local, "cabin", slot) }
  tab.click("Battery")
  if not is_heard { tab.store(:local, "cabin", slot, is_heard: false) }
  tab.type(label, "100")
  tab.click("Apply")
  fields = [label, hold, "Gap after (min)"]
  expect settings(tab, fields) == ["100", "45", "90"]
    and reloaded(tab, fields) == ["100", "45", "90"]
  expect tab.stored(:local, "cabin")?.contains("11605") == true
}

test "Apply keeps the voltages of both the saved readings and those that couldn't be saved" {
  set_time_limit(2m)
  tab = tab_with(csv_of(float))
  wait(1s)
  tab.set_storage_full(true)
  paste(tab, csv_of([(6, 25.0, -3.0)]), "Replace mine")
  wait(1s)
  tab.set_storage_full(false)
  apply(tab, label, "100")
  expect settings(tab, [label, full_volts]) == ["100", "28.40"]
  expect reloaded(tab, [label, full_volts]) == ["100", "14.20"]
}

test "replacing or forgetting her readings keeps settings that this tab never heard of" {
  set_time_limit(2m)
  is_forgetting = each(false, true)
  tab = tab_with(csv_of(float))
  wait(1s)
  if is_forgetting {
    tab.click("More")
    tab.click("Forget my readings")
  } else {
    preview(tab, csv_of(evening))
    tab.click("Replace mine")
  }

  slot = `{"battery":{"hold_minutes":45},"edition":1}`
  tab.store(:local, "cabin", slot, is_heard: false)
  tab.click(if is_forgetting { "Forget" } else { "Replace" })
  wait(1s)
  if is_forgetting { paste(tab, csv_of(evening), "Open") }
  expect reloaded(tab, [hold]) == ["45"]
  expect extent(tab).ends_with("from 68 readings")
}

// Each field with the values that are drawn for it, of which the first is what it starts with. Only
// a full voltage of 12.00 and an empty one of 12.50 cross.
const choices: List<(Text, List<Text>)> = [
  (label, ["400", "100", "250"]),
  ("Charge kept (%)", ["94", "80", "99"]),
  (full_volts, ["14.20", "12.00", "13.00"]),
  ("Tapered to (A)", ["6.00", "2.50", "0.00"]),
  (hold, ["30", "40", "10"]),
  (empty_volts, ["11.60", "12.50", "11.00"]),
  ("Draw when cut off (A)", ["0.40", "0.05", "1.00"]),
  ("Gap after (min)", ["", "15", "90"]),
]

data Form { values: Map<Text, Text>, times: Set<Text> }

fn Form.is_crossed(self) -> Bool {
  @values.get(full_volts) == "12.00" and @values.get(empty_volts) == "12.50"
}

fn form_in(tab: BrowserTab) -> Form {
  Form {
    values: Map.of(choices, ((field, _)) => (field, tab.value(field))),
    times: Set.of(tab.value(times).lines().map(line => Text(line))),
  }
}

// Changes some fields, and adds or removes some times. Returns `saved` with just those changes.
fn change_some(tab: BrowserTab, saved: Form, edit rng: random.Rng) -> Form {
  var form = form_in(tab), changed = copy saved
  for (field, values) in choices {
    value = values[rng.below(values.size)]
    if rng.chance(0.5) or form.values.get(field) == value { continue }
    tab.type(field, value)
    changed.values[field] = value
  }

  for time in ["2026-01-05 09:00", "2026-01-05 09:20", "2026-01-05 09:50"] {
    if rng.chance(0.6) { continue }
    if form.times.swap_remove(time) {
      changed.times.swap_remove(time)
    } else {
      form.times.add(time)
      changed.times.add(time)
    }
  }

  tab.type(times, form.times.keys().join("\n"))
  changed
}

test "of dialogs that are open at once, each Apply makes just its own changes to her settings" {
  set_time_limit(5m)
  (a, b) = two_tabs()
  var tabs = [a, b, open_tab("/")], rng = random.new(5)
  var saved = Form {
    values: Map.of(choices, ((field, values)) => (field, values[0])),
    times: Set(),
  }

  for _ in 0..15 {
    rng.shuffle(edit tabs)
    on_sample = tabs.map(_ => rng.chance(0.2))
    for i, tab in tabs {
      tab.click(if on_sample[i] { "Sample year" } else { "My readings" })
      tab.click("Battery")
      if not on_sample[i] { expect form_in(tab) == saved }
    }

    for i, tab in tabs {
      changed = change_some(tab, saved, edit rng)
      is_refused = form_in(tab).is_crossed() or not on_sample[i] and changed.is_crossed()
      tab.click("Apply")
      expect tab.is_visible("The empty voltage has to be below the full one.") == is_refused
      if is_refused { tab.click("Cancel") } else if not on_sample[i] { saved = changed }
      wait(1s)
    }
  }

  a.reload()
  a.click("Battery")
  expect form_in(a) == saved
}
