// What the browser keeps, through reloads, crashes and other tabs' saves.
import test_tabs { css, open_tab, wait }
import ../testing/actions { enter, paste, preview, reload, tab_with }
import ../testing/logs { two_readings }
import ../testing/screen { downloaded, extent, settings }

with test_tabs

test "her readings are there after a reload, until she has them forgotten" {
  set_time_limit(2m)
  tab = tab_with(two_readings)
  reload(tab)
  expect extent(tab).contains("from 2 readings")
  for answer in ["Cancel", "Forget"] {
    expect tab.is_visible("My readings")
    tab.click("More")
    tab.click("Forget my readings")
    tab.click(answer)
  }

  reload(tab)
  expect not tab.is_visible("My readings") and tab.stored_file("readings") is none
}

test "two tabs that add readings in turn both keep them all" {
  first = tab_with(two_readings)
  second = open_tab("/")
  for (tab, line) in [(first, "2026-01-06 9:00,13,5"), (second, "2026-01-07 9:00,13,5")] {
    paste(tab, line, "Add to mine")
    wait(1s)
  }

  expect extent(first) == "5 Jan 2026 to 7 Jan 2026, from 4 readings"
  expect extent(second) == extent(first)
}

test "tabs that have their dialogs open at once, and add with no pause, keep every reading" {
  set_time_limit(2m)
  first = tab_with(two_readings)
  tabs = [first, open_tab("/"), open_tab("/")]
  for i, tab in tabs { preview(tab, "2026-01-0{6 + i} 9:00,13,5") }

  for tab in tabs { tab.click("Add to mine") }
  reload(first)
  for tab in tabs {
    expect extent(tab) == "5 Jan 2026 to 8 Jan 2026, from 5 readings"
  }
}

test "a tab that missed another's save while it was frozen doesn't write over it" {
  tab = tab_with(two_readings)
  wait(1s)
  tab.hide()
  tab.store_file("readings", "{two_readings}\n2026-01-06 9:00,13,5".bytes)
  tab.store(:local, "cabin", `{"edition":2}`, is_heard: false)
  tab.show()
  paste(tab, "2026-01-07 9:00,13,5", "Add to mine")
  reload(tab)
  expect extent(tab) == "5 Jan 2026 to 7 Jan 2026, from 4 readings"
}

test "a tab that missed another's save keeps it, though its dialog was open already" {
  // If the other tab forgot the readings and began again, the slot is just as it was.
  slot = each(`{"edition":2}`, "")
  tab = tab_with(two_readings)
  wait(1s)
  preview(tab, "2026-01-07 9:00,13,5")
  tab.store_file("readings", "{two_readings}\n2026-01-06 9:00,13,5".bytes)
  if slot != "" { tab.store(:local, "cabin", slot, is_heard: false) }
  tab.click("Add to mine")
  reload(tab)
  expect extent(tab) == "5 Jan 2026 to 7 Jan 2026, from 4 readings"
}

test "a tab that missed a replacement adds to the new readings, on their clock and settings" {
  tab = tab_with("2026-01-05T18:00+01:00,12.4,-6")
  wait(1s)
  preview(tab, "2026-07-05T16:10Z,12.4,-6")
  tab.store_file("readings", "2026-07-05 18:00,12.4,-6".bytes)
  slot = `{"battery":{"hold_minutes":45},"edition":2,"offset":7200}`
  tab.store(:local, "cabin", slot, is_heard: false)
  tab.click("Add to mine")
  reload(tab)
  expect downloaded(tab).lines()[1..].map(line => line[..16])
    == ["2026-07-05 18:00", "2026-07-05 18:10"]
  expect tab.has_text(css(".method"), "for 45\u{a0}minutes")
}

test "readings that the browser wouldn't save are saved with the next ones" {
  tab = tab_with(two_readings)
  for (is_full, line) in [(true, "2026-01-06 9:00,13,5"), (false, "2026-01-07 9:00,13,5")] {
    wait(1s)
    tab.set_storage_full(is_full)
    paste(tab, line, "Add to mine")
  }

  reload(tab)
  expect extent(tab) == "5 Jan 2026 to 7 Jan 2026, from 4 readings"
}

test "her readings still open if a crash took the settings that were saved with them" {
  tab = tab_with("2026-01-05 18:00,24.8,-6\n2026-01-05 19:00,24.8,-6")
  wait(1s)
  tab.store(:local, "cabin", none, is_heard: false)
  tab.reload()
  expect extent(tab) == "5 Jan 2026, from 2 readings"
  expect tab.has_text(css(".method"), "28.40\u{a0}V") and tab.is_visible("0 gaps in the readings")
}

test "readings that couldn't be opened aren't written over by the next paste" {
  tab = tab_with(two_readings)
  wait(1s)
  tab.store_file("readings", concat([two_readings, [u8(255)]]))
  tab.reload()
  paste(tab, "2026-01-07 9:00,13,5", "Open")
  wait(1s)
  expect tab.stored_file("readings")?.body == concat([two_readings, [u8(255)]])
  expect extent(tab).contains("1 reading") and tab.has_text(css(".toast"), "weren't saved")

  // Once they can be read again, nothing is lost from either.
  tab.store_file("readings", two_readings.bytes)
  paste(tab, "2026-01-08 9:00,13,5", "Add to mine")
  reload(tab)
  expect extent(tab) == "5 Jan 2026 to 8 Jan 2026, from 4 readings"
}

test "she's asked before her readings are replaced, and a no keeps them and her paste" {
  tab = tab_with(two_readings)
  preview(tab, "2026-01-07 9:00,13,5")
  tab.click("Replace mine")
  tab.click("Keep mine")
  expect tab.value("Lines of readings") == "2026-01-07 9:00,13,5"
  reload(tab)
  expect extent(tab) == "5 Jan 2026, from 2 readings"
}

test "she's told if the browser won't save, and the readings still open" {
  tab = open_tab("/")
  tab.set_storage_full(true)
  paste(tab, two_readings, "Open")
  expect tab.has_text(css(".toast"), "wouldn't save") and extent(tab).contains("2 readings")
}

test "she's told if what was saved has been damaged" {
  tab = tab_with(two_readings)
  wait(1s)
  tab.store_file("readings", "scrambled".bytes)
  tab.reload()
  expect tab.has_text(css(".toast"), "couldn't be opened") and tab.has_text(css("h1"), "9 times")
}

test "a plan that's entered in a frozen tab keeps the settings saved meanwhile" {
  tab = tab_with(two_readings)
  wait(1s)
  tab.store(:local, "cabin", `{"battery":{"hold_minutes":45},"edition":1}`, is_heard: false)
  enter(tab, "Cut in use (%)", "5")
  expect settings(tab, ["Held for (min)"]) == ["45"]
  reload(tab)
  expect tab.value("Cut in use (%)") == "5" and settings(tab, ["Held for (min)"]) == ["45"]
}

test "a part goes on the saved clock, even if the saved readings can't be opened" {
  part = each("2026-01-05T17:10Z,12.4,-6", "2026-01-05 18:10,12.4,-6")
  tab = tab_with("2026-01-05T18:00+01:00,12.4,-6")
  wait(1s)
  tab.store_file("readings", "scrambled".bytes)
  tab.reload()
  paste(tab, part, "Open")
  line = downloaded(tab).lines()[1]
  expect line.starts_with("2026-01-05 18:10:00,") and line.ends_with(",3600")
}

test "a first paste after she has had her readings forgotten is on its own clock" {
  tab = tab_with("2026-01-05T18:00+01:00,12.4,-6")
  for button in ["More", "Forget my readings", "Forget"] { tab.click(button) }
  paste(tab, "2026-01-05T17:10Z,12.4,-6", "Open")
  line = downloaded(tab).lines()[1]
  expect line.starts_with("2026-01-05 17:10:00,") and line.ends_with(",0")
}
