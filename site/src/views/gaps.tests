// Logs whose logger changes its pace.
import test_tabs { BrowserTab, css, wait }
import ../testing/actions { apply, paste, reload, tab_with }
import ../testing/logs { csv_of, plain_day, without }
import ../testing/screen { blackout_times, figure, gaps_and_capacity, under_battery }

with test_tabs

fn holed_day() -> Text { without(csv_of(plain_day), "13:10", "14:10") }

fn hourly() -> Text {
  csv_of([(100, 12.6, 0.0)], from: "2026-01-05 22:00", step: 60)
}

test "a hole is still a gap once slower readings are added, or pasted with it, or reopened" {
  is_whole = each(false, true)
  tab = tab_with(if is_whole { "{holed_day()}\n{hourly()}" } else { holed_day() })
  if not is_whole { paste(tab, hourly(), "Add to mine") }
  expect gaps_and_capacity(tab) == ["1 gap", "Unknown"] and blackout_times(tab).size == 1
  reload(tab)
  expect gaps_and_capacity(tab) == ["1 gap", "Unknown"] and blackout_times(tab).size == 1
}

test "faster readings make no gaps of the older steps, and have gaps of their own" {
  minutes = csv_of([(200, 12.6, 0.0)], from: "2026-01-05 21:01", step: 1)
  (added, gaps) = each((minutes, "0 gaps"), (without(minutes, "22:00", "22:01"), "1 gap"))
  tab = tab_with(csv_of(plain_day))
  paste(tab, added, "Add to mine")
  expect gaps_and_capacity(tab) == [gaps, "81 Ah"] and figure(tab, "In the dark")[0] == "1 h"
}

test "a limit that the last version saved is hers, unless it's just what fitted" {
  // The day's ten-minute steps fitted 15, and with the hourly ones it was 90.
  (is_whole, minutes, gaps, capacity) = each(
    (false, 15, "1 gap", "Unknown"),
    (false, 90, "0 gaps", "81 Ah"),
    (true, 90, "1 gap", "Unknown"),
    (true, 15, "101 gaps", "Unknown"),
  )
  tab = tab_with(if is_whole { "{holed_day()}\n{hourly()}" } else { holed_day() })
  wait(1s)
  slot = "\{\"battery\":\{\"hold_minutes\":40,\"gap_minutes\":{minutes}\},\"edition\":1\}"
  tab.store(:local, "cabin", slot, is_heard: false)
  tab.reload()
  expect gaps_and_capacity(tab) == [gaps, capacity]
    and tab.has_text(css(".method"), "for 40\u{a0}minutes")

  // It isn't judged again by the log that's saved next.
  paste(tab, hourly(), "Add to mine")
  reload(tab)
  expect gaps_and_capacity(tab) == [gaps, capacity]
}

// What Battery says of the limit, and has in its field.
fn limit_shown(tab: BrowserTab) -> List<Text> {
  under_battery(tab, () => [
    tab.texts(css(".settings [role=status]"))[0],
    tab.value("Gap after (min)"),
  ])
}

const automatic = "The limit is automatic, and follows the logger's pace along the log."
const her_own = "Your own limit holds for the whole log."

test "the limit is automatic until she sets one, and again when she goes back" {
  set_time_limit(2m)
  tab = tab_with(holed_day())
  paste(tab, hourly(), "Add to mine")
  apply(tab, "Label capacity (Ah)", "200")
  expect gaps_and_capacity(tab) == ["1 gap", "Unknown"] and limit_shown(tab) == [automatic, ""]

  // This is just what the log's usual step would fit, and is hers all the same.
  apply(tab, "Gap after (min)", "90")
  expect gaps_and_capacity(tab) == ["0 gaps", "81 Ah"]
  tab.reload()
  expect gaps_and_capacity(tab) == ["0 gaps", "81 Ah"] and limit_shown(tab) == [her_own, "90"]

  tab.click("Battery")
  tab.click("Use automatic")
  tab.click("Apply")
  expect gaps_and_capacity(tab) == ["1 gap", "Unknown"]
  reload(tab)
  expect gaps_and_capacity(tab) == ["1 gap", "Unknown"] and limit_shown(tab) == [automatic, ""]
  expect tab.has_text(css(".method"), "one and a half of the logger's steps")
}

test "a log that replaces hers starts with the automatic limit" {
  tab = tab_with(hourly())
  apply(tab, "Gap after (min)", "90")
  paste(tab, holed_day(), "Replace mine")
  expect gaps_and_capacity(tab) == ["1 gap", "Unknown"] and limit_shown(tab) == [automatic, ""]
}
