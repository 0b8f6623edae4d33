// Logs whose logger changes its pace.
import test_tabs { css, wait }
import ./pasting {
  blackout_times, figure, gaps_and_capacity, lines_from, paste, plain_day, tab_with, without,
}

with test_tabs

fn holed_day() -> Text { without(plain_day(), "13:10", "14:10").join("\n") }
fn hourly() -> Text { lines_from("22:00", 100, 12.6, 0.0, step: 60).join("\n") }

test "a hole is still a gap once slower readings are added, or pasted with it, or reopened" {
  is_whole = each(false, true)
  tab = tab_with(if is_whole { "{holed_day()}\n{hourly()}" } else { holed_day() })
  if not is_whole { paste(tab, hourly(), "Add to mine") }
  expect gaps_and_capacity(tab) == ["1 gap", "Unknown"] and blackout_times(tab).size == 1
  wait(1s)
  tab.reload()
  expect gaps_and_capacity(tab) == ["1 gap", "Unknown"] and blackout_times(tab).size == 1
}

test "faster readings make no gaps of the older steps, and have gaps of their own" {
  minutes = lines_from("21:01", 200, 12.6, 0.0, step: 1)
  (added, gaps) = each((minutes, "0 gaps"), (without(minutes, "22:00", "22:01"), "1 gap"))
  tab = tab_with(plain_day().join("\n"))
  paste(tab, added.join("\n"), "Add to mine")
  expect gaps_and_capacity(tab) == [gaps, "81 Ah"] and figure(tab, "In the dark")[0] == "1 h"
}

test "a limit that the last version saved is hers, unless it's just what fitted" {
  // The day's ten-minute steps fitted 15, and with the hourly ones it was 90.
  (is_whole, minutes, gaps, capacity) = each(
    (false, 15, "1 gap", "Unknown"),
    (false, 90, "0 gaps", "81 Ah"),
    (true, 90, "1 gap", "Unknown"),
    (true, 15, "101 gaps", "Unknown"),
  )
  tab = tab_with(if is_whole { "{holed_day()}\n{hourly()}" } else { holed_day() })
  wait(1s)
  slot = "\{\"battery\":\{\"hold_minutes\":40,\"gap_minutes\":{minutes}\},\"edition\":1\}"
  tab.store(:local, "cabin", slot, is_heard: false)
  tab.reload()
  expect gaps_and_capacity(tab) == [gaps, capacity]
    and tab.has_text(css(".method"), "for 40 minutes")

  // It isn't judged again by the log that's saved next.
  paste(tab, hourly(), "Add to mine")
  wait(1s)
  tab.reload()
  expect gaps_and_capacity(tab) == [gaps, capacity]
}
