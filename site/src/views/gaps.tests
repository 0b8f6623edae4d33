// Logs whose logger changes its pace.
import test_tabs { wait }
import ./pasting {
  blackout_times, figure, gaps_and_capacity, lines_from, paste, plain_day, tab_with, without,
}

with test_tabs

fn holed_day() -> Text { without(plain_day(), "13:10", "14:10").join("\n") }
fn hourly() -> Text { lines_from("22:00", 100, 12.6, 0.0, step: 60).join("\n") }

test "a hole is still a gap once slower readings are added, or pasted with it, or reopened" {
  is_whole = each(false, true)
  tab = tab_with(if is_whole { "{holed_day()}\n{hourly()}" } else { holed_day() })
  if not is_whole { paste(tab, hourly(), "Add to mine") }
  expect gaps_and_capacity(tab) == ["1 gap", "Unknown"] and blackout_times(tab).size == 1
  wait(1s)
  tab.reload()
  expect gaps_and_capacity(tab) == ["1 gap", "Unknown"] and blackout_times(tab).size == 1
}

test "faster readings make no gaps of the older steps, and have gaps of their own" {
  minutes = lines_from("21:01", 200, 12.6, 0.0, step: 1)
  (added, gaps) = each((minutes, "0 gaps"), (without(minutes, "22:00", "22:01"), "1 gap"))
  tab = tab_with(plain_day().join("\n"))
  paste(tab, added.join("\n"), "Add to mine")
  expect gaps_and_capacity(tab) == [gaps, "81 Ah"] and figure(tab, "In the dark")[0] == "1 h"
}
