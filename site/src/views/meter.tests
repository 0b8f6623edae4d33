import random
import test_tabs { BrowserTab, css }
import ../testing/actions { point_across, tab_with }
import ../testing/logs { day_with_a_gap }
import ../testing/screen { readout }

with test_tabs

fn meter(tab: BrowserTab) -> Text { tab.texts(css(".meter dd")).join(" | ") }

fn drag(tab: BrowserTab, from: F64, to: F64) {
  point_across(tab, from)
  tab.pointer_down()
  point_across(tab, to)
}

// 12 hours at 12 V and 6 A, and 3 at 13 V and 12 A.
const whole_day = "468 Wh | 36 Ah | 864 Wh | 72 Ah | −396 Wh | 2 h 40 min not logged"

const six_hours =
  "6 h | 1 Jan, 09:00 to 1 Jan, 15:00 | 0 Wh | 0.0 Ah | 432 Wh | 36 Ah | −432 Wh | Charge 76% → 26%"

test "the meter adds up what's in view, and owns up to the gap" {
  tab = tab_with(day_with_a_gap())
  expect meter(tab) == "24 h | Choose Measure for a part of it | {whole_day}"
  tab.click("Evening")
  expect meter(tab).ends_with("468 Wh | 36 Ah | 150 Wh | 13 Ah | +318 Wh | 2 h 40 min not logged")
}

test "a drag measures, in either direction, and the measurement outlasts a zoom" {
  set_time_limit(2m)
  tab = tab_with(day_with_a_gap())
  tab.click("Measure")
  drag(tab, 62.5, 37.5)
  expect meter(tab) == six_hours
  tab.pointer_up()
  tab.click("Zoom in")
  expect meter(tab) == six_hours and tab.is_visible(css(".ruler"))
  tab.click("Clear")
  expect meter(tab).starts_with("12 h | Drag across the chart")
    and not tab.is_visible(css(".ruler"))
}

test "Escape abandons a drag and keeps the last measurement, and other readings clear it" {
  tab = tab_with(day_with_a_gap())
  tab.key_down("shift")
  drag(tab, 37.5, 62.5)
  tab.pointer_up()
  drag(tab, 10.0, 20.0)
  tab.key_up("shift")
  tab.press("escape")
  point_across(tab, 30.0)
  tab.pointer_up()
  expect meter(tab) == six_hours
  tab.click("Sample year")
  expect meter(tab).starts_with("365 days")
}

// Moves the readout by this many steps, which are of ten minutes when a day is in view.
fn key_along(tab: BrowserTab, steps: Int) {
  for _ in 0..steps.abs() {
    tab.press(if steps < 0 { "shift+left" } else { "shift+right" })
  }
}

test "the keys alone measure a stretch, and one that's left unfinished is dropped" {
  tab = tab_with(day_with_a_gap())
  tab.focus(css(".plot"))
  key_along(tab, -18)
  tab.press("enter")
  key_along(tab, 36)
  tab.press("enter")
  expect meter(tab) == six_hours
  tab.press("enter")
  key_along(tab, 3)
  expect meter(tab).starts_with("30 min | 1 Jan, 15:00 to 1 Jan, 15:30")
  tab.press("tab")
  expect meter(tab) == six_hours
}

test "the keys read out and measure whatever the pointer does, right up to the edges" {
  set_time_limit(3m)
  tab = tab_with(day_with_a_gap())
  tab.click("Measure")
  var rng = random.new(5)
  for round in 0..5 {
    (from, to) = if round == 0 { (1, 143) } else { (1 + rng.below(143), 1 + rng.below(143)) }
    drag(tab, F64(from) / 1.44, F64(to) / 1.44)
    tab.pointer_up()
    point_across(tab, F64(to) / 1.44)
    by_pointer = (meter(tab), readout(tab))

    tab.hover(css("h1"))
    tab.press_in(css(".plot"), "escape")
    key_along(tab, from - 72)
    tab.press("enter")
    key_along(tab, to - from)
    tab.press("enter")
    expect (meter(tab), readout(tab)) == by_pointer
  }
}
