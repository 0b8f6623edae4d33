// What the page's tests do in a tab.
import test_tabs { BrowserTab, css, open_tab, wait }

pub fn tab_with(text: Str) -> BrowserTab {
  tab = open_tab("/")
  paste(tab, text, "Open")
  tab
}

// Leaves the dialog open.
pub fn preview(tab: BrowserTab, text: Str) {
  tab.click("Paste readings")
  tab.paste("Lines of readings", text)
}

pub fn paste(tab: BrowserTab, text: Str, button: Str) {
  preview(tab, text)
  tab.click(button)
  if button == "Replace mine" { tab.click("Replace") }
}

// Enters these under Battery, and gives the other tabs time to hear of it.
pub fn apply_all(tab: BrowserTab, entries: [(Str, Str)]) {
  tab.click("Battery")
  for (field, text) in entries { tab.type(field, text) }
  tab.click("Apply")
  wait(1s)
}

pub fn apply(tab: BrowserTab, field: Str, text: Str) { apply_all(tab, [(field, text)]) }

// Sets a field of What if.
pub fn enter(tab: BrowserTab, field: Str, text: Str) {
  tab.type(field, text)
  tab.press("enter")
}

// A save takes a moment, which this lets it have.
pub fn reload(tab: BrowserTab) {
  wait(1s)
  tab.reload()
}

// Points at the chart, a percentage of the way across.
pub fn point_across(tab: BrowserTab, percent: F64) {
  tab.point_at(css(".plot"), tab.bounding_box(css(".plot")).width * percent / 100.0, 120.0)
}

// Moves the readout by the keys to a time on 5 January.
pub fn move_readout(tab: BrowserTab, time: Str) {
  wanted = "Mon 5 Jan 2026, {time}"
  tab.press_in(css(".plot"), "shift+left")
  for _ in 0..200 {
    shown = tab.texts(css(".readout strong"))[0]
    if shown == wanted { return }
    tab.press(if shown < wanted { "shift+right" } else { "shift+left" })
  }

  panic("the readout never got there")
}
