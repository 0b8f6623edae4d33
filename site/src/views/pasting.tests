// What the page's tests do in a tab, and read back from it.
import test_tabs { BrowserTab, becomes_true, css, open_tab, wait }
import ../words

pub fn tab_with(text: Str) -> BrowserTab {
  tab = open_tab("/")
  paste(tab, text, "Open")
  tab
}

pub fn paste(tab: BrowserTab, text: Str, button: Str) {
  tab.click("Paste readings")
  tab.paste("Lines of readings", text)
  tab.click(button)
  if button == "Replace mine" { tab.click("Replace") }
}

// Sets one field under Battery.
pub fn apply(tab: BrowserTab, field: Str, text: Str) {
  tab.click("Battery")
  tab.type(field, text)
  tab.click("Apply")
  wait(1s)
}

// The file can arrive a moment after the click.
pub fn downloaded(tab: BrowserTab) -> Text {
  earlier = tab.downloads().size
  tab.click("More")
  tab.click("Download with the true charge")
  expect becomes_true(30s, () => tab.downloads().size > earlier)
  tab.downloads()[earlier].text()
}

// Points at the chart, a percentage of the way across.
pub fn point_across(tab: BrowserTab, percent: F64) {
  tab.point_at(css(".plot"), tab.bounding_box(css(".plot")).width * percent / 100.0, 120.0)
}

// Moves the readout by the keys to a time on 5 January.
pub fn move_readout(tab: BrowserTab, time: Str) {
  wanted = "Mon 5 Jan 2026, {time}"
  tab.press_in(css(".plot"), "shift+left")
  for _ in 0..200 {
    shown = tab.texts(css(".readout strong"))[0]
    if shown == wanted { return }
    tab.press(if shown < wanted { "shift+right" } else { "shift+left" })
  }

  panic("the readout never got there")
}

// A tab's `texts` have plain spaces in place of the ones that tie a number to its unit.
pub fn duration_read(seconds: Int) -> Text { words.duration(seconds).replace("\u{a0}", " ") }

// The figure that has this title at the top of the page, and the line beneath it.
pub fn figure(tab: BrowserTab, title: Str) -> List<Text> {
  position = tab.texts(css(".figures dt")).find(title) else panic("there's no such figure")
  tab.texts(css(".figures div:nth-child({position + 1}) dd"))
}

pub fn gaps_and_capacity(tab: BrowserTab) -> List<Text> {
  [
    figure(tab, "Uncertain for")[1].replace(" in the readings", ""),
    figure(tab, "Usable capacity")[0],
  ]
}

pub fn blackout_times(tab: BrowserTab) -> List<Text> {
  tab.texts(css("aside li span:first-child small"))
}

// What each run gave, and its share of the label.
pub fn run_sizes(tab: BrowserTab) -> List<Text> { tab.texts(css(".runs td :is(b, .share)")) }
