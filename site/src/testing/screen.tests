// What the page's tests read back from a tab.
import test_tabs { BrowserTab, becomes_true, css }
import ../words

// A tab's `texts` have plain spaces in place of the ones that tie a number to its unit.
pub fn duration_read(seconds: Int) -> Text { words.duration(seconds).replace("\u{a0}", " ") }

// The figure that has this title at the top of the page, and the line beneath it.
pub fn figure(tab: BrowserTab, title: Str) -> List<Text> {
  position = tab.texts(css(".figures dt")).find(title) else panic("there's no such figure")
  tab.texts(css(".figures div:nth-child({position + 1}) dd"))
}

pub fn gaps_and_capacity(tab: BrowserTab) -> List<Text> {
  [
    figure(tab, "Uncertain for")[1].replace(" in the readings", ""),
    figure(tab, "Usable capacity")[0],
  ]
}

pub fn blackout_times(tab: BrowserTab) -> List<Text> {
  tab.texts(css("aside li span:first-child small"))
}

// What each run gave, and its share of the label.
pub fn run_sizes(tab: BrowserTab) -> List<Text> { tab.texts(css(".runs td :is(b, .share)")) }

// The dates and the number of readings, under the headline.
pub fn extent(tab: BrowserTab) -> Text { tab.texts(css(".summary hgroup p")).join("") }

// What the chart says that it's showing.
pub fn heading(tab: BrowserTab) -> Text { tab.texts(css(".timeline h2")).join("") }

pub fn readout(tab: BrowserTab) -> List<Text> { tab.texts(css(".readout :is(strong, dd, p)")) }

// The one that each blackout is listed with.
pub fn main_causes(tab: BrowserTab) -> List<Text> { tab.texts(css("aside li span:first-child b")) }

// Opens Battery just to look at it.
pub fn under_battery(tab: BrowserTab, look: fn() -> List<Text>) -> List<Text> {
  tab.click("Battery")
  seen = look()
  tab.click("Cancel")
  seen
}

pub fn settings(tab: BrowserTab, fields: [Str]) -> List<Text> {
  under_battery(tab, () => fields.map(field => tab.value(field)))
}

// The file can arrive a moment after the click.
pub fn downloaded(tab: BrowserTab) -> Text {
  earlier = tab.downloads().size
  tab.click("More")
  tab.click("Download with the true charge")
  expect becomes_true(30s, () => tab.downloads().size > earlier)
  tab.downloads()[earlier].text()
}
