// Short logs for the page's tests, with amounts that are easy to work out by hand.
import test_tabs { BrowserTab, becomes_true, css, open_tab, wait }
import ../rules/helpers { log_in_stretches, log_of, new_year }
import ../text/cells { read_stamp }
import ../text/write { write_log }
import ../words

// The stretches are as for `log_in_stretches`. A gauge is logged if it's given a percentage.
pub fn csv_of(stretches: [(Int, F64, F64)], gauge: Str = "") -> Text {
  log_in_stretches(stretches).readings
    .map(
      it => "{words.written("%F %R", it.at)},{F64(it.millivolts) / 1000.0},{F64(it.milliamps) / 1000.0},{gauge}"
    )
    .join("\n")
}

// The same readings as lines, with the first at a time such as "2026-10-24 20:00". If that has an
// offset, so does each line.
pub fn lines_of(start: Str, stretches: [(Int, F64, F64)]) -> List<Text> {
  stamp = read_stamp(start, false) else panic("not a time")
  log_in_stretches(stretches).readings.map(it => {
    time = words.written("%F %R", stamp.seconds + it.at - new_year)
    "{time}{start[16..]},{F64(it.millivolts) / 1000.0},{F64(it.milliamps) / 1000.0}"
  })
}

pub fn tab_with(text: Str) -> BrowserTab {
  tab = open_tab("/")
  paste(tab, text, "Open")
  tab
}

pub fn paste(tab: BrowserTab, text: Str, button: Str) {
  tab.click("Paste readings")
  tab.paste("Lines of readings", text)
  tab.click(button)
  if button == "Replace mine" { tab.click("Replace") }
}

// Sets one field under Battery.
pub fn apply(tab: BrowserTab, field: Str, text: Str) {
  tab.click("Battery")
  tab.type(field, text)
  tab.click("Apply")
  wait(1s)
}

// The file can arrive a moment after the click.
pub fn downloaded(tab: BrowserTab) -> Text {
  earlier = tab.downloads().size
  tab.click("More")
  tab.click("Download with the true charge")
  expect becomes_true(30s, () => tab.downloads().size > earlier)
  tab.downloads()[earlier].text()
}

// Points at the chart, a percentage of the way across.
pub fn point_across(tab: BrowserTab, percent: F64) {
  tab.point_at(css(".plot"), tab.bounding_box(css(".plot")).width * percent / 100.0, 120.0)
}

// Moves the readout by the keys to a time on 5 January.
pub fn move_readout(tab: BrowserTab, time: Str) {
  wanted = "Mon 5 Jan 2026, {time}"
  tab.press_in(css(".plot"), "shift+left")
  for _ in 0..200 {
    shown = tab.texts(css(".readout strong"))[0]
    if shown == wanted { return }
    tab.press(if shown < wanted { "shift+right" } else { "shift+left" })
  }

  panic("the readout never got there")
}

// On 1 January, it's full from 00:30 to 06:00, and then gives 6 A until it's empty at 18:10. The
// readings stop from 18:20 to 21:00, and it charges at 12 A until midnight.
pub fn tab_with_one_day() -> BrowserTab {
  stretches = [(37, 14.4, 0.0), (72, 12.0, -6.0), (2, 11.5, 0.0), (15, 0.0, 0.0), (19, 13.0, 12.0)]
  tab_with(csv_of(stretches, gauge: "55"))
}

// Each row has a reading a minute from one time to another, both included, with their volts and
// amps. Times are on 5 January 2026, and go on past "24:00" into the 6th. They follow a day on
// which the battery is full at 09:59, and gives 5 A until 17:59.
pub fn tab_with_evening(evening: [(Str, Str, F64, F64)]) -> BrowserTab {
  var rows = List<(Int, F64, F64)>()
  daytime: List<(Str, Str, F64, F64)> = [
    ("09:00", "09:59", 14.4, 2.0), ("10:00", "17:59", 12.5, -5.0),
  ]
  for (from, to, volts, amps) in daytime + evening {
    for minutes in minutes_at(from)..=minutes_at(to) { rows.push((minutes, volts, amps)) }
  }

  tab_with(write_log(log_of(rows)))
}

// `count` lines, `step` minutes apart, from a time that's as for `tab_with_evening`.
pub fn lines_from(time: Str, count: Int, volts: F64, amps: F64, step: Int = 10) -> List<Text> {
  rows = List.filled_by(count, i => (minutes_at(time) + i * step, volts, amps))
  write_log(log_of(rows)).lines()[1..].map(line => Text(line))
}

// On 5 January 2026, it's full at 09:50, gives 81 Ah until 18:00, and is charging from 19:00 to
// 21:00.
pub fn plain_day() -> List<Text> {
  lines_from("09:00", 6, 14.4, 2.0)
    + lines_from("10:00", 48, 12.4, -10.0)
    + lines_from("18:00", 1, 11.5, -10.0)
    + lines_from("18:10", 5, 11.9, -0.1)
    + lines_from("19:00", 13, 13.0, 10.0)
}

// Leaves out the lines from one time of day to another, both included.
pub fn without(lines: [Text], from: Str, to: Str) -> List<Text> {
  lines.filter(line => not (from <= line[11..16] <= to))
}

fn minutes_at(time: Str) -> Int {
  (some(hours), some(minutes)) = (time[..2].to_int(), time[3..].to_int()) else panic("not a time")
  (4 * 24 + hours) * 60 + minutes
}

// A tab's `texts` have plain spaces in place of the ones that tie a number to its unit.
pub fn duration_read(seconds: Int) -> Text { words.duration(seconds).replace("\u{a0}", " ") }

// The figure that has this title at the top of the page, and the line beneath it.
pub fn figure(tab: BrowserTab, title: Str) -> List<Text> {
  position = tab.texts(css(".figures dt")).find(title) else panic("there's no such figure")
  tab.texts(css(".figures div:nth-child({position + 1}) dd"))
}

pub fn gaps_and_capacity(tab: BrowserTab) -> List<Text> {
  [
    figure(tab, "Uncertain for")[1].replace(" in the readings", ""),
    figure(tab, "Usable capacity")[0],
  ]
}

pub fn blackout_times(tab: BrowserTab) -> List<Text> {
  tab.texts(css("aside li span:first-child small"))
}

// What each run gave, and its share of the label.
pub fn run_sizes(tab: BrowserTab) -> List<Text> { tab.texts(css(".runs td :is(b, .share)")) }
