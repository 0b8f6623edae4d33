// Short logs for the page's tests, with amounts that are easy to work out by hand.
import test_tabs { BrowserTab, css, open_tab }
import ../rules/helpers { log_in_stretches }
import ../words

// The stretches are as for `log_in_stretches`. A gauge is logged if it's given a percentage.
pub fn csv_of(stretches: [(Int, F64, F64)], gauge: Str = "") -> Text {
  log_in_stretches(stretches).readings
    .map(
      it => "{words.written("%F %R", it.at)},{F64(it.millivolts) / 1000.0},{F64(it.milliamps) / 1000.0},{gauge}"
    )
    .join("\n")
}

pub fn tab_with(text: Str) -> BrowserTab {
  tab = open_tab("/")
  tab.click("Paste readings")
  tab.paste("Lines of readings", text)
  tab.click("Open")
  tab
}

// Points at the chart, a percentage of the way across.
pub fn point_across(tab: BrowserTab, percent: F64) {
  tab.point_at(css(".plot"), tab.bounding_box(css(".plot")).width * percent / 100.0, 120.0)
}

// On 1 January, it's full from 00:30 to 06:00, and then gives 6 A until it's empty at 18:10. The
// readings stop from 18:20 to 21:00, and it charges at 12 A until midnight.
pub fn tab_with_one_day() -> BrowserTab {
  stretches = [(37, 14.4, 0.0), (72, 12.0, -6.0), (2, 11.5, 0.0), (15, 0.0, 0.0), (19, 13.0, 12.0)]
  tab_with(csv_of(stretches, gauge: "55"))
}
