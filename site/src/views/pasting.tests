// Short logs for the page's tests, with amounts that are easy to work out by hand.
import test_tabs { BrowserTab, open_tab }
import ../rules/helpers { log_in_stretches }
import ../words

// The stretches are as for `log_in_stretches`. A gauge is logged if it's given a percentage.
pub fn csv_of(stretches: [(Int, F64, F64)], gauge: Str = "") -> Text {
  log_in_stretches(stretches).readings
    .map(
      it => "{words.written("%F %R", it.at)},{F64(it.millivolts) / 1000.0},{F64(it.milliamps) / 1000.0},{gauge}"
    )
    .join("\n")
}

pub fn tab_with(text: Str) -> BrowserTab {
  tab = open_tab("/")
  tab.click("Paste readings")
  tab.paste("Lines of readings", text)
  tab.click("Open")
  tab
}
