import test_tabs { css, open_tab }
import ../testing/screen { heading }

with test_tabs

test "she zooms from the year to a season, and on down to an evening" {
  tab = open_tab("/")
  expect heading(tab) == "1 Jul 2025 to 30 Jun 2026"
  expect tab.is_disabled("Earlier") and tab.is_disabled("Later")
  tab.click("Season")
  expect heading(tab) == "1 Dec 2025 to 28 Feb 2026"
  expect tab.texts(css(".ticks span")) == ["Dec", "Jan", "Feb"]
  tab.click("Month")
  tab.click("Later")
  expect heading(tab) == "February 2026"
  tab.click("Evening")
  tab.click("Earlier")
  expect heading(tab) == "Evening of Fri 13 Feb 2026"
  expect tab.texts(css("[aria-label=Period] [aria-pressed=true]")) == ["Evening"]
  tab.click("Zoom in")
  expect heading(tab) == "13 Feb, 18:00 to 13 Feb, 22:00"
}
