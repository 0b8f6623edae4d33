import test_tabs { BrowserTab, css, open_tab }
import ../rules/helpers { charged, gap }
import ../testing/actions { tab_with }
import ../testing/logs { csv_of, new_years_day }
import ../testing/screen { heading }

with test_tabs

// The picture has one unit for each day since 1 July.
fn point_at_day(tab: BrowserTab, day_number: F64) {
  tab.point_at(css(".carpet svg"), day_number + 0.5, 20.0)
}

test "a click shows that week, and a drag shows those days" {
  tab = open_tab("/")
  point_at_day(tab, 9.0)
  tab.pointer_down()
  tab.pointer_up()
  expect heading(tab) == "7 Jul 2025 to 13 Jul 2025"
  point_at_day(tab, 92.0)
  tab.pointer_down()
  point_at_day(tab, 62.0)
  tab.pointer_up()
  expect heading(tab) == "1 Sep 2025 to 1 Oct 2025"
}

test "an interrupted drag changes nothing" {
  tab = open_tab("/")
  tab.finger_down(css(".carpet svg"), 30.0, 20.0)
  tab.finger_move(css(".carpet svg"), 90.0, 20.0)
  expect tab.is_visible(css(".frame"))
  tab.cancel_touch()
  expect heading(tab) == "1 Jul 2025 to 30 Jun 2026" and not tab.is_visible(css(".frame"))
}

test "a shared pin goes through its blackouts in turn" {
  tab = open_tab("/")
  expect tab.count(css(".pins button")) == 7
  for day_of_month in ["Thu 25", "Fri 26", "Thu 25"] {
    tab.click("2 blackouts from 25 Dec 2025")
    expect tab.has_text(css(".story h2"), day_of_month)
  }
}

test "the picture is brightest where the battery is full" {
  // It's full from 00:30 on the first day until the second is over, and uncertain on the third.
  tab = tab_with(csv_of([charged, (284, 12.8, 0.0), gap, (142, 12.8, 0.0)], from: new_years_day))
  expect tab.attribute(css("path.shade"), "d") == "M0,1h1V48h-1ZM1,0h1V48h-1Z"
  expect tab.attribute(css("path.shade"), "style")?.contains("--share: 1;") == true
  expect tab.attribute(css("path.unsure"), "d") == "M0,0h1V1h-1ZM2,1h1V48h-1Z"
}
