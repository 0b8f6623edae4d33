import test_tabs { css, open_tab }

test "the page opens on the sample year" with test_tabs {
  tab = open_tab("/")
  expect tab.texts(css("h1")) == ["The lights failed 9 times, with the gauge reading 32% to 58%."]
  expect tab.is_visible("1 Jul 2025 to 30 Jun 2026, from 51,618 readings")
}

test "the page fits a phone" with test_tabs {
  tab = open_tab("/")
  tab.resize(360, 740)
  tab.click("Blackout of Thu 25 Dec 2025, 20:40")
  expect not tab.overflows_horizontally(css("html"))
}

test "no run of clicks and keys breaks the page" with test_tabs {
  set_time_limit(3m)
  open_tab("/").run_random_steps(60)
}
