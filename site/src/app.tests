import test_tabs { css, open_tab }

test "the page opens on the sample year" with test_tabs {
  tab = open_tab("/")
  expect tab.texts(css("h1")) == ["The lights failed 9 times, with the gauge reading 32% to 58%."]
  expect tab.is_visible("1 Jul 2025 to 30 Jun 2026, from 51,618 readings")
}
