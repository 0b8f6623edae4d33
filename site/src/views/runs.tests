import test_tabs { BrowserTab, css }
import ../rules/helpers { charged, draining, flat, gap }
import ../testing/actions { tab_with }
import ../testing/logs { csv_of, new_years_day }

with test_tabs

fn cells(tab: BrowserTab) -> Text { tab.texts(css(".runs td")).join(" | ") }

test "only unbroken runs from full are listed, and the rest are accounted for" {
  stretches = [
    charged, draining(200), flat, (6, 13.0, 6.0), draining(5), flat,
    charged, draining(20), gap, draining(20), flat,
    charged, draining(120), flat,
  ]
  tab = tab_with(csv_of(stretches, from: new_years_day))
  expect cells(tab)
    == "2 Jan 2026 | 33 h 30 min | 200 Ah | 50% | 3 Jan 2026 | 20 h 10 min | 120 Ah | 30%"
  expect tab.texts(css(".left-out")) == [
    "2 blackouts gave no estimate: 1 had no unbroken record back to a full charge, and 1 didn't run down from full.",
  ]
  expect tab.texts(css(".figures dd"))[0] == "120 Ah"
  tab.click("Usable")
  expect cells(tab).starts_with("3 Jan 2026")
  tab.click("3 Jan 2026")
  expect tab.is_visible("4 of 4")
}

test "with no run to empty, there's no estimate" {
  tab = tab_with(csv_of([charged, draining(50)]))
  expect tab.is_visible("There's no such run in these readings yet.")
}
