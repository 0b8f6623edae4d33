// A line can break at any plain space, so none may come between a number and its unit.
import test_tabs { BrowserTab, css, open_tab }
import ../testing/actions { preview }
import ../testing/logs { csv_of, plain_day }

with test_tabs

const units = [
  "V", "A", "Ah", "Wh", "kWh", "s", "min", "h", "minute", "minutes", "hours", "day", "days",
  "points",
]

fn loose_amounts(tab: BrowserTab) -> List<Text> {
  var loose = List<Text>()
  for line in tab.screen().lines() {
    pieces = line.split(' ').list()
    for i in 1..pieces.size {
      is_number = pieces[i - 1].bytes.last() is some('0'..='9')
      is_unit = units.any(unit => pieces[i].strip_prefix(unit) is some("" | "." | "," | ":" | ")"))
      if is_number and is_unit { loose.push("{pieces[i - 1]} {pieces[i]}") }
    }
  }

  loose
}

test "each number stays with its unit, in the sample and in each of its stories" {
  set_time_limit(2m)
  tab = open_tab("/")
  expect loose_amounts(tab) == []
  for position in 1..=9 {
    tab.click(css("aside li:nth-child({position}) button"))
    tab.press_in(css(".plot"), "shift+left")
    expect loose_amounts(tab) == []
    tab.click("All blackouts")
  }
}

test "each number stays with its unit, as she pastes a log and sets it up" {
  text = each(csv_of(plain_day), "2026-01-05 18:00:00,12.4,-6\n2026-01-05 18:00:30,12.4,-6")
  tab = open_tab("/")
  preview(tab, text)
  expect loose_amounts(tab) == []
  tab.click("Open")
  expect loose_amounts(tab) == []
  tab.click("Battery")
  tab.type("Gap after (min)", "20")
  expect loose_amounts(tab) == []
  tab.click("Apply")
  expect loose_amounts(tab) == []
}
