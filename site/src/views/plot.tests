import test_tabs { BrowserTab, css }
import ../rules/helpers { charged, draining }
import ../testing/actions { move_readout, point_across, tab_with }
import ../testing/logs { csv_of, day_with_a_gap, evening, full, new_years_day }
import ../testing/screen { heading, readout }

with test_tabs

fn path(tab: BrowserTab, name: Str) -> Text { tab.attribute(css("path.{name}"), "d") else "" }

test "the lines are drawn where the readings are" {
  // Across is the share of the day. In the top lane, 100% is 4.6 down and 0% is 97.2.
  tab = tab_with(day_with_a_gap())
  expect path(tab, "charge").starts_with("M2.08,4.6 ")
    and path(tab, "charge").ends_with(" 76.39,97.2h0")
  expect path(tab, "charge").contains(" 50.00,50.3 ")
  expect path(tab, "charge-guess").contains("2.08,4.6h0M87.50,")
  expect path(tab, "gauge").starts_with("M0.00,46.3 ")
  expect path(tab, "fulls") == "M2.08,4.6h0"

  // The voltage runs from 14.4 at 6.9 down to 11.5 at 93.1, and the current from 12 to −6.
  expect path(tab, "volts").contains(" 25.00,6.9 25.69,78.2 ")
  expect path(tab, "into").contains(" 100.00,6.9 ") and path(tab, "out").contains(" 50.00,93.1 ")
}

test "the shading covers the doubts, the gap and the blackout" {
  tab = tab_with(day_with_a_gap())
  plot = tab.bounding_box(css(".plot"))
  for (band, from, to) in [
    (".doubt + .doubt", 1100, 1440), (".gap", 1100, 1260), (".outage", 1090, 1100),
  ] {
    box = tab.bounding_box(css(".band{band}"))
    minutes = [box.x, box.x + box.width].map(x => ((x - plot.x) / plot.width * 1440.0).round())
    expect minutes == [F64(from), F64(to)]
  }
}

test "the pointer reads out a reading, a gap and an uncertain charge" {
  tab = tab_with(day_with_a_gap())
  point_across(tab, 50.0)
  expect readout(tab) == ["Thu 1 Jan 2026, 12:00", "51%", "55%", "12.00 V", "−6.0 A"]
  point_across(tab, 82.0)
  expect readout(tab)[1..] == ["No readings"]
  point_across(tab, 95.0)
  expect readout(tab)[1].ends_with("%?")
    and readout(tab)[5] == "Uncertain until the next full point"
  tab.hover(css("h1"))
  expect readout(tab).is_empty()
}

test "the keys zoom and move the chart, and a drag moves it until it's let go" {
  set_time_limit(2m)
  tab = tab_with(day_with_a_gap())
  tab.click("Zoom in")
  tab.press_in(css(".plot"), "right")
  expect heading(tab) == "1 Jan, 07:12 to 1 Jan, 19:12"
  tab.press("0")
  expect heading(tab) == "1 Jan, 00:00 to 2 Jan, 00:00"
  tab.click("Zoom in")
  point_across(tab, 20.0)
  tab.pointer_down()
  point_across(tab, 99.0)
  tab.pointer_up()
  point_across(tab, 10.0)
  expect heading(tab) == "1 Jan, 00:00 to 1 Jan, 12:00"
}

test "a pinch zooms, and an interrupted one leaves no finger behind" {
  set_time_limit(2m)
  tab = tab_with(day_with_a_gap())
  tab.finger_down(css(".plot"), 300.0, 100.0)
  tab.finger_down(css(".plot"), 350.0, 100.0, finger: 2)
  tab.finger_move(css(".plot"), 500.0, 100.0, finger: 2)
  tab.cancel_touch()
  zoomed = heading(tab)
  expect zoomed != "1 Jan, 00:00 to 2 Jan, 00:00"
  point_across(tab, 70.0)
  expect heading(tab) == zoomed
}

test "the readout says how the count was corrected" {
  // 20 Ah go out and 23.5 are kept of what comes back, which is 0.875% of the label too much.
  // Four fifths of that is taken off at 07:10. The current is just too high to be float.
  stretches = [charged, draining(20), (25, 13.0, 6.001), (1, 13.0, 0.0), charged]
  tab = tab_with(csv_of(stretches, from: new_years_day))
  point_across(tab, 81.0)
  expect readout(tab)[0] == "Thu 1 Jan 2026, 07:10"
  expect readout(tab)[5] == "Count corrected down by 0.7 points"
}

test "a spike is ringed on the voltage, and gets no full point" {
  tab = tab_with(csv_of([draining(6), (1, 15.0, 1.0), draining(6)], from: new_years_day))
  expect path(tab, "spikes") == "M50.00,6.9h0" and path(tab, "fulls") == ""
}

test "the readout names a spike and an empty point" {
  set_time_limit(2m)
  tab = tab_with(csv_of(full + [(6, 12.4, -10.0), (1, 14.9, 1.0)] + evening))
  for (time, remark) in [("11:00", "A spike, too brief to count as full"), ("19:10", "Empty")] {
    move_readout(tab, time)
    expect readout(tab).last() == remark
  }
}

test "the readout says if the count was corrected up" {
  set_time_limit(2m)
  tab = tab_with(csv_of(full + [(24, 12.4, -10.0), (12, 13.5, 10.0)] + full))
  move_readout(tab, "13:50")
  expect readout(tab)[1] == "93%" and readout(tab).last() == "Count corrected up by 3.0 points"
}
