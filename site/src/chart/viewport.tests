import ../rules/helpers { log_of, new_year }
import ../words

// From the morning of 1 January 2026 to the evening of 10 April.
fn viewport() -> Viewport {
  Viewport.of(log_of([(400, 12.0, 0.0), (100 * 1440 - 200, 12.0, 0.0)]))
}

fn shown(port: Viewport) -> Text {
  "{words.short_moment(port.shown.from)} to {words.short_moment(port.shown.to)}"
}

test "each period is the calendar's, cut to the log's days" {
  var port = viewport(), seen = List<Text>()
  for period in Period.all {
    port.show_period(period, new_year + 41 * day + 20 * hour)
    expect port.period() == period
    seen.push(shown(port))
  }

  expect seen == [
    "1 Jan, 00:00 to 11 Apr, 00:00",
    "1 Jan, 00:00 to 1 Mar, 00:00",
    "1 Feb, 00:00 to 1 Mar, 00:00",
    "9 Feb, 00:00 to 16 Feb, 00:00",
    "11 Feb, 00:00 to 12 Feb, 00:00",
    "11 Feb, 16:00 to 12 Feb, 00:00",
  ]
}

test "stepping visits each period once, in both directions" {
  for (period, count) in [
    (Period.season, 2),
    (:month, 4),
    (:week, 15),
    (:day, 100),
    (:evening, 100),
  ] {
    var port = viewport(), steps = 0
    port.show_period(period, new_year)
    for direction in [1, -1] {
      while port.can_step(direction) {
        port.step(direction)
        expect port.period() == period
        steps += 1
      }
    }

    expect steps == 2 * (count - 1)
  }
}

test "zooming keeps the time under the pointer, and stops at two hours" {
  var port = viewport()
  port.zoom(10.0, across: 0.2)
  expect shown(port) == "19 Jan, 00:00 to 29 Jan, 00:00"
  port.zoom(1000.0, across: 0.0)
  port.zoom(2.0, across: 1.0)
  expect shown(port) == "19 Jan, 00:00 to 19 Jan, 02:00"
}

test "panning stops at the end, and keeps the length" {
  var port = viewport()
  port.zoom(10.0)
  port.pan(99.0)
  expect shown(port) == "1 Apr, 00:00 to 11 Apr, 00:00"
}
