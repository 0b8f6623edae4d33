import ../rules/helpers { new_year }

fn labels(from_hours: Int, to_hours: Int) -> Text {
  span = Span.between(new_year + from_hours * hour, new_year + to_hours * hour)
  time_ticks(span).map(tick => tick.label).join(", ")
}

test "the ticks suit the zoom" {
  expect labels(20, 27) == "20:00, 21:00, 22:00, 23:00, Fri 2, 01:00, 02:00"
  expect labels(12, 7 * 24) == "Fri 2, Sat 3, Sun 4, Mon 5, Tue 6, Wed 7"
  expect labels(0, 31 * 24) == "5 Jan, 12 Jan, 19 Jan, 26 Jan"
  expect labels(0, 90 * 24) == "Jan, Feb, Mar"
}

type Hours = Int where 2 <= it <= 100_000

test "there are always some ticks, and never too many" (from: u16, length: Hours) {
  span = Span.between(new_year + Int(from) * 777, new_year + Int(from) * 777 + length * hour)
  ticks = time_ticks(span)
  expect 2 <= ticks.size <= 13 and ticks.all(tick => span.has(tick.at))
}

test "an axis has round marks" {
  expect Axis.around(11.5, 15.0).marks == [12.0, 13.0, 14.0, 15.0]
  expect Axis.around(-31.0, 44.0).marks == [-20.0, 0.0, 20.0, 40.0]
  expect Axis.around(0.0, 0.0).marks == [0.0, 0.2, 0.4]
}
