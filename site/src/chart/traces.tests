import ../rules/helpers { charged, draining, gap, history_of, new_year }

fn first_hours(hours: Int) -> Span { Span.between(new_year, new_year + hours * 3600) }

test "the charge's line breaks at a gap, and is uncertain up to a full point" {
  report = Report.of(history_of([charged, draining(2), gap, draining(1), charged, draining(1)]))
  traces = find_traces(report, :charge, first_hours(24))
  expect traces.map(it => (it.is_uncertain, it.columns.size))
    == [(true, 4), (false, 3), (true, 5), (false, 2)]
  expect find_traces(report, :volts, first_hours(24)).map(it => it.columns.size) == [6, 6]
}

test "a day's column keeps its one spike and its one dip" {
  report = Report.of(history_of([draining(50), (1, 15.0, 1.0), (1, 11.9, -9.0), draining(200)]))
  [trace] = find_traces(report, :volts, first_hours(24 * 90)) else panic("there's one line")
  expect trace.columns.map(it => (it.low, it.high)) == [(11.9, 15.0), (12.2, 12.2)]
}

test "there's nothing to draw in the middle of a gap" {
  report = Report.of(history_of([draining(1), (600, 0.0, 0.0), draining(1)]))
  span = Span.between(new_year + day, new_year + 2 * day)
  expect find_traces(report, :amps, span)
    .flat_map(it => it.columns)
    .all(it => not it.times.meets(span))
}
