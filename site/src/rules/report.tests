import ./helpers { charged, draining, gap, history_of, new_year }

fn in_minutes(spans: [Span]) -> List<(Int, Int)> {
  spans.map(span => ((span.from - new_year) / 60, (span.to - new_year) / 60))
}

test "doubt runs from the start of a gap to the next full point, or the end of the log" {
  report = Report.of(history_of([charged, gap, draining(2), charged, gap, draining(2)]))
  expect in_minutes(report.gaps) == [(30, 70), (120, 160)]
  expect in_minutes(report.doubts) == [(0, 30), (30, 120), (120, 170)]
}

test "a spike is a rise that's too brief, and a day is full only once" {
  report = Report.of(history_of([
    (3, 14.8, 1.0),
    draining(1),
    charged,
    draining(1),
    charged,
    draining(144),
    charged,
  ]))
  expect report.spikes == [0]
  expect report.full_days == [7, 160]
}

test "without a gauge, the plain count starts at full and stops at its ends" {
  report = Report.of(history_of([(3, 13.0, 6.0), (3, 12.0, -6.0), (3, 12.0, -594.0)]))
  expect not report.has_gauge
  expect report.gauge.map(level => level else -1)
    == [10_000, 10_000, 10_000, 10_000, 9900, 9800, 4800, 0, 0]
}
