import ./helpers { charged, draining, flat, gap, history_of, log_of, new_year }
import ./battery { Battery }

fn in_minutes(spans: [Span]) -> List<(Int, Int)> {
  spans.map(span => ((span.from - new_year) / 60, (span.to - new_year) / 60))
}

test "doubt runs from the start of a gap to the next full point, or the end of the log" {
  report = Report.of(history_of([charged, gap, draining(2), charged, gap, draining(2)]))
  expect in_minutes(report.gaps) == [(30, 70), (120, 160)]
  expect in_minutes(report.doubts) == [(0, 30), (30, 120), (120, 170)]
}

test "a gap is in doubt, though she says that the first reading after it is full" {
  report = Report.of(history_of([charged, gap, draining(2)], full_at: [0, 70]))
  expect in_minutes(report.doubts) == [(30, 70)] and not report.history.uncertain.has(true)
}

test "a spike is a rise that's too brief, and a day is full only once" {
  report = Report.of(history_of([
    (3, 14.8, 1.0),
    draining(1),
    charged,
    draining(1),
    charged,
    draining(144),
    charged,
  ]))
  expect report.spikes == [0]
  expect report.full_days == [7, 160]
}

test "without a gauge, the plain count starts at full and stops at its ends" {
  report = Report.of(history_of([(3, 13.0, 6.0), (3, 12.0, -6.0), (3, 12.0, -594.0)]))
  expect not report.has_gauge
  expect report.gauge.map(level => level else -1)
    == [10_000, 10_000, 10_000, 10_000, 9900, 9800, 4800, 0, 0]
}

test "two high readings are a spike, however slow the logger" {
  log = log_of([(0, 12.5, 1.0), (60, 14.6, 1.0), (120, 14.6, 1.0), (180, 12.5, 1.0)])
  expect Report.of(History.of(log, Battery { gap_minutes: 90 })).spikes == [1]
}

test "the plain count stands still across a gap" {
  report = Report.of(history_of([draining(2), gap, draining(2)]))
  expect report.gauge.map(level => level else -1) == [10_000, 9900, 9900, 9800]
}

test "a blackout is put down to the one just before it" {
  // It gets back 29.5 Ah after the first, and 9.5 after the second, in a battery that gave 50.
  first = [charged, draining(50), flat, (30, 13.0, 6.0), draining(30), flat]
  report = Report.of(history_of(first[..] + [(10, 13.0, 6.0), draining(10), flat]))
  expect report.blackouts[1..].map(it => report.causes(it)[0])
    == [:not_recovered(5900), :not_recovered(1900)]
}
