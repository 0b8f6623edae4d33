import ../rules/battery { Battery }
import ../rules/episodes { Episodes, StepSeconds, log_of_episodes }
import ../rules/helpers { charged, draining, gap, history_of, new_year }
import ../rules/history { History }

fn first_hours(hours: Int) -> Span { Span.between(new_year, new_year + hours * 3600) }

test "the charge's line breaks at a gap, and is uncertain up to a full point" {
  report = Report.of(history_of([charged, draining(2), gap, draining(1), charged, draining(1)]))
  traces = find_traces(report, :charge, first_hours(24))
  expect traces.map(it => (it.is_uncertain, it.columns.size))
    == [(true, 4), (false, 3), (true, 5), (false, 2)]
  expect find_traces(report, :volts, first_hours(24)).map(it => it.columns.size) == [6, 6]
}

test "a day's column keeps its one spike and its one dip" {
  report = Report.of(history_of([draining(50), (1, 15.0, 1.0), (1, 11.9, -9.0), draining(200)]))
  [trace] = find_traces(report, :volts, first_hours(24 * 90)) else panic("there's one line")
  expect trace.columns.map(it => (it.low, it.high)) == [(11.9, 15.0), (12.2, 12.2)]
}

test "there's nothing to draw in the middle of a gap" {
  report = Report.of(history_of([draining(1), (600, 0.0, 0.0), draining(1)]))
  span = Span.between(new_year + day, new_year + 2 * day)
  expect find_traces(report, :amps, span)
    .flat_map(it => it.columns)
    .all(it => not it.times.meets(span))
}

type StartMinutes = Int where -60 <= it <= 600

test "at any zoom, an uncertain charge is drawn only dotted, and no line crosses a gap" (
  step: StepSeconds,
  episodes: Episodes,
  start: StartMinutes,
) {
  report = Report.of(History.of(log_of_episodes(step, episodes), Battery {}))
  history = report.history
  for hours in [2, 24, 30 * 24, 90 * 24] {
    span = Span.between(new_year + start * 60, new_year + start * 60 + hours * 3600)
    traces = find_traces(report, :charge, span)
    for index, reading in history.log.readings {
      if not span.has(reading.at) { continue }
      through = traces.filter(it => reach(it).has(reading.at))
      percent = F64(history.estimates[index].level) / 100.0
      expect through.all(
        trace => trace.columns.any(it => it.times.has(reading.at) and it.low <= percent <= it.high)
      )

      // The full point that ends a doubt is where the dotted line meets the solid one.
      is_meeting = not history.uncertain[index] and history.uncertain[index - 1]
      expect through.map(it => it.is_uncertain)
        == if is_meeting { [true, false][..] } else { [history.uncertain[index]] }
    }

    expect report.gaps.all(missing => not traces.any(it => reach(it).has(missing.middle())))
  }
}

fn reach(trace: Trace) -> Span {
  Span.between(trace.columns[0].times.from, trace.columns[trace.columns.size - 1].times.to)
}
