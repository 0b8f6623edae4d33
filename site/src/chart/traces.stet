// Turns readings into few enough points to draw, without losing a peak or bridging a gap.
import ../rules/logbook { Level, day }
import ../rules/report { Report }
import ../rules/span { Span }

pub type Series = charge | gauge | volts | amps

// The lowest and highest of some neighboring readings, drawn halfway from the first to the last.
pub data Column { times: Span, low: F64, high: F64 }

// An unbroken line. Only the charge can be uncertain.
pub data Trace { is_uncertain: Bool, columns: List<Column> }

const most_columns = 900

// Far out, the daily swing would be a blur, so each day becomes one column.
pub fn is_daily(span: Span) -> Bool { span.length() > 45 * day }

fn value(report: Report, series: Series, index: Size) -> F64? {
  match series {
    :charge => F64(report.history.estimates[index].level) / 100.0
    :gauge => F64(try report.gauge[index]) / 100.0
    :volts => F64(report.history.log.readings[index].millivolts) / 1000.0
    :amps => F64(report.history.log.readings[index].milliamps) / 1000.0
  }
}

pub fn find_traces(report: Report, series: Series, span: Span) -> List<Trace> {
  traces_of(report, span, series == :charge, index => value(report, series, index))
}

pub fn find_replay_traces(report: Report, levels: [Level?], span: Span) -> List<Trace> {
  traces_of(report, span, false, index => levels[index].map(level => F64(level) / 100.0))
}

fn traces_of(
  report: Report,
  span: Span,
  can_be_uncertain: Bool,
  value_at: fn(Size) -> F64?,
) -> List<Trace> {
  history = report.history
  width = if is_daily(span) { day } else { span.length().ceil_div(most_columns) }

  // Going a little way past the chart's edges takes the lines all the way to them.
  first = max(history.log.count_before(span.from - 2 * width) - 1, 0)
  end = min(history.log.count_before(span.to + 2 * width) + 1, history.log.size())
  var traces = List<Trace>(), is_broken = true
  for index in first..end {
    amount = value_at(index) else {
      is_broken = true
      continue
    }

    at = report.time_of(index)
    column = Column { times: Span { from: at, to: at }, low: amount, high: amount }
    is_uncertain = can_be_uncertain and history.uncertain[index]
    if is_broken or history.has_gap_before(index) {
      traces.push(Trace { is_uncertain, columns: [column] })
    } else {
      traces[traces.size - 1].add(column, width)

      // A full point both ends an uncertain line and begins a certain one.
      if traces[traces.size - 1].is_uncertain != is_uncertain {
        traces.push(Trace { is_uncertain, columns: [column] })
      }
    }

    is_broken = false
  }

  traces
}

// Columns are fixed to the clock and not to the chart, so they don't shimmer as it's dragged.
fn Trace.add(edit self, column: Column, width: Int) {
  edit last = @columns[@columns.size - 1]
  if last.times.from / width != column.times.from / width { return @columns.push(column) }
  last = Column {
    times: Span { from: last.times.from, to: column.times.to },
    low: min(last.low, column.low),
    high: max(last.high, column.high),
  }
}

// The lowest and highest of these traces and of the values that have to be in sight.
pub fn extent(traces: [Trace], low: F64, high: F64) -> (F64, F64) {
  var least = low, most = high
  for trace in traces {
    for column in trace.columns {
      (least, most) = (min(least, column.low), max(most, column.high))
    }
  }

  (least, most)
}
