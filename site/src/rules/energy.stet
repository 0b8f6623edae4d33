// Measures what went into the battery and came out of it, as it was logged.
import ./history { History }
import ./logbook { Reading, day, hour, median }
import ./span { Span }

pub data Amount { watt_hours: F64 = 0.0, amp_hours: F64 = 0.0 }

// `seconds` is how much of the time had readings. The rest adds nothing to the amounts.
pub data Flow { into: Amount = Amount {}, out: Amount = Amount {}, seconds: Int = 0 }

pub fn Flow.net_watt_hours(self) -> F64 { @into.watt_hours - @out.watt_hours }

fn Flow.add(edit self, reading: Reading, seconds: Int) {
  amp_hours = F64(reading.milliamps.abs()) / 1000.0 * F64(seconds) / F64(hour)
  edit side = if reading.milliamps > 0 { @into } else { @out }
  side.amp_hours += amp_hours
  side.watt_hours += amp_hours * F64(reading.millivolts) / 1000.0
  @seconds += seconds
}

// Each reading stands for the time up to halfway to its neighbors, except across a gap.
pub fn measure(history: History, span: Span) -> Flow {
  readings = history.log.readings
  var flow = Flow {}
  for index in max(history.log.count_before(span.from), 1)..readings.size {
    (previous, reading) = (readings[index - 1], readings[index])
    if previous.at >= span.to { break }
    if history.has_gap_before(index) { continue }
    halfway = (previous.at + reading.at) / 2
    flow.add(previous, span.overlap(previous.at, halfway))
    flow.add(reading, span.overlap(halfway, reading.at))
  }

  flow
}

// Watt-hours a day.
pub data Pace { into: Int, out: Int }

// It's none if more than a tenth of the span has no readings.
pub fn pace(history: History, span: Span) -> Pace? {
  flow = measure(history, span)
  if flow.seconds == 0 or flow.seconds * 10 < span.length() * 9 { return none }
  days = F64(flow.seconds) / F64(day)
  Pace {
    into: try (flow.into.watt_hours / days).round().to_int(),
    out: try (flow.out.watt_hours / days).round().to_int(),
  }
}

// The median day. With less than a week of readings, there's no telling what's usual.
pub fn usual_pace(history: History) -> Pace? {
  days = Span.of_log(history.log).days().filter_map(span => pace(history, span))
  if days.size < 7 { return none }
  Pace { into: try median(days.map(it => it.into)), out: try median(days.map(it => it.out)) }
}
