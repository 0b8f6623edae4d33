// Measures what went into the battery and came out of it, as it was logged.
import ./battery { Battery, is_unbroken }
import ./history { History }
import ./logbook { Reading, Time, day, median }
import ./span { Span }

part lemmas/energy

// These are whole numbers, so that they add up exactly. A microjoule is a millivolt times a
// milliamp-second, and the largest log has too many for an Int.
pub data Amount { milliamp_seconds: Int = 0, microjoules: i128 = 0 }

pub fn Amount.watt_hours(self) -> F64 { F64(@microjoules) / 3.6e9 }

// `seconds` is how much of the time had readings. The rest adds nothing to the amounts.
pub data Flow { into: Amount = Amount {}, out: Amount = Amount {}, seconds: Int = 0 }

pub fn Flow.net_watt_hours(self) -> F64 { @into.watt_hours() - @out.watt_hours() }

// The five sums in a Flow, so that one claim can speak of them all.
pub type Sum = logged_time | charge_in | charge_out | energy_in | energy_out

pub spec fn Flow.of(self, sum: Sum) -> Int {
  match sum {
    :logged_time => @seconds
    :charge_in => @into.milliamp_seconds
    :charge_out => @out.milliamp_seconds
    :energy_in => Int(@into.microjoules)
    :energy_out => Int(@out.microjoules)
  }
}

// What a reading adds to a sum in each second.
pub spec fn rate(reading: Reading, sum: Sum) -> Int {
  claim result >= 0

  match sum {
    :logged_time => 1
    :charge_in => max(reading.milliamps, 0)
    :charge_out => max(-reading.milliamps, 0)
    :energy_in => max(reading.milliamps, 0) * reading.millivolts
    :energy_out => max(-reading.milliamps, 0) * reading.millivolts
  }
}

// Each reading stands for the time up to halfway to its neighbors, except across a gap.
pub spec fn stands_from(history: History, index: Int) -> Int {
  require 0 <= index < history.log.readings.size

  readings = history.log.readings
  if not is_unbroken(history.log, history.battery, index - 1, index) { return readings[index].at }
  (readings[index - 1].at + readings[index].at) / 2
}

pub spec fn stands_until(history: History, index: Int) -> Int {
  require 0 <= index < history.log.readings.size

  if not is_unbroken(history.log, history.battery, index, index + 1) {
    return history.log.readings[index].at
  }

  stands_from(history, index + 1)
}

// What the first `count` readings add to a sum within the span.
pub spec fn added_up(history: History, span: Span, sum: Sum, count: Int) -> Int {
  require 0 <= count <= history.log.readings.size

  if count == 0 { return 0 }
  last = count - 1
  seconds = min(stands_until(history, last), span.to) - max(stands_from(history, last), span.from)
  added_up(history, span, sum, last) + rate(history.log.readings[last], sum) * max(seconds, 0)
}

pub spec fn is_flow_in(history: History, span: Span, flow: Flow) -> Bool {
  every sum: Sum {
    flow.of(sum) == added_up(history, span, sum, history.log.readings.size)
  }
}

fn Flow.add(edit self, reading: Reading, seconds: Int) {
  claim every sum: Sum {
    @of(sum) == (old self).of(sum) + rate(reading, sum) * seconds
  }

  milliamp_seconds = reading.milliamps.abs() * seconds
  edit side = if reading.milliamps > 0 { @into } else { @out }
  side.milliamp_seconds += milliamp_seconds
  side.microjoules += milliamp_seconds * reading.millivolts
  @seconds += seconds
}

pub fn measure(history: History, span: Span) -> Flow {
  claim is_flow_in(history, span, result)

  readings = history.log.readings
  first = max(history.log.count_before(span.from) - 1, 0)
  var flow = Flow {}, from = readings[first].at
  prove every sum: Sum { added_up(history, span, sum, first) == 0 } by {
    nothing_before(history, span, sum, first)
  }

  for index in first..readings.size {
    // The flow is that of the readings so far.
    invariant every sum: Sum { flow.of(sum) == added_up(history, span, sum, index) }
    invariant if index < readings.size {
      max(from, span.from) == max(stands_from(history, index), span.from)
    }

    if from >= span.to {
      prove every sum: Sum {
        added_up(history, span, sum, readings.size) == added_up(history, span, sum, index)
      } by {
        nothing_after(history, span, sum, index, readings.size)
      }

      break
    }

    reading = readings[index]
    next = readings[min(index + 1, readings.size - 1)]
    is_joined = index + 1 < readings.size and not history.has_gap_before(index + 1)
    to = if is_joined { Time((reading.at + next.at) / 2) } else { reading.at }
    flow.add(reading, span.overlap(from, to))
    from = if is_joined { to } else { next.at }
  }

  flow
}

// The harm to rule out: she measures a week, and then its days, and they don't come to the same.
pub proof fn parts_add_up(history: History, early: Span, late: Span, whole: Span, sum: Sum) {
  require early.to == late.from and whole.from == early.from and whole.to == late.to
  claim measure(history, whole).of(sum)
    == measure(history, early).of(sum) + measure(history, late).of(sum)

  sums_split(history, early, late, whole, sum, history.log.readings.size)
}

// Another: energy is made up for a time when the logger was off.
pub proof fn a_gap_adds_nothing(history: History, span: Span, after_gap: Size, sum: Sum) {
  spec readings = history.log.readings

  require 0 < after_gap < readings.size
  require not is_unbroken(history.log, history.battery, after_gap - 1, after_gap)
  require readings[after_gap - 1].at <= span.from and span.to <= readings[after_gap].at

  claim measure(history, span).of(sum) == 0

  nothing_before(history, span, sum, after_gap)
  nothing_after(history, span, sum, after_gap, readings.size)
}

// And a second is lost or counted twice. A steady flow has to come to its rate times the time.
pub proof fn a_steady_flow_is_measured_in_full(
  history: History,
  span: Span,
  first: Size,
  last: Size,
  sum: Sum,
) {
  spec readings = history.log.readings

  require is_unbroken(history.log, history.battery, first, last)
  require readings[first].at <= span.from and span.to <= readings[last].at
  require every i in first..=last { rate(readings[i], sum) == rate(readings[first], sum) }

  claim measure(history, span).of(sum) == rate(readings[first], sum) * (span.to - span.from)

  steady_so_far(history, span, sum, first, last)
  nothing_after(history, span, sum, last + 1, readings.size)
}

// And what she says about when it was full changes what was measured.
pub proof fn her_times_change_no_measurement(one: History, other: History, span: Span, sum: Sum) {
  require one.log == other.log
  require one.battery == Battery { ..other.battery, full_times: one.battery.full_times }
  claim measure(one, span).of(sum) == measure(other, span).of(sum)
}

// Watt-hours a day.
pub data DailyEnergy { into: Int, out: Int }

// It's none if more than a tenth of the span has no readings.
pub fn daily_energy(history: History, span: Span) -> DailyEnergy? {
  flow = measure(history, span)
  if flow.seconds == 0 or flow.seconds * 10 < span.length() * 9 { return none }
  days = F64(flow.seconds) / F64(day)
  DailyEnergy {
    into: try (flow.into.watt_hours() / days).round().to_int(),
    out: try (flow.out.watt_hours() / days).round().to_int(),
  }
}

// The median day. With less than a week of readings, there's no telling what's usual.
pub fn usual_day(history: History) -> DailyEnergy? {
  days = Span.of_log(history.log).days().filter_map(span => daily_energy(history, span))
  if days.size < 7 { return none }
  DailyEnergy { into: try median(days.map(it => it.into)), out: try median(days.map(it => it.out)) }
}
