// The inductions that the proofs about energy need.
part of energy

proof fn nothing_before(history: History, span: Span, sum: Sum, count: Int) {
  require 0 <= count <= history.log.readings.size
  require if count > 0 { stands_until(history, count - 1) <= span.from }
  claim added_up(history, span, sum, count) == 0

  if count > 0 { nothing_before(history, span, sum, count - 1) }
}

proof fn nothing_after(history: History, span: Span, sum: Sum, first: Int, count: Int) {
  require 0 <= first <= count <= history.log.readings.size
  require if first < count { span.to <= max(stands_from(history, first), span.from) }
  claim added_up(history, span, sum, count) == added_up(history, span, sum, first)

  if first < count { nothing_after(history, span, sum, first, count - 1) }
}

proof fn sums_split(history: History, early: Span, late: Span, whole: Span, sum: Sum, count: Int) {
  require 0 <= count <= history.log.readings.size
  require early.to == late.from and whole.from == early.from and whole.to == late.to
  claim added_up(history, whole, sum, count)
    == added_up(history, early, sum, count) + added_up(history, late, sum, count)

  if count > 0 { sums_split(history, early, late, whole, sum, count - 1) }
}

proof fn steady_so_far(history: History, span: Span, sum: Sum, first: Int, last: Int) {
  spec readings = history.log.readings

  require is_unbroken(history.log, history.battery, first, last)
  require readings[first].at <= span.from
  require every i in first..=last { rate(readings[i], sum) == rate(readings[first], sum) }

  claim added_up(history, span, sum, last + 1)
    == rate(readings[first], sum) * max(min(stands_until(history, last), span.to) - span.from, 0)

  if first < last {
    steady_so_far(history, span, sum, first, last - 1)
  } else {
    nothing_before(history, span, sum, first)
  }
}
