// The labels along the chart's edges.
import ../rules/logbook { day, hour, minute }
import ../rules/span { Span }
import ../words
import ./viewport { date_of }

pub data Tick { key at: Int, label: Text }

const most_ticks = 12
const clock_steps = [15 * minute, 30 * minute, hour, 3 * hour, 6 * hour, 12 * hour]

// Round times, from the start of the span up to its end.
pub fn time_ticks(span: Span) -> List<Tick> {
  if clock_steps.first_where(it => span.length() <= it * (most_ticks - 2)) is some(step) {
    return clock_ticks(span, step)
  }

  midnights = span.days().map(it => it.from).filter(at => at >= span.from)
  days = span.length() / day
  if days <= 10 { return labeled(midnights, "%a %-d") }
  if days <= 24 {
    return labeled(midnights.filter(at => at / day % 2 == 0), "%-d %b")
  }

  if days <= 75 {
    return labeled(midnights.filter(at => date_of(at).weekday() == 1), "%-d %b")
  }

  firsts = midnights.filter(at => date_of(at).day == 1)
  stride = firsts.size.ceil_div(most_ticks + 1)
  labeled(firsts.chunks(stride).map(it => it[0]), if stride == 1 { "%b" } else { "%b %Y" })
}

fn clock_ticks(span: Span, step: Int) -> List<Tick> {
  var ticks = List<Tick>()
  for count in span.from.ceil_div(step)..span.to.ceil_div(step) {
    at = count * step
    ticks.push(Tick {
      at,
      label: words.written(if at % day == 0 { "%a %-d" } else { "%H:%M" }, at),
    })
  }

  ticks
}

fn labeled(times: [Int], pattern: Str) -> List<Tick> {
  times.map(at => Tick { at, label: words.written(pattern, at) })
}

// The values that a lane of the chart has room for, and those that get a label.
pub data Axis { low: F64, high: F64, marks: List<F64> }

// An axis with a little room to spare, and two to four round marks.
pub fn Axis.around(low: F64, high: F64) -> Axis {
  range = max(high - low, 0.5)
  unit = 10.0.pow((range / 4.0).log10().floor())
  step = unit * ([1.0, 2.0, 5.0].first_where(it => range / (it * unit) < 4.0) else 10.0)
  var axis = Axis { low: low - range * 0.08, high: low + range * 1.08, marks: [] }
  var count = (low / step).ceil()
  while count * step <= low + range {
    axis.marks.push(count * step)
    count += 1.0
  }

  axis
}

// How far down the lane a value is, as a percentage.
pub fn Axis.down(self, value: F64) -> F64 { (@high - value) / (@high - @low) * 100.0 }

// How far across the chart a time is, as a percentage.
pub fn across(span: Span, at: Int) -> F64 { F64(at - span.from) / F64(span.length()) * 100.0 }
