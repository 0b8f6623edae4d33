// Which part of the log the chart shows.
import time
import ../rules/logbook { Logbook, day, hour, minute }
import ../rules/span { Span, midnight_before }

const shortest = 2 * hour

// `bounds` is the log's days, from midnight to midnight. No zoom or pan can leave them.
pub type Viewport { pub readonly bounds: Span, pub readonly shown: Span }
  claim @bounds.from <= @shown.from and @shown.to <= @bounds.to
  claim @shown.to - @shown.from >= shortest

pub fn Viewport.of(log: Logbook) -> Viewport {
  claim result.bounds.from == log.start() / 86_400 * 86_400 and result.bounds.to % 86_400 == 0
  claim log.end() <= result.bounds.to <= log.end() + 86_400

  from = midnight_before(log.start())
  bounds = Span { from, to: max(midnight_before(log.end() - 1), from) + day }
  var viewport = Viewport { bounds, shown: bounds }

  // A few hours of readings would be lost in a whole day.
  if log.end() - log.start() < 12 * hour { viewport.show(Span.of_log(log)) }
  viewport
}

// Shows a span of this length, or the nearest that's allowed.
pub fn Viewport.show(edit self, span: Span) {
  claim @bounds == old @bounds

  length = span.length().clamp(shortest, @bounds.length())
  from = (span.middle() - length / 2).clamp(@bounds.from, @bounds.to - length)
  @shown = Span { from, to: from + length }
}

// `across` is a share of the chart's width, and the time that's there stays there.
pub fn Viewport.zoom(edit self, scale: F64, across: F64 = 0.5) {
  claim @bounds == old @bounds

  length = whole(F64(@shown.length()) / scale).clamp(shortest, @bounds.length())
  from = time_across(@shown, across) - whole(F64(length) * across)
  @show(Span { from, to: from + length })
}

// Moves later by a share of the chart's width.
pub fn Viewport.pan(edit self, share: F64) {
  claim @bounds == old @bounds

  seconds = whole(F64(@shown.length()) * share)
  @show(Span { from: @shown.from + seconds, to: @shown.to + seconds })
}

pub fn time_across(span: Span, share: F64) -> Int {
  span.from + whole(F64(span.length()) * share.clamp(0.0, 1.0))
}

// The same, but to the nearest round time that can be picked out at this zoom.
pub fn round_time_across(span: Span, share: F64) -> Int {
  step = round_step(span)
  (time_across(span, share) + step / 2) / step * step
}

// The share of the width at the next round time, or with -1 at the one before.
pub fn step_across(span: Span, share: F64, direction: Int) -> F64 {
  at = round_time_across(span, share) + direction * round_step(span)
  (F64(at - span.from) / F64(span.length())).clamp(0.0, 1.0)
}

fn round_step(span: Span) -> Int {
  [day, hour, 10 * minute].first_where(it => span.length() >= 40 * it) else minute
}

fn whole(seconds: F64) -> Int {
  seconds.round().to_int_clamped(-10_000_000_000, 10_000_000_000)
}

pub table Period | label: Str {
  everything     | "All"
  season         | "Season"
  month          | "Month"
  week           | "Week"
  day            | "Day"
  evening        | "Evening"
}

// The calendar's period that this time is in. A morning goes with the evening before it.
fn Viewport.period_at(self, period: Period, at: Int) -> Span {
  match period {
    :everything => @bounds
    :season => months_around(at, 3)
    :month => months_around(at, 1)
    :week => days_from(at - (date_of(at).weekday() - 1) * day, 7)
    :day => days_from(at, 1)
    :evening => {
      midnight = days_from(at - 12 * hour, 1).to
      Span { from: midnight - 8 * hour, to: midnight }
    }
  }
}

fn days_from(at: Int, count: Size) -> Span {
  Span { from: midnight_before(at), to: midnight_before(at) + count * day }
}

// Seasons begin in March, June, September and December.
fn months_around(at: Int, count: Int) -> Span {
  date = date_of(at).with_day(1)
  first =
    date.plus_months(-(date.month % count)) else panic("a log's years are far from the limits")
  next = first.plus_months(count) else panic("a log's years are far from the limits")
  Span.between(first.day_number() * day, next.day_number() * day)
}

pub fn date_of(at: Int) -> time.Date { time.date(Moment.from_ms(at * 1000)) }

fn Viewport.within_bounds(self, span: Span) -> Span {
  Span.between(span.from.clamp(@bounds.from, @bounds.to), span.to.clamp(@bounds.from, @bounds.to))
}

pub fn Viewport.show_period(edit self, period: Period, at: Int) {
  claim @bounds == old @bounds

  // The log's first morning has no evening before it.
  earliest = @bounds.from + 12 * hour
  @show(@within_bounds(@period_at(period, at.clamp(earliest, @bounds.to - 1))))
}

// The period that's on show, if the chart shows exactly one.
pub fn Viewport.period(self) -> Period? {
  if @shown == @bounds { return :everything }
  Period.all.reversed().first_where(it => @within_bounds(@period_at(it, @shown.middle())) == @shown)
}

pub fn Viewport.can_step(self, direction: Int) -> Bool {
  var next = self
  next.step(direction)
  next.shown != @shown
}

// Goes to the next period of the same kind, or with -1 to the one before.
pub fn Viewport.step(edit self, direction: Int) {
  claim @bounds == old @bounds

  period = @period() else return @pan(F64(direction))
  edge = if direction > 0 { @shown.to - hour } else { @shown.from + hour }
  @show_period(period, edge + direction * day)
}
