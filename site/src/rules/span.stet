import ./logbook { Logbook, day }

// A stretch of time, in the logger's seconds.
pub data Span { from: Int, to: Int } where from <= to

pub fn Span.between(a: Int, b: Int) -> Span { Span { from: min(a, b), to: max(a, b) } }
pub fn Span.of_log(log: Logbook) -> Span { Span.between(log.start(), log.end()) }
pub fn Span.length(self) -> Int { @to - @from }
pub fn Span.middle(self) -> Int { @from + @length() / 2 }
pub fn Span.has(self, time: Int) -> Bool { @from <= time <= @to }
pub fn Span.meets(self, other: Span) -> Bool { @from <= other.to and other.from <= @to }

// The number of seconds from `from` to `to` that are in this span.
pub fn Span.overlap(self, from: Int, to: Int) -> Int { max(min(@to, to) - max(@from, from), 0) }

pub fn midnight_before(time: Int) -> Int { time - time.floor_mod(day) }

// Each calendar day that this span has some of.
pub fn Span.days(self) -> List<Span> {
  first = midnight_before(@from)
  count = max((@to - first).ceil_div(day), 1)
  List.filled_by(count, i => Span { from: first + i * day, to: first + (i + 1) * day })
}
