// The readings, in order of time. They're whole numbers, so that sums are exact and provable.
import ./pace { find_paces, pace_of }

pub const minute = 60
pub const hour = 3600
pub const day = 86_400

// Seconds since 1970 on the logger's own clock, up to the year 2100.
pub type Time = Int where 0 <= it <= 4_102_444_800

// Under one volt is a sensor that has dropped out, and not a battery.
pub type Millivolts = Int where 1000 <= it <= 500_000

// A positive current charges the battery.
pub type Milliamps = Int where -2_000_000 <= it <= 2_000_000

// How full the battery is, in hundredths of a percent.
pub type Level = Int where 0 <= it <= 10_000
pub const full_level = 10_000

// `gauge` is what the cabin's own gauge showed, if that was logged.
pub data Reading { at: Time, millivolts: Millivolts, milliamps: Milliamps, gauge: Level? = none }

// `paces` has the logger's pace around the step from each reading to the next. Only the readings
// decide it, so it's the same however they were pasted, added or saved. `left_out` has the start of
// each hour that was left out because it happened twice, which the readings can't show. `offset` is
// how many seconds the log's clock is ahead of UTC, if that's known.
pub type Logbook {
  pub readonly readings: List<Reading>,
  pub readonly paces: List<Int>,
  pub readonly left_out: List<Time>,
  pub readonly offset: Int?,
}
  claim @readings.size > 0 and @paces.size == @readings.size - 1
  claim every step, pace in @paces { pace == pace_of(@readings, step) }
  claim every later in 0..@readings.size {
    every earlier in 0..later { @readings[earlier].at < @readings[later].at }
  }

// The log has the first reading of each time, and nothing else.
pub spec fn keeps_firsts(log: Logbook, readings: [Reading]) -> Bool {
  (every kept in log.readings { readings.first_where(it => it.at == kept.at) == kept })
    and every given in readings {
      any kept in log.readings { kept.at == given.at }
    }
}

// Sorts the readings. Of several with the same time, the first is kept.
pub fn Logbook.of(
  take readings: List<Reading>,
  left_out: [Time] = [],
  offset: Int? = none,
) -> Logbook? {
  claim (result is none) == readings.is_empty()
  claim if result is some(log) { keeps_firsts(log, readings) and log.offset == offset }
  claim if result is some(log) {
    (every from in left_out { log.left_out.has(from) })
      and every from in log.left_out { left_out.has(from) }
  }

  spec given = readings
  var sorted = readings
  sorted.sort_by(reading => reading.at)
  var kept: List<Reading> = [try sorted.first()]

  // The sort is stable, so the first reading of each time was the first before it too.
  prove every i, reading in sorted {
    if i == 0 or sorted[i - 1].at < reading.at {
      given.first_where(it => it.at == reading.at) == reading
    }
  }

  for index, reading in sorted {
    invariant kept.size > 0 and kept[kept.size - 1].at == sorted[max(index - 1, 0)].at
    invariant every one in kept { given.first_where(it => it.at == one.at) == one }

    if reading.at > kept[kept.size - 1].at { kept.push(reading) }
  }

  Logbook {
    paces: find_paces(kept),
    readings: kept,
    left_out: Set.of(left_out).keys().sorted(),
    offset,
  }
}

// Says which clock the times are on. It moves none of them.
pub fn Logbook.with_offset(take self, offset: Int?) -> Logbook { Logbook { ..self, offset } }

// It has a reading for each of the part's times, and knows of each hour that the part left out.
pub spec fn has_every_time(whole: Logbook, part: Logbook) -> Bool {
  (every from in part.left_out { whole.left_out.has(from) }) and every it in part.readings {
    any kept in whole.readings { kept.at == it.at }
  }
}

// Both are taken to be on one clock. Where both have a reading for the same time, the added one is
// kept.
pub fn Logbook.with_added(self, added: Logbook) -> Logbook {
  claim every it in added.readings { result.readings.has(it) }
  claim every it in @readings {
    result.readings.has(it) or any other in added.readings { other.at == it.at }
  }

  claim every it in result.readings { added.readings.has(it) or @readings.has(it) }
  claim every from: Time {
    result.left_out.has(from) == (@left_out.has(from) or added.left_out.has(from))
  }

  // Once a log's clock is known, it stays.
  claim result.offset == (@offset else added.offset)

  (left_out, offset) = (@left_out + added.left_out, @offset else added.offset)
  Logbook.of(added.readings + @readings, left_out: left_out, offset: offset)
    else panic("both logs have readings")
}

// Leaves out the hour that starts at each of these times, unless there would be no reading left.
pub fn Logbook.leaving_out(self, hours: [Time]) -> Logbook? {
  kept = @readings.filter(it => not hours.any(from => from <= it.at < from + hour))
  Logbook.of(kept, left_out: @left_out + hours, offset: @offset)
}

// Adding one part to another gives the log of both at once, unless they disagree about a time.
pub proof fn parts_make_the_whole(
  first: List<Reading>,
  second: List<Reading>,
  both: List<Reading>,
  early: Logbook,
  late: Logbook,
  whole: Logbook,
) {
  require both == first + second
  require Logbook.of(first) == early and Logbook.of(second) == late and Logbook.of(both) == whole
  require every a in first {
    every b in second { a.at != b.at or a == b }
  }

  claim early.with_added(late) == whole

  same_members_sorted(early.with_added(late).readings, whole.readings, (a, b) => a.at < b.at)
}

pub fn Logbook.size(self) -> Size { @readings.size }
pub fn Logbook.start(self) -> Time { @readings[0].at }
pub fn Logbook.end(self) -> Time { @readings[@readings.size - 1].at }

// The step to this reading passes the start or the end of an hour that was left out. Another paste
// may have put readings in that hour, and nothing says which pass they're from, so both count.
pub spec fn passes_left_out_edge(log: Logbook, index: Int) -> Bool {
  opaque

  require 0 < index < log.readings.size

  (early, late) = (log.readings[index - 1].at, log.readings[index].at)
  any from in log.left_out { early < from <= late or early < from + 3600 <= late }
}

pub fn Logbook.crosses_left_out(self, index: Size) -> Bool {
  require 0 < index < @readings.size
  claim result == passes_left_out_edge(self, index)

  (early, late) = (@readings[index - 1].at, @readings[index].at)
  @left_out.any(from => early < from <= late or early < from + hour <= late)
}

// Also the index of the first reading at `time` or after it.
pub fn Logbook.count_before(self, time: Int) -> Size {
  @readings.partition_point(reading => reading.at < time)
}

// No reading is nearer to the time than this one, and no earlier one is as near.
pub spec fn is_nearest(log: Logbook, time: Int, index: Int) -> Bool {
  0 <= index < log.readings.size and every i, other in log.readings {
    (distance, own) = ((other.at - time).abs(), (log.readings[index].at - time).abs())
    if i < index { own < distance } else { own <= distance }
  }
}

pub fn Logbook.nearest(self, time: Int) -> Size {
  claim is_nearest(self, time, result)

  after = @count_before(time)
  if after == 0 { return 0 }
  if after == @size() { return after - 1 }
  if time - @readings[after - 1].at <= @readings[after].at - time { after - 1 } else { after }
}

// The pace of the step that has this time in it, or else of the nearest. One reading has none.
pub fn Logbook.pace_at(self, time: Int) -> Int? {
  @paces.get(max(min(@count_before(time), @paces.size) - 1, 0))
}

// The middle value, or the higher of the middle two.
pub fn median(values: [Int]) -> Int? { values.sorted().get(values.size / 2) }

// The usual number of seconds from one reading to the next.
pub fn Logbook.usual_step(self) -> Int? {
  median(List.filled_by(@size() - 1, i => @readings[i + 1].at - @readings[i].at))
}
