// The readings, in order of time. They're whole numbers, so that sums are exact and provable.

pub const minute = 60
pub const hour = 3600
pub const day = 86_400

// Seconds since 1970 on the logger's own clock, up to the year 2100.
pub type Time = Int where 0 <= it <= 4_102_444_800

// Under one volt is a sensor that has dropped out, and not a battery.
pub type Millivolts = Int where 1000 <= it <= 500_000

// A positive current charges the battery.
pub type Milliamps = Int where -2_000_000 <= it <= 2_000_000

// How full the battery is, in hundredths of a percent.
pub type Level = Int where 0 <= it <= 10_000
pub const full_level = 10_000

// `gauge` is what the cabin's own gauge showed, if that was logged.
pub data Reading { at: Time, millivolts: Millivolts, milliamps: Milliamps, gauge: Level? = none }

pub type Logbook { pub readonly readings: List<Reading> }
  claim @readings.size > 0
  claim every later in 0..@readings.size {
    every earlier in 0..later { @readings[earlier].at < @readings[later].at }
  }

// Sorts the readings. Of several with the same time, the first is kept.
pub fn Logbook.of(take readings: List<Reading>) -> Logbook? {
  claim (result is none) == readings.is_empty()

  var sorted = readings
  sorted.sort_by(reading => reading.at)
  var kept: List<Reading> = [try sorted.first()]
  for reading in sorted {
    if reading.at > kept[kept.size - 1].at { kept.push(reading) }
  }

  Logbook { readings: kept }
}

pub fn Logbook.size(self) -> Size { @readings.size }
pub fn Logbook.start(self) -> Time { @readings[0].at }
pub fn Logbook.end(self) -> Time { @readings[@readings.size - 1].at }

// Also the index of the first reading at `time` or after it.
pub fn Logbook.count_before(self, time: Int) -> Size {
  @readings.partition_point(reading => reading.at < time)
}

pub fn Logbook.nearest(self, time: Int) -> Size {
  after = @count_before(time)
  if after == 0 { return 0 }
  if after == @size() { return after - 1 }
  if time - @readings[after - 1].at <= @readings[after].at - time { after - 1 } else { after }
}

// The middle value, or the higher of the middle two.
pub fn median(values: [Int]) -> Int? { values.sorted().get(values.size / 2) }

// The usual number of seconds from one reading to the next.
pub fn Logbook.usual_step(self) -> Int? {
  median(List.filled_by(@size() - 1, i => @readings[i + 1].at - @readings[i].at))
}
