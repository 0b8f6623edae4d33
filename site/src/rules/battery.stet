// What the owner tells the page about her battery and her logger.
import ./logbook { Logbook, Millivolts, Reading, minute, passes_left_out_edge }
import ./pace { gap_minutes_for }

part version_1

pub type AmpHours = Int where 1 <= it <= 20_000, "Enter a whole number from 1 to 20,000."
pub type Efficiency = Int where 50 <= it <= 100, "Enter a whole number from 50 to 100."
pub type SmallCurrent = Int where 0 <= it <= 500_000
pub type GapMinutes = Int where 1 <= it <= 180, "Enter a whole number from 1 to 180."

// The lower limit is what keeps any choice of settings from letting a spike through.
pub type HoldMinutes = Int where 10 <= it <= 360, "Enter a whole number from 10 to 360."

// Seconds since 1970 on the logger's clock. It may be in any year that has four digits, even one
// that no log can be in.
pub type ClockTime = Int where -62_167_219_200 <= it <= 253_402_300_799

// The defaults suit a 12 V lead-acid bank.
pub data Battery {
  label_amp_hours: AmpHours = 400,
  // The percentage of the charge going in that the battery keeps.
  efficiency: Efficiency = 94,
  full_millivolts: Millivolts = 14_200,
  // A full battery takes no more current than this.
  tail_milliamps: SmallCurrent = 6000,
  hold_minutes: HoldMinutes = 30,
  empty_millivolts: Millivolts = 11_600,
  // With the lights out, no more than this flows.
  idle_milliamps: SmallCurrent = 400,
  // Readings that are further apart than this have a gap between them. Unless she has set it, the
  // limit is automatic, and follows each step's own pace.
  gap_minutes: GapMinutes? = none,
  // Only old saves have this, and only version_1.stet deals with it.
  old_gap_minutes: GapMinutes? = none,
  // When she knows that it was full, whether or not the readings let that be used.
  full_times: List<ClockTime> = [],
} where empty_millivolts < full_millivolts

// The limit in seconds for a step at this pace.
pub fn Battery.gap_limit(self, pace: Int) -> Int {
  (@gap_minutes else gap_minutes_for(pace)) * minute
}

pub fn Battery.has_gap_before(self, log: Logbook, index: Size) -> Bool {
  require index < log.size()
  claim result
    == (index > 0
      and log.readings[index].at - log.readings[index - 1].at > longest_step(log, self, index))

  if index == 0 { return false }
  log.readings[index].at - log.readings[index - 1].at > @gap_limit(log.paces[index - 1])
    or log.crosses_left_out(index)
}

// More comes in than could flow with the lights out. Less may be a sensor that reads a little high.
pub fn Battery.is_charging(self, reading: Reading) -> Bool { reading.milliamps > @idle_milliamps }

// More goes out than could flow with the lights out.
pub fn Battery.is_drawing(self, reading: Reading) -> Bool { -reading.milliamps > @idle_milliamps }

// Whether a high voltage from one reading to another is over too soon to be more than a spike.
pub fn Battery.is_too_brief(self, log: Logbook, first: Size, last: Size) -> Bool {
  last - first < 2 or log.readings[last].at - log.readings[first].at < @hold_minutes * minute
}

// The longest that the step to this reading may be. It's her own limit, or else one and a half
// times the step's pace, rounded up to a minute, from 2 minutes to 3 hours. Across the start or
// the end of an hour that was left out, no step is short enough.
pub spec fn longest_step(log: Logbook, battery: Battery, index: Int) -> Int {
  opaque

  require 0 < index < log.readings.size

  if passes_left_out_edge(log, index) { return 0 }
  60 * (battery.gap_minutes else min(max((log.paces[index - 1] * 3 / 2 + 59) / 60, 2), 180))
}

// No two neighboring readings from `first` to `last` are further apart than that.
pub spec fn is_unbroken(log: Logbook, battery: Battery, first: Int, last: Int) -> Bool {
  0 <= first <= last < log.readings.size and every i in first + 1..=last {
    log.readings[i].at - log.readings[i - 1].at <= longest_step(log, battery, i)
  }
}
