// What the owner tells the page about her battery and her logger.
import ./logbook { Logbook, Millivolts, minute }

pub type AmpHours = Int where 1 <= it <= 20_000, "Enter a whole number from 1 to 20,000."
pub type Efficiency = Int where 50 <= it <= 100, "Enter a whole number from 50 to 100."
pub type SmallCurrent = Int where 0 <= it <= 500_000
pub type GapMinutes = Int where 1 <= it <= 180, "Enter a whole number from 1 to 180."

// The lower limit is what keeps any choice of settings from letting a spike through.
pub type HoldMinutes = Int where 10 <= it <= 360, "Enter a whole number from 10 to 360."

// The defaults suit a 12 V lead-acid bank.
pub data Battery {
  label_amp_hours: AmpHours = 400,
  // The percentage of the charge going in that the battery keeps.
  efficiency: Efficiency = 94,
  full_millivolts: Millivolts = 14_200,
  // A full battery takes no more current than this.
  tail_milliamps: SmallCurrent = 6000,
  hold_minutes: HoldMinutes = 30,
  empty_millivolts: Millivolts = 11_600,
  // With the lights out, no more than this flows.
  idle_milliamps: SmallCurrent = 400,
  // Readings that are further apart than this have a gap between them.
  gap_minutes: GapMinutes = 15,
} where empty_millivolts < full_millivolts

pub fn Battery.has_gap_before(self, log: Logbook, index: Size) -> Bool {
  require index < log.size()

  index > 0 and log.readings[index].at - log.readings[index - 1].at > @gap_minutes * minute
}

// No two neighboring readings from `first` to `last` are further apart than the owner allows.
pub spec fn is_unbroken(log: Logbook, battery: Battery, first: Int, last: Int) -> Bool {
  0 <= first <= last < log.readings.size and every i in first + 1..=last {
    log.readings[i].at - log.readings[i - 1].at <= battery.gap_minutes * 60
  }
}
