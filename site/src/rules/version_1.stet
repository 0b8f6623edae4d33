// Version 1 saved one limit for gaps, without saying whether she had set it or it was fitted to her
// log. It waits in `old_gap_minutes` until there's a log to tell by, or the limit is set afresh.
part of battery

import json { Json }
import ./changes { Changes }

// What version 1 saved without any settings has to read as it did.
pub const version_1_defaults = Battery { old_gap_minutes: 15 }

// Sets the limit, or with none makes it automatic. An old one can't come back in its place.
pub fn Battery.with_gap_minutes(self, minutes: GapMinutes?) -> Battery {
  claim result == Battery { ..self, gap_minutes: minutes, old_gap_minutes: none }

  Battery { ..self, gap_minutes: minutes, old_gap_minutes: none }
}

// For settings that were saved with this log. An old limit is hers, unless it's just what fitted
// the usual step. A single reading kept any limit of two minutes or more.
pub fn Battery.settled(self, log: Logbook) -> Battery {
  claim result
    == if @old_gap_minutes is none { self } else { @with_gap_minutes(result.gap_minutes) }

  minutes = @old_gap_minutes else return self
  fit = log.usual_step().map(gap_minutes_for) else max(minutes, 2)
  @with_gap_minutes(if minutes == fit { none } else { minutes })
}

// Apply drops an old limit just when she has changed that field.
pub proof fn only_a_new_limit_replaces_an_old_one(changes: Changes, saved: Battery) {
  spec is_changed = changes.entered.gap_minutes != changes.shown.gap_minutes

  claim if changes.applied_to(saved) returns applied {
    applied.old_gap_minutes == if is_changed { none } else { saved.old_gap_minutes }
  }
}

pub Battery is Json {
  version = 2

  fn upgrade(take old: BatteryV1) -> Battery {
    Battery {
      label_amp_hours: old.label_amp_hours,
      efficiency: old.efficiency,
      full_millivolts: old.full_millivolts,
      tail_milliamps: old.tail_milliamps,
      hold_minutes: old.hold_minutes,
      empty_millivolts: old.empty_millivolts,
      idle_milliamps: old.idle_milliamps,
      old_gap_minutes: old.gap_minutes,
    }
  }
}

// The settings as they were saved when one limit served every log.
data BatteryV1 {
  label_amp_hours: AmpHours = 400,
  efficiency: Efficiency = 94,
  full_millivolts: Millivolts = 14_200,
  tail_milliamps: SmallCurrent = 6000,
  hold_minutes: HoldMinutes = 30,
  empty_millivolts: Millivolts = 11_600,
  idle_milliamps: SmallCurrent = 400,
  gap_minutes: GapMinutes = 15,
} where empty_millivolts < full_millivolts

pub BatteryV1 is Json
