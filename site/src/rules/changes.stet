// Another tab may save settings while Battery is open, so Apply makes only the changes that she
// made in that dialog.
import ./battery { Battery, ClockTime }
import ./logbook { Millivolts }

// What the dialog opened with, and what it held at Apply.
pub data Changes { shown: Battery, entered: Battery }

// The voltages that are saved, where her changes would leave empty at or above full.
pub data Crossed { full_millivolts: Millivolts, empty_millivolts: Millivolts }

// Her fields, so that one claim can speak of them all.
type Field = label | efficiency | full | tail | hold | empty | idle | gap

spec fn Field.of(self, battery: Battery) -> Int? {
  match self {
    :label => battery.label_amp_hours
    :efficiency => battery.efficiency
    :full => battery.full_millivolts
    :tail => battery.tail_milliamps
    :hold => battery.hold_minutes
    :empty => battery.empty_millivolts
    :idle => battery.idle_milliamps
    :gap => battery.gap_minutes.map(it => Int(it))
  }
}

spec fn Changes.touches(self, field: Field) -> Bool { field.of(@entered) != field.of(@shown) }

pub fn Changes.applied_to(self, saved: Battery) -> Battery {
  claim fails
    == ((if @touches(:empty) { @entered } else { saved }).empty_millivolts
      >= (if @touches(:full) { @entered } else { saved }).full_millivolts)

  // A field or a time is as she left it if she changed it, and otherwise as it's saved.
  claim if succeeds {
    every field: Field {
      field.of(result) == field.of(if @touches(field) { @entered } else { saved })
    }
  }

  claim if succeeds {
    every time: ClockTime {
      is_touched = @entered.full_times.has(time) != @shown.full_times.has(time)
      result.full_times.has(time)
        == (if is_touched { @entered } else { saved }).full_times.has(time)
    }
  }

  (was, now) = (@shown, @entered)
  full = latest(was.full_millivolts, now.full_millivolts, saved.full_millivolts)
  empty = latest(was.empty_millivolts, now.empty_millivolts, saved.empty_millivolts)
  if empty >= full {
    fail Crossed {
      full_millivolts: saved.full_millivolts,
      empty_millivolts: saved.empty_millivolts,
    }
  }

  merged = Battery {
    ..saved,
    label_amp_hours: latest(was.label_amp_hours, now.label_amp_hours, saved.label_amp_hours),
    efficiency: latest(was.efficiency, now.efficiency, saved.efficiency),
    full_millivolts: full,
    tail_milliamps: latest(was.tail_milliamps, now.tail_milliamps, saved.tail_milliamps),
    hold_minutes: latest(was.hold_minutes, now.hold_minutes, saved.hold_minutes),
    empty_millivolts: empty,
    idle_milliamps: latest(was.idle_milliamps, now.idle_milliamps, saved.idle_milliamps),
    full_times: latest_times(was.full_times, now.full_times, saved.full_times),
  }

  if now.gap_minutes == was.gap_minutes { merged } else { merged.with_gap_minutes(now.gap_minutes) }
}

fn latest<T: Equal + Copy>(shown: T, entered: T, saved: T) -> T {
  if entered == shown { saved } else { entered }
}

fn latest_times(shown: [ClockTime], entered: [ClockTime], saved: [ClockTime]) -> List<ClockTime> {
  (before, after) = (Set.of(shown), Set.of(entered))
  kept = saved.filter(time => after.has(time) or not before.has(time))
  Set.of(kept + entered.filter(time => not before.has(time))).keys().sorted()
}

// The harm to rule out: she only looks at Battery and presses Apply, and loses what she has saved,
// even in a setting that's added later.
pub proof fn looking_changes_nothing(shown: Battery, saved: Battery) {
  spec applied = Changes { shown, entered: shown }.applied_to(saved)

  claim applied == Battery { ..saved, full_times: applied.full_times }
  claim every time: ClockTime { applied.full_times.has(time) == saved.full_times.has(time) }
}
