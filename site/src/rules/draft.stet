// The settings while she's entering them, in the units that the form shows.
import ./battery { AmpHours, Battery, ClockTime, Efficiency, GapMinutes, HoldMinutes, SmallCurrent }
import ./changes { Changes, Crossed }
import ./chemistry { Chemistry }
import ./fitting { system_set_for }
import ./logbook { Millivolts }

pub type Hundredths = Decimal(2)
pub type Volts = Hundredths where 1 <= it <= 500, "Enter a voltage from 1 to 500."
pub type Amps = Hundredths where 0 <= it <= 500, "Enter a current from 0 to 500."

// A field is none while it's blank or invalid. Only the gap may be blank, which makes it automatic.
pub data Draft {
  // What the fields began as, which is how Apply tells what she has changed.
  shown: Battery,
  label: AmpHours?,
  efficiency: Efficiency?,
  full: Volts?,
  tail: Amps?,
  hold: HoldMinutes?,
  empty: Volts?,
  idle: Amps?,
  gap: GapMinutes?,
}

fn from_milli(amount: Int) -> Hundredths { Hundredths.units(amount / 10) }

// A field shows only hundredths, so one that still reads as it did keeps its exact amount.
fn to_milli(entered: Hundredths, shown: Int) -> Int {
  if entered == from_milli(shown) { shown } else { entered.units * 10 }
}

pub fn Draft.of(battery: Battery) -> Draft {
  Draft {
    shown: battery,
    label: battery.label_amp_hours,
    efficiency: battery.efficiency,
    full: Volts.of(from_milli(battery.full_millivolts)),
    tail: Amps.of(from_milli(battery.tail_milliamps)),
    hold: battery.hold_minutes,
    empty: Volts.of(from_milli(battery.empty_millivolts)),
    idle: Amps.of(from_milli(battery.idle_milliamps)),
    gap: battery.gap_minutes,
  }
}

pub fn Draft.is_upside_down(self) -> Bool {
  @empty is some(empty) and @full is some(full) and empty >= full
}

// It's none until every field is valid.
pub fn Draft.changes(self, full_times: [ClockTime]) -> Changes? {
  if @is_upside_down() { return none }
  entered = Battery {
    label_amp_hours: try @label,
    efficiency: try @efficiency,
    full_millivolts: Millivolts(to_milli(try @full, @shown.full_millivolts)),
    tail_milliamps: SmallCurrent(to_milli(try @tail, @shown.tail_milliamps)),
    hold_minutes: try @hold,
    empty_millivolts: Millivolts(to_milli(try @empty, @shown.empty_millivolts)),
    idle_milliamps: SmallCurrent(to_milli(try @idle, @shown.idle_milliamps)),
    gap_minutes: @gap,
    full_times,
  }

  Changes { shown: @shown, entered }
}

// The values have to suit the log that's open now, so they go by its settings and not by `shown`.
// Another tab may have replaced it with one from another system.
pub fn Draft.fill_in(edit self, chemistry: Chemistry, current: Battery) {
  system = system_set_for(current)
  @full = Volts.of(from_milli(chemistry.full * system / 12))
  @empty = Volts.of(from_milli(chemistry.empty * system / 12))
  @tail = Amps.of(from_milli(chemistry.tail * (@label else current.label_amp_hours)))
  @efficiency = chemistry.kept
}

// Her changes would cross the voltages that are saved. The one that she didn't change becomes the
// saved one, so that she can mend either.
pub fn Draft.take_in(edit self, saved: Crossed) {
  was = Draft.of(@shown)
  @shown = Battery {
    ..@shown,
    full_millivolts: saved.full_millivolts,
    empty_millivolts: saved.empty_millivolts,
  }

  now = Draft.of(@shown)
  if @full == was.full { @full = now.full }
  if @empty == was.empty { @empty = now.empty }
}
