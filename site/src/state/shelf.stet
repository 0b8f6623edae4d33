// The logs that there are to open: the owner's and the sample.
import ../rules/battery { Battery }
import ../rules/fitting { fitted }
import ../rules/logbook { Logbook }
import ../sample/sample { sample_year }
import ./cabin
import ./looking

pub var is_sample = true

// The owner's readings and settings, which the sample leaves alone.
pub var own: Logbook? = none
var own_battery = Battery {}

fn open(log: Logbook, battery: Battery, is_the_sample: Bool) {
  cabin.analyze(log, battery)
  @is_sample = is_the_sample
  looking.start_over(log)
}

pub fn open_sample() { open(sample_year(), Battery {}, true) }

pub fn open_own() {
  if @own is some(log) { open(log, @own_battery, false) }
}

pub fn replace_own(log: Logbook) {
  @own_battery = fitted(@own_battery, log)
  @own = log
  open_own()
}

// Where both have a reading for the same time, the new one is kept.
pub fn add_to_own(log: Logbook) {
  earlier = @own else return replace_own(log)
  @own = Logbook.of(log.readings + earlier.readings)
  open_own()
}
