// Chooses which log is open: the sample, or her own.
import ../rules/battery { Battery }
import ../rules/changes { Changes }
import ../rules/logbook { Logbook }
import ../rules/plan { Plan }
import ../sample/sample { sample_year }
import ./cabin
import ./looking
import ./own
import ./planning

pub var is_sample = true

fn open(log: Logbook, battery: Battery, is_the_sample: Bool) {
  cabin.analyze(log, battery)
  looking.start_over(log)
  planning.try_out(if is_the_sample { Plan {} } else { own.settings.plan })
  @is_sample = is_the_sample
}

pub fn open_sample() {
  if not @is_sample { open(sample_year(), Battery {}, true) }
}

// If she has no readings, it's the sample.
pub fn open_own() {
  if own.log is some(log) { open(log, own.settings.battery, false) } else { open_sample() }
}

pub fn change_own_battery(changes: Changes) {
  own.change_battery(changes)
  if not @is_sample { cabin.reconsider(own.settings.battery) }
}

// The sample's settings last only while it's open. Another tab's save may have closed it since she
// began to change them.
pub fn set_sample_battery(battery: Battery) {
  if @is_sample { cabin.reconsider(battery) } else { open(sample_year(), battery, true) }
}

// A plan for the sample lasts only while it's open too.
pub fn set_plan(plan: Plan) {
  planning.try_out(plan)
  if not @is_sample { own.set_plan(plan) }
}
