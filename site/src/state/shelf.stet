// The logs that there are to open: the sample, and the owner's, which is kept in the browser.
import browser
import json { Json }
import storage
import widgets/toasts
import ../rules/battery { Battery }
import ../rules/fitting { fitted, refitted }
import ../rules/logbook { Logbook }
import ../sample/sample { sample_year }
import ../text/parse { parse }
import ../text/write { write_log }
import ./cabin
import ./looking

// The readings are too large for a slot, so they're in a file. `edition` counts the times that it
// has been written, which tells other tabs to read it again, and is 0 if there's none.
// `offset` is how many seconds their clock is ahead of UTC, if they said.
data Saved { battery: Battery = Battery {}, edition: Int = 0, offset: Int? = none }
Saved is Json

const file_key = "readings"

live saved = storage.slot("cabin", Saved {}, on.outside_change: load())

pub var own: Logbook? = none
pub var is_sample = true
pub var is_loading = @saved.value.edition > 0
var own_battery = @saved.value.battery
pub var own_offset = @saved.value.offset

task start { load() }

// A tab that was frozen hears nothing of what the others saved, and would write over it.
pub fn catch_up() { @saved.read_again() }

fn open(log: Logbook, battery: Battery, is_the_sample: Bool) {
  cabin.analyze(log, battery)
  looking.start_over(log)
  @is_sample = is_the_sample
}

pub fn open_sample() {
  if not @is_sample { open(sample_year(), Battery {}, true) }
}

pub fn open_own() {
  if @own is some(log) { open(log, @own_battery, false) }
}

pub fn replace_own(take log: Logbook, offset: Int?) {
  if @own is none {
    toasts.show(
      "This assumes a label of {@own_battery.label_amp_hours} Ah. Set your own under Battery.",
      duration: 10s,
    )
  }

  @own_battery = fitted(@own_battery, log)
  keep(log, offset)
}

// The log has to be on her clock, if both know theirs.
pub fn add_to_own(log: Logbook, offset: Int?) {
  earlier = @own else return replace_own(log, offset)
  whole = earlier.with_added(log)
  @own_battery = refitted(@own_battery, earlier, whole)
  keep(whole, @own_offset else offset)
}

// A change to the sample's settings lasts only while it's open.
pub fn set_battery(battery: Battery) {
  cabin.reconsider(battery)
  if @is_sample { return }
  @own_battery = battery
  @saved.change(it => it.battery = battery)
}

pub fn forget_own() { keep(none, none) }

fn keep(take log: Logbook?, offset: Int?) {
  load.stop()
  @own = log
  @own_offset = offset
  if log is none { open_sample() } else { open_own() }
  save(log, offset)
}

action save(log: Logbook?, offset: Int?) {
  queue if running

  file = log.map(it => File([write_log(it)], "readings.csv"))
  if await Storage.set_file(file_key, file) {
    battery = copy @own_battery
    @saved.change(it => it = Saved {
      battery,
      edition: if log is none { 0 } else { it.edition + 1 },
      offset,
    })
  } else {
    toasts.show(
      "This browser wouldn't save that, so a reload will undo it.",
      kind: :error,
      duration: 0s,
    )
  }
}

action load() {
  restart if running

  @own = if @saved.value.edition > 0 { await read_saved_log() } else { none }
  @own_battery = @saved.value.battery
  @own_offset = @saved.value.offset
  @is_loading = false
  if @own is none { open_sample() } else { open_own() }
}

fn read_saved_log() -> Logbook? {
  if await Storage.get_file(file_key) is :found(file)
      and await Files.read_text(file) is some(text)
      and parse(text).log is some(log) {
    return log
  }

  toasts.show(
    "Your saved readings couldn't be opened. Reload to try again.",
    kind: :error,
    duration: 0s,
  )
  none
}
