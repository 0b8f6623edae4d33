// The logs that there are to open: the sample, and the owner's, which is kept in the browser.
import browser
import json { Json }
import storage
import widgets/toasts
import ../rules/battery { Battery }
import ../rules/changes { Changes }
import ../rules/fitting { fitted, refitted, settled }
import ../rules/logbook { Logbook }
import ../rules/plan { Plan }
import ../sample/sample { sample_year }
import ../text/parse { Options, on_clock, parse }
import ../text/write { write_log }
import ../words
import ./cabin
import ./looking
import ./planning

// The readings are too large for a slot, so they're in a file. `edition` counts the times that it
// has been written, which tells other tabs to read it again, and is 0 if there's none.
// `offset` is how many seconds their clock is ahead of UTC, if they said. The default
// settings are version 1's, since what it saved without any has to read as it did.
data Saved {
  battery: Battery = Battery { old_gap_minutes: 15 },
  edition: Int = 0,
  offset: Int? = none,
  plan: Plan = Plan {},
}

Saved is Json { is_saved = true }

const file_key = "readings"

live saved = storage.slot("cabin", Saved {}, on.outside_change: load())

pub var own: Logbook? = none
pub var is_sample = true
pub var is_loading = @saved.value.edition > 0
var own_battery = @saved.value.battery
var own_plan = @saved.value.plan

task start { load() }

// A tab that was frozen hears nothing of the readings, settings and clock that the others saved.
pub fn catch_up() { @saved.read_again() }

fn open(log: Logbook, battery: Battery, is_the_sample: Bool) {
  cabin.analyze(log, battery)
  looking.start_over(log)
  planning.try_out(if is_the_sample { Plan {} } else { @own_plan })
  @is_sample = is_the_sample
}

pub fn open_sample() {
  if not @is_sample { open(sample_year(), Battery {}, true) }
}

pub fn open_own() {
  if @own is some(log) { open(log, @own_battery, false) }
}

// `log` is what the text gave by itself. Returns false if none of it can be put on her clock.
pub fn add_to_own(log: Logbook, text: Str, options: Options) -> Bool {
  catch_up()
  part = on_clock(own_offset(), log, text, options) else return false
  add_in_turn(part)
  true
}

// Her clock is as it's saved, until this tab has her readings to go by.
fn own_offset() -> Int? {
  if @own is some(log) and not load.running { log.offset } else { @saved.value.offset }
}

action add_in_turn(log: Logbook) {
  queue if running

  await in_turn(() => await add(log))
}

// The file is read again, since it may have readings that this tab has never seen.
fn add(log: Logbook) {
  stored = await read_file(own_offset())
  var earlier = copy @own
  if stored is :found(it) { earlier = earlier?.with_added(it) else it }
  whole = earlier?.with_added(log) else log
  if earlier is some(before) {
    @own_battery = refitted(@own_battery, before, whole)
  } else {
    @own_battery = fitted(@own_battery, whole)
    label = words.tied("{@own_battery.label_amp_hours} Ah")
    toasts.show("This assumes a label of {label}. Set your own under Battery.", duration: 10s)
  }

  take_up(whole)
  if stored is not :unreadable { return await save(whole) }
  warn(
    "These readings weren't saved, since what this browser has kept couldn't be opened. "
      + "Reload to try again, or paste them and choose “Replace mine”."
  )
}

pub fn replace_own(take log: Logbook) {
  catch_up()
  @own_battery = fitted(@own_battery, log)
  write_over(log)
}

pub fn forget_own() {
  catch_up()
  write_over(none)
}

action write_over(log: Logbook?) {
  queue if running

  take_up(log)
  await in_turn(() => await save(log))
}

// If the browser wouldn't save her last paste, this tab's settings were fitted to other readings
// than the saved ones were. So the changes are made to each.
pub fn change_own_battery(changes: Changes) {
  catch_up()
  battery = changes.applied_to(@own_battery)
  is_new = @saved.found is none
  @saved.change(it => it.battery = if is_new { battery } else { changes.applied_to(it.battery) })
  @own_battery = battery
  if not @is_sample { cabin.reconsider(battery) }
}

// The sample's settings last only while it's open. Another tab's save may have closed it since she
// began to change them.
pub fn set_sample_battery(battery: Battery) {
  if @is_sample { cabin.reconsider(battery) } else { open(sample_year(), battery, true) }
}

// A plan for the sample lasts only while it's open too.
pub fn set_plan(plan: Plan) {
  planning.try_out(plan)
  if @is_sample { return }
  @own_plan = plan

  // If a crash took the slot, a new one needs the settings that were fitted, and not the defaults.
  is_new = @saved.found is none
  battery = copy @own_battery
  @saved.change(it => {
    it.plan = plan
    if is_new { it.battery = battery }
  })
}

fn take_up(take log: Logbook?) {
  load.stop()
  @own = log
  if log is none { open_sample() } else { open_own() }
}

// Keeps other tabs from writing the file meanwhile. A browser has no locks on plain http, or where
// it allows no storage.
fn in_turn(work: fn()) {
  if not window.is_secure_context { return await work() }
  _ = await navigator.locks.request(file_key, _ => await work()) catch _ { await work() }
}

fn save(log: read Logbook?) {
  file = log.map(it => File([write_log(it)], "readings.csv"))
  if not await Storage.set_file(file_key, file) {
    return warn("This browser wouldn't save that, so a reload will undo it.")
  }

  offset = log?.offset
  battery = copy @own_battery
  plan = copy @own_plan
  @saved.change(it => it = Saved {
    battery,
    edition: if log is none { 0 } else { it.edition + 1 },
    offset,
    plan,
  })
}

action load() {
  restart if running

  @own_battery = @saved.value.battery
  @own_plan = @saved.value.plan
  @own = if await read_file(@saved.value.offset) is :found(log) { log } else { none }
  if @own is none and @saved.value.edition > 0 {
    warn("Your saved readings couldn't be opened. Reload to try again.")
  }

  if @own is some(log) {
    // A crash can take the slot and leave the file.
    @own_battery = if @saved.found is none {
      fitted(@own_battery, log)
    } else {
      settled(@own_battery, log)
    }
  }

  @is_loading = false
  if @own is none { open_sample() } else { open_own() }
}

type Stored = found(Logbook) | missing | unreadable

// The file doesn't say what clock its times are on.
fn read_file(offset: Int?) -> Stored {
  // A file that can't be read may still be there, so it's never taken for a missing one.
  claim if result is :missing { Storage.get_file returned :missing }

  match await Storage.get_file(file_key) {
    :found(file) if await Files.read_text(file) is some(text) and parse(text).log is some(log) =>
      :found(log.with_offset(offset))
    :missing => :missing
    else => :unreadable
  }
}

fn warn(message: Str) { toasts.show(message, kind: :error, duration: 0s) }
