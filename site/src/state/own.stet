// Her own readings and settings. The page goes by the ones here, and the store has a copy, which
// replaces them only in `load`. The two differ while a save is under way, or if it was refused.
import widgets/toasts
import ../rules/battery { Battery }
import ../rules/changes { Changes }
import ../rules/fitting { fitted, refitted }
import ../rules/logbook { Logbook }
import ../rules/plan { Plan }
import ../text/parse { Options, on_clock }
import ../words
import ./shelf
import ./store

pub data Settings { battery: Battery, plan: Plan }

pub var log: Logbook? = none
pub var settings = store.settings
pub var is_loading = store.has_readings

task start { load() }

// This runs again whenever another tab saves.
pub action load() {
  restart if running

  @settings = store.settings
  @log = if await store.read_file(store.offset) is :found(it) { it } else { none }
  if @log is some(it) {
    @settings.battery = store.recovered(@settings.battery, it)
  } else if store.has_readings {
    warn("Your saved readings couldn't be opened. Reload to try again.")
  }

  @is_loading = false
  shelf.open_own()
}

// Her clock is as it's saved, until this tab has her readings to go by.
fn offset() -> Int? {
  if @log is some(it) and not load.running { it.offset } else { store.offset }
}

pub fn change_battery(changes: Changes) {
  store.catch_up()
  change_settings(it => it.battery = changes.applied_to(it.battery))
}

pub fn set_plan(plan: Plan) { change_settings(it => it.plan = plan) }

// If the browser wouldn't save her last paste, this tab's settings were fitted to other readings
// than the saved ones were. So the change is made to each, or to neither if either refuses it.
fn change_settings<E>(change: pure fn(edit Settings) fails E) fails E {
  before = copy @settings
  change(edit @settings)
  store.change_settings(change, copy @settings) catch refusal {
    @settings = before
    fail refusal
  }
}

// `pasted` is what the text gave by itself. Returns false if none of it can be put on her clock.
pub fn add(pasted: Logbook, text: Str, options: Options) -> Bool {
  store.catch_up()
  part = on_clock(offset(), pasted, text, options) else return false
  add_in_turn(part)
  true
}

action add_in_turn(part: Logbook) {
  queue if running

  await store.in_turn(() => await add_to_saved(part))
}

// The file is read again, since it may have readings that this tab has never seen.
fn add_to_saved(part: Logbook) {
  stored = await store.read_file(offset())
  var earlier = copy @log
  if stored is :found(it) { earlier = earlier?.with_added(it) else it }
  whole = earlier?.with_added(part) else part
  if earlier is some(before) {
    // If this tab is only now seeing the saved readings, `load` has had none to settle them by.
    @settings.battery = refitted(@settings.battery.settled(before), before, whole)
  } else {
    @settings.battery = fitted(@settings.battery, whole)
    label = words.tied("{@settings.battery.label_amp_hours} Ah")
    toasts.show("This assumes a label of {label}. Set your own under Battery.", duration: 10s)
  }

  take_up(whole)
  if stored is not :unreadable { return await save(whole) }
  warn(
    "These readings weren't saved, since what this browser has kept couldn't be opened. "
      + "Reload to try again, or paste them and choose “Replace mine”."
  )
}

pub fn forget() { replace_with(none) }

pub fn replace_with(take readings: Logbook?) {
  store.catch_up()
  if readings is some(it) { @settings.battery = fitted(@settings.battery, it) }
  write_over(readings)
}

action write_over(readings: Logbook?) {
  queue if running

  take_up(readings)
  await store.in_turn(() => await save(readings))
}

fn take_up(take readings: Logbook?) {
  load.stop()
  @log = readings
  shelf.open_own()
}

fn save(readings: read Logbook?) {
  if not await store.save(readings, () => @settings) {
    warn("This browser wouldn't save that, so a reload will undo it.")
  }
}

fn warn(message: Str) { toasts.show(message, kind: :error, duration: 0s) }
