// What the browser keeps for her next visit and her other tabs.
import browser
import json { Json }
import storage
import ../rules/battery { Battery, version_1_defaults }
import ../rules/fitting { fitted }
import ../rules/logbook { Logbook }
import ../rules/plan { Plan }
import ../text/parse { parse }
import ../text/write { write_log }
import ./own { Settings }

// The readings are too large for a slot, so they're in a file. `edition` counts the times that it
// has been written, which tells other tabs to read it again, and is 0 if there's none.
// `offset` is how many seconds their clock is ahead of UTC, if they said.
data Saved {
  battery: Battery = version_1_defaults,
  edition: Int = 0,
  offset: Int? = none,
  plan: Plan = Plan {},
}

Saved is Json { is_saved = true }

fn Saved.settings(self) -> Settings { Settings { battery: @battery, plan: @plan } }

const file_key = "readings"

live slot = storage.slot("cabin", Saved {}, on.outside_change: own.load())

pub live settings = @slot.value.settings()
pub live offset = @slot.value.offset
pub live has_readings = @slot.value.edition > 0

// A tab that was frozen hears nothing of what the others saved. If they did, this starts
// `own.load`.
pub fn catch_up() { @slot.read_again() }

// Makes the settings that were loaded ready for the readings that were. A crash can take the slot
// and leave the file, and then they're only the defaults.
pub fn recovered(battery: Battery, log: Logbook) -> Battery {
  if @slot.found is none { fitted(battery, log) } else { battery.settled(log) }
}

// Makes the change to what's saved. If there's no slot, a new one has `changed`, and not the
// defaults.
pub fn change_settings<E>(change: pure fn(edit Settings) fails E, changed: Settings) fails E {
  is_new = @slot.found is none
  @slot.change(saved => {
    var next = if is_new { changed } else { saved.settings() }
    if not is_new { change(edit next) }
    saved = Saved { ..saved, battery: next.battery, plan: next.plan }
  })
}

// Returns false if the browser wouldn't. She may change her settings while the file is written, so
// they're asked for after that.
pub fn save(log: read Logbook?, settings_now: fn() -> Settings) -> Bool {
  file = log.map(it => File([write_log(it)], "readings.csv"))
  if not await Storage.set_file(file_key, file) { return false }
  Settings { battery, plan } = settings_now()
  @slot.change(it => it = Saved {
    battery,
    edition: if log is none { 0 } else { it.edition + 1 },
    offset: log?.offset,
    plan,
  })

  true
}

pub type Stored = found(Logbook) | missing | unreadable

// The file doesn't say what clock its times are on, so they're taken to have this offset.
pub fn read_file(offset: Int?) -> Stored {
  // A file that can't be read may still be there, so it's never taken for a missing one.
  claim if result is :missing { Storage.get_file returned :missing }

  match await Storage.get_file(file_key) {
    :found(file) if await Files.read_text(file) is some(text) and parse(text).log is some(log) =>
      :found(log.with_offset(offset))
    :missing => :missing
    else => :unreadable
  }
}

// Keeps other tabs from writing the file meanwhile. A browser has no locks on plain http, or where
// it allows no storage.
pub fn in_turn(work: fn()) {
  if not window.is_secure_context { return await work() }
  _ = await navigator.locks.request(file_key, _ => await work()) catch _ { await work() }
}
