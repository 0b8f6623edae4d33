// The form for the battery's settings. Nothing changes until all of it is valid and applied.
import widgets/dialog
import ../rules/battery {
  AmpHours, Battery, ClockTime, Efficiency, GapMinutes, HoldMinutes, SmallCurrent,
}
import ../rules/changes { Changes, Crossed }
import ../rules/fitting { system_of }
import ../rules/logbook { Millivolts }
import ../state/shelf
import ../text/times { NotATime, read_times, write_times }
import ../words

type Hundredths = Decimal(2)
type Volts = Hundredths where 1 <= it <= 500, "Enter a voltage from 1 to 500."
type Amps = Hundredths where 0 <= it <= 500, "Enter a current from 0 to 500."

// Usual values for a 12 V bank. The tail is in milliamps for each amp-hour on the label.
table Chemistry | label: Str          | full: Int | empty: Int | tail: Int | efficiency: Efficiency {
  lead_acid     | "Lead-acid"         | 14_200    | 11_600     | 15        | 94
  lithium       | "Lithium (LiFePO₄)" | 14_000    | 12_000     | 40        | 99
}

// A field is none while it's blank or invalid. Only the gap may be blank, which makes it automatic.
data Draft {
  label: AmpHours?,
  efficiency: Efficiency?,
  full: Volts?,
  tail: Amps?,
  hold: HoldMinutes?,
  empty: Volts?,
  idle: Amps?,
  gap: GapMinutes?,
}

fn from_milli(amount: Int) -> Hundredths { Hundredths.units(amount / 10) }

// A field shows only hundredths, so one that still reads as it did keeps its exact amount.
fn to_milli(entered: Hundredths, shown: Int) -> Int {
  if entered == from_milli(shown) { shown } else { entered.units * 10 }
}

fn Draft.of(battery: Battery) -> Draft {
  Draft {
    label: battery.label_amp_hours,
    efficiency: battery.efficiency,
    full: Volts.of(from_milli(battery.full_millivolts)),
    tail: Amps.of(from_milli(battery.tail_milliamps)),
    hold: battery.hold_minutes,
    empty: Volts.of(from_milli(battery.empty_millivolts)),
    idle: Amps.of(from_milli(battery.idle_milliamps)),
    gap: battery.gap_minutes,
  }
}

fn Draft.is_upside_down(self) -> Bool {
  @empty is some(empty) and @full is some(full) and empty >= full
}

fn Draft.battery(self, shown: Battery, full_times: [ClockTime]) -> Battery? {
  if @is_upside_down() { return none }
  Battery {
    label_amp_hours: try @label,
    efficiency: try @efficiency,
    full_millivolts: Millivolts(to_milli(try @full, shown.full_millivolts)),
    tail_milliamps: SmallCurrent(to_milli(try @tail, shown.tail_milliamps)),
    hold_minutes: try @hold,
    empty_millivolts: Millivolts(to_milli(try @empty, shown.empty_millivolts)),
    idle_milliamps: SmallCurrent(to_milli(try @idle, shown.idle_milliamps)),
    gap_minutes: @gap,
    full_times,
  }
}

fn Draft.fill_in(edit self, chemistry: Chemistry, battery: Battery) {
  system = system_of((battery.full_millivolts + battery.empty_millivolts) / 2)
  @full = Volts.of(from_milli(chemistry.full * system / 12))
  @empty = Volts.of(from_milli(chemistry.empty * system / 12))
  @tail = Amps.of(from_milli(chemistry.tail * (@label else battery.label_amp_hours)))
  @efficiency = chemistry.efficiency
}

pub view SettingsDialog(battery: Battery, on.close) {
  // These are as they were when the dialog opened, since another tab's save can change both.
  var shown = copy battery
  var is_for_sample = shelf.is_sample

  var draft = Draft.of(battery)
  var times = write_times(battery.full_times)
  var refused: NotATime? = none
  var has_crossed = false

  fn apply() {
    full_times = read_times(@times) catch line {
      @refused = line
      return Window.focus("full-times")
    }

    entered = @draft.battery(@shown, full_times) else return
    if @is_for_sample {
      shelf.set_sample_battery(entered)
    } else {
      shelf.change_own_battery(Changes { shown: @shown, entered }) catch saved {
        return show_voltages(saved)
      }
    }

    on.close()
  }

  // The voltage that she didn't change becomes the saved one, so that she can mend either.
  fn show_voltages(saved: Crossed) {
    was = Draft.of(@shown)
    @shown = Battery {
      ..@shown,
      full_millivolts: saved.full_millivolts,
      empty_millivolts: saved.empty_millivolts,
    }

    now = Draft.of(@shown)
    if @draft.full == was.full { @draft.full = now.full }
    if @draft.empty == was.empty { @draft.empty = now.empty }
    @has_crossed = true
    Window.scroll_into_view("crossed")
  }

  <dialog.Dialog aria-label="Battery settings" class="settings" on.close={on.close()}>
    <form on.submit={apply()}>
      <h2>"Battery settings"</h2>
      <div class="fields">
        <label>
          "Label capacity (Ah)" <input inputmode="numeric" required value={edit @draft.label}/>
        </label>
        <label>
          "Charge kept (%)" <input inputmode="numeric" required value={edit @draft.efficiency}/>
        </label>
      </div>
      <div class="row">
        <span class="muted">"Fill in usual values for"</span>
        for chemistry in Chemistry.all {
          <button type="button" class="small" on.click={@draft.fill_in(chemistry, battery)}>
            {chemistry.label}
          </button>
        }
      </div>
      <h3>"Full"</h3>
      <p class="muted">
        "The voltage stays high while the current tapers. "
        "Under {words.minutes(10)} is always a spike."
      </p>
      <div class="fields">
        <label>
          "Full at or above (V)" <input inputmode="decimal" required value={edit @draft.full}/>
        </label>
        <label>
          "Tapered to (A)" <input inputmode="decimal" required value={edit @draft.tail}/>
        </label>
        <label>
          "Held for (min)" <input inputmode="numeric" required value={edit @draft.hold}/>
        </label>
      </div>
      <TimesField text={edit @times} refused={edit @refused}/>
      <h3>"Empty"</h3>
      <p class="muted">
        "Set this a little above your inverter's cut-off, so that a reading catches it."
      </p>
      <div class="fields">
        <label>
          "Empty at or below (V)" <input inputmode="decimal" required value={edit @draft.empty}/>
        </label>
        <label>
          "Draw when cut off (A)" <input inputmode="decimal" required value={edit @draft.idle}/>
        </label>
      </div>
      if @draft.is_upside_down() {
        <div id="crossed" class="alert danger" role="alert">
          <div>
            <p>"The empty voltage has to be below the full one."</p>
            if @has_crossed {
              <p>"Another tab has changed one of them, as shown here. Nothing was applied."</p>
            }
          </div>
        </div>
      }
      <GapFields minutes={edit @draft.gap}/>
      <footer>
        <button type="button" class="ghost" on.click={on.close()}>"Cancel"</button>
        <button class="primary">"Apply"</button>
      </footer>
    </form>
  </dialog.Dialog>
}

// A line is refused only at Apply, since it isn't a time until she has finished typing it.
view TimesField(edit text: Text, edit refused: NotATime?) {
  <label>
    "Known to be full at"
    <textarea
      id="full-times"
      spellcheck="false"
      aria-describedby="full-times-help"
      aria-invalid={@refused is not none}
      value={edit @text}
      on.input={@refused = none}
    ></textarea>
  </label>
  <div id="full-times-help">
    if @refused is some(it) {
      <p class="alert danger" role="alert">
        <span>
          "Line {it.line}, “{shortened(it.text)}”, can't be read as a date and time. "
          "Check the date, and write it as " <Example/> "."
        </span>
      </p>
    } else {
      <p class="muted">
        "One time on each line, as " <Example/> ", on the clock that the page shows. "
        "Go by your hydrometer or the charger's lamp. “How it's worked out” says which were used."
      </p>
    }
  </div>
}

view Example() { <span class="example">"2026-01-05 09:50"</span> }

fn shortened(text: Str) -> Text {
  if text.size > 40 { "{text.first_bytes(40)}…" } else { text }
}

view GapFields(edit minutes: GapMinutes?) {
  fn make_automatic() {
    @minutes = none
    Window.focus("gap")
  }

  <h3>"Gaps"</h3>
  <p class="muted" role="status">
    if @minutes is none {
      "The limit is automatic, and follows the logger's pace along the log."
    } else {
      "Your own limit holds for the whole log."
    }
  </p>
  <div class="fields">
    <label>
      "Gap after (min)"
      <input id="gap" inputmode="numeric" placeholder="Automatic" value={edit @minutes}/>
    </label>
    if @minutes is not none {
      <button type="button" on.click={make_automatic()}>"Use automatic"</button>
    }
  </div>
}
