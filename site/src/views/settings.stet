// The form for the battery's settings. Nothing changes until all of it is valid and applied.
import widgets/dialog
import ../rules/battery { Battery, GapMinutes }
import ../rules/chemistry { Chemistry }
import ../rules/draft { Draft }
import ../state/shelf
import ../text/times { NotATime, read_times, write_times }
import ../words

// `current` is the settings of whichever log is open, and follows other tabs' saves. The vars keep
// what was so when the dialog opened.
pub view SettingsDialog(current: Battery, on.close) {
  var is_for_sample = shelf.is_sample
  var draft = Draft.of(current)
  var times = write_times(current.full_times)
  var refused: NotATime? = none
  var has_crossed = false

  fn apply() {
    full_times = read_times(@times) catch line {
      @refused = line
      return Window.focus("full-times")
    }

    changes = @draft.changes(full_times) else return
    if @is_for_sample {
      shelf.set_sample_battery(changes.entered)
    } else {
      shelf.change_own_battery(changes) catch crossed {
        @draft.take_in(crossed)
        @has_crossed = true
        return Window.scroll_into_view("crossed")
      }
    }

    on.close()
  }

  <dialog.Dialog aria-label="Battery settings" class="settings" on.close={on.close()}>
    <form on.submit={apply()}>
      <h2>"Battery settings"</h2>
      <div class="fields">
        <label>
          "Label capacity (Ah)" <input inputmode="numeric" required value={edit @draft.label}/>
        </label>
        <label>
          "Charge kept (%)" <input inputmode="numeric" required value={edit @draft.efficiency}/>
        </label>
      </div>
      <div class="row">
        <span class="muted">"Fill in usual values for"</span>
        for chemistry in Chemistry.all {
          <button type="button" class="small" on.click={@draft.fill_in(chemistry, current)}>
            {chemistry.label}
          </button>
        }
      </div>
      <h3>"Full"</h3>
      <p class="muted">
        "The voltage stays high while the current tapers. "
        "Under {words.minutes(10)} is always a spike."
      </p>
      <div class="fields">
        <label>
          "Full at or above (V)" <input inputmode="decimal" required value={edit @draft.full}/>
        </label>
        <label>
          "Tapered to (A)" <input inputmode="decimal" required value={edit @draft.tail}/>
        </label>
        <label>
          "Held for (min)" <input inputmode="numeric" required value={edit @draft.hold}/>
        </label>
      </div>
      <TimesField text={edit @times} refused={edit @refused}/>
      <h3>"Empty"</h3>
      <p class="muted">
        "Set this a little above your inverter's cut-off, so that a reading catches it."
      </p>
      <div class="fields">
        <label>
          "Empty at or below (V)" <input inputmode="decimal" required value={edit @draft.empty}/>
        </label>
        <label>
          "Draw when cut off (A)" <input inputmode="decimal" required value={edit @draft.idle}/>
        </label>
      </div>
      if @draft.is_upside_down() {
        <div id="crossed" class="alert danger" role="alert">
          <div>
            <p>"The empty voltage has to be below the full one."</p>
            if @has_crossed {
              <p>"Another tab has changed one of them, as shown here. Nothing was applied."</p>
            }
          </div>
        </div>
      }
      <GapFields minutes={edit @draft.gap}/>
      <footer>
        <button type="button" class="ghost" on.click={on.close()}>"Cancel"</button>
        <button class="primary">"Apply"</button>
      </footer>
    </form>
  </dialog.Dialog>
}

// A line is refused only at Apply, since it isn't a time until she has finished typing it.
view TimesField(edit text: Text, edit refused: NotATime?) {
  <label>
    "Known to be full at"
    <textarea
      id="full-times"
      spellcheck="false"
      aria-describedby="full-times-help"
      aria-invalid={@refused is not none}
      value={edit @text}
      on.input={@refused = none}
    ></textarea>
  </label>
  <div id="full-times-help">
    if @refused is some(it) {
      <p class="alert danger" role="alert">
        <span>
          "Line {it.line}, “{shortened(it.text)}”, can't be read as a date and time. "
          "Check the date, and write it as " <Example/> "."
        </span>
      </p>
    } else {
      <p class="muted">
        "One time on each line, as " <Example/> ", on the clock that the page shows. "
        "Go by your hydrometer or the charger's lamp. “How it's worked out” says which were used."
      </p>
    }
  </div>
}

view Example() { <span class="example">"2026-01-05 09:50"</span> }

fn shortened(text: Str) -> Text {
  if text.size > 40 { "{text.first_bytes(40)}…" } else { text }
}

view GapFields(edit minutes: GapMinutes?) {
  fn make_automatic() {
    @minutes = none
    Window.focus("gap")
  }

  <h3>"Gaps"</h3>
  <p class="muted" role="status">
    if @minutes is none {
      "The limit is automatic, and follows the logger's pace along the log."
    } else {
      "Your own limit holds for the whole log."
    }
  </p>
  <div class="fields">
    <label>
      "Gap after (min)"
      <input id="gap" inputmode="numeric" placeholder="Automatic" value={edit @minutes}/>
    </label>
    if @minutes is not none {
      <button type="button" on.click={make_automatic()}>"Use automatic"</button>
    }
  </div>
}
