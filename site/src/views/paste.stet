// Takes readings, and shows what was made of them before they're opened.
import uploads
import widgets/dialog
import ../rules/fitting { seems_reversed }
import ../rules/logbook { Logbook }
import ../state/own
import ../state/store
import ../text/layout { Headings }
import ../text/parse { Options, Parsed, parse }
import ../words

const example = """
  time, volts, amps, gauge
  2026-01-05 18:00, 12.41, -6.2, 71
  2026-01-05 18:10, 12.39, -7.0, 71
  """

// A text field takes seconds to lay out a year of lines, so a long paste is kept out of it.
const longest_in_field = 20_000
const largest_file = 50_000_000

pub view PasteDialog(on.close) {
  var text = ""
  var source: Text? = none
  var file_problem = ""
  var options = Options {}
  live parsed = parse(@text, options: @options)

  // The buttons depend on whether she has readings, which another tab may have changed.
  task catch_up { store.catch_up() }

  fn attach(name: Str, contents: Str) {
    (@source, @text, @file_problem) = (name, contents, "")
    Window.focus("detach")
  }

  action replace_own() {
    skip if running

    if await dialog.confirm(
      "Replace your readings?",
      detail: "The ones that you have now will be removed from this browser.",
      accept: "Replace",
      decline: "Keep mine",
      is_destructive: true,
    ) {
      own.replace_with(@parsed.log else return)
      await on.close()
    }
  }

  fn add_to_own() {
    if own.add(@parsed.log else return, @text, @options) { on.close() }
  }

  action read_file(file: File) {
    restart if running

    name = Files.name(file)
    if Files.size(file) > largest_file {
      @file_problem = "{name} is over {words.tied("50 MB")}, which is more than this page can take."
    } else if await Files.read_bytes(file) is some(bytes) {
      attach(name, bytes.utf8_lossy())
    } else {
      @file_problem = "{name} couldn't be read."
    }
  }

  // A stray click outside mustn't lose what she has pasted, so this is an AlertDialog.
  <dialog.AlertDialog aria-label="Your readings" class="paste" on.close={on.close()}>
    <h2>"Your readings"</h2>
    <p class="muted">
      "One line for each reading: the time, the battery's voltage, its current and, if you have it, "
      "the gauge's percentage. They stay in this browser."
    </p>
    <uploads.DropZone class="stack" on.files={if value.first() is some(file) { read_file(file) }}>
      if @source is some(name) {
        <p class="attachment">
          <span>{name}</span>
          <button id="detach" class="ghost small" on.click={(@source, @text) = (none, "")}>
            "Remove"
          </button>
        </p>
      } else {
        <textarea
          aria-label="Lines of readings"
          placeholder={example}
          spellcheck="false"
          autofocus
          value={edit @text}
          on.paste={
            if event.text.size > longest_in_field {
              event.prevent_default()
              attach("Pasted text", pasted_into(@text, event))
            }
          }
        ></textarea>
      }
      <div class="row">
        <uploads.FileButton multiple={false} on.files={for file in value { read_file(file) }}>
          "Choose a file"
        </uploads.FileButton>
        <label>
          <input type="checkbox" checked={edit @options.is_discharge_positive}/>
          "Discharge is positive"
        </label>
        if @parsed.has_unclear_dates {
          <label>
            <input type="checkbox" checked={edit @options.is_month_first}/>"Month comes first"
          </label>
        }
      </div>
    </uploads.DropZone>
    if not @file_problem.is_empty() { <p class="alert danger" role="alert">{@file_problem}</p> }
    <div class="preview" role="status">
      if not @text.is_blank() { <Preview parsed={@parsed}/> }
    </div>
    <Buttons
      has_log={@parsed.log is not none}
      on.cancel={on.close()}
      on.replace={replace_own()}
      on.add={add_to_own()}
    />
  </dialog.AlertDialog>
}

// What the field would hold after this paste.
fn pasted_into(text: Str, event: TextEvent) -> Text {
  (start, end) = event.selection else (text.size, text.size)
  "{text[..start]}{event.text}{text[end..]}"
}

view Preview(parsed: Parsed) {
  if parsed.log is some(log) {
    <p class="found">{found(log)}</p>
    <p class="muted">{first_reading(log, parsed.headings)}</p>
    if parsed.headings?.is_doubtful == true {
      <p class="warning">
        "Those may not be the battery's own columns. If not, name the right ones “Battery voltage” "
        "and “Battery current”."
      </p>
    }
    if seems_reversed(log) {
      <p class="warning">
        "The voltage falls when this says it's charging. Try switching “Discharge is positive”."
      </p>
    }
  } else {
    <p class="danger">
      "No readings were found. A line should look like 2026-01-05 18:00, 12.41, -6.2"
    </p>
  }

  for left_out in parsed.newly_left_out {
    <p class="warning">
      "The clock went back on {words.written("%a %-d %b %Y", left_out.from)}, so both passes of the "
      "hour from {words.written("%R", left_out.from)} are left out: "
      "{left_out.lines.with_noun("line", "lines")}."
    </p>
  }

  if parsed.repeats > 0 {
    <p class="warning">
      "Left out for repeating an earlier time: {parsed.repeats.with_noun("line", "lines")}."
    </p>
  }

  if not parsed.skipped.is_empty() {
    <p class="warning">
      "Left out as unreadable: {parsed.skipped.size.with_noun("line", "lines")}."
    </p>
    <ul>
      for skipped in parsed.skipped[..min(parsed.skipped.size, 3)] {
        <li>"Line {skipped.line}: {skipped.problem.message}."</li>
      }
    </ul>
  }
}

fn found(log: Logbook) -> Text {
  step = log.usual_step() else return "1 reading, on {words.moment(log.start())}."
  pace = if step < 60 { words.tied("{step} s") } else { words.duration(step) }
  "{log.size().with_commas()} readings, usually {pace} apart: {words.dates(log.start(), log.end())}."
}

// This lets her see that the right columns were read, in the right units.
fn first_reading(log: Logbook, headings: Headings?) -> Text {
  (volts, amps) = (words.volts(log.readings[0].millivolts), words.amps(log.readings[0].milliamps))
  source = headings.map(it => ", from “{it.volts}” and “{it.amps}”") else ""
  "The first is {volts} and {amps}{source}."
}

view Buttons(has_log: Bool, on.cancel, on.replace, on.add) {
  <footer>
    <button class="ghost" on.click={on.cancel()}>"Cancel"</button>
    if own.log is not none {
      <button disabled={not has_log} on.click={on.replace()}>"Replace mine"</button>
    }
    <button class="primary" disabled={not has_log} on.click={on.add()}>
      if own.log is none { "Open" } else { "Add to mine" }
    </button>
  </footer>
}
