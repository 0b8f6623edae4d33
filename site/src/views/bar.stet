// The top bar, which chooses the readings.
import browser
import icons { Icon }
import widgets/dialog
import widgets/menus
import ../state/cabin
import ../state/own
import ../state/shelf
import ../text/write { write_history }
import ./paste { PasteDialog }
import ./settings { SettingsDialog }

pub view Bar() {
  var is_pasting = false
  var is_adjusting = false

  <header class="bar">
    <span class="wordmark"><img src="/cabin.svg" alt=""/>"Cabin Battery Year"</span>
    <Source/>
    <button class="ghost" on.click={@is_adjusting = true}>
      <Icon name={icons.sliders_horizontal}/>"Battery"
    </button>
    <button class="primary" on.click={@is_pasting = true}>
      <Icon name={icons.clipboard_paste}/>"Paste readings"
    </button>
    <menus.Menu aria-label="More" class="ghost icon">
      view label() { <Icon name={icons.ellipsis}/> }
      <menus.MenuItem on.click={download()}>"Download with the true charge"</menus.MenuItem>
      if own.log is not none {
        <menus.MenuItem on.click={forget()}>"Forget my readings"</menus.MenuItem>
      }
    </menus.Menu>
  </header>
  if @is_pasting { <PasteDialog on.close={@is_pasting = false}/> }
  if @is_adjusting {
    <SettingsDialog current={cabin.report.history.battery} on.close={@is_adjusting = false}/>
  }
}

view Source() {
  if own.log is none {
    <span class="badge">"Sample year"</span>
  } else {
    <div class="segmented" role="group" aria-label="Readings">
      <button aria-pressed={not shelf.is_sample} on.click={shelf.open_own()}>"My readings"</button>
      <button aria-pressed={shelf.is_sample} on.click={shelf.open_sample()}>"Sample year"</button>
    </div>
  }
}

fn download() {
  Files.download(File([write_history(cabin.report.history)], "battery-year.csv"))
}

action forget() {
  skip if running

  detail = "They'll be removed from this browser."
  if await dialog.confirm(
    "Forget your readings?",
    detail: detail,
    accept: "Forget",
    is_destructive: true,
  ) {
    own.forget()
  }
}
