// The top bar, which chooses the readings.
import icons { Icon }
import ../state/shelf
import ./paste { PasteDialog }

pub view Bar() {
  var is_pasting = false

  <header class="bar">
    <span class="wordmark"><img src="/cabin.svg" alt=""/>"Cabin Battery Year"</span>
    if shelf.own is none {
      <span class="badge">"Sample year"</span>
    } else {
      <div class="segmented" role="group" aria-label="Readings">
        <button aria-pressed={not shelf.is_sample} on.click={shelf.open_own()}>
          "My readings"
        </button>
        <button aria-pressed={shelf.is_sample} on.click={shelf.open_sample()}>"Sample year"</button>
      </div>
    }
    <button class="primary" on.click={@is_pasting = true}>
      <Icon name={icons.clipboard_paste}/>"Paste readings"
    </button>
  </header>
  if @is_pasting { <PasteDialog on.close={@is_pasting = false}/> }
}
