// The chart, with the controls that move it.
import icons { Icon }
import ../captions { gauge_name }
import ../chart/ticks { across, time_ticks }
import ../chart/viewport { Period, Viewport }
import ../rules/logbook { day }
import ../rules/report { Report }
import ../state/looking
import ../state/planning
import ../words
import ./meter { Meter }
import ./plot { Plot, Ruler, Tool }

pub view Timeline(report: Report) {
  var tool = Tool.move
  var ruler: Ruler? = none

  <section class="panel timeline" id="timeline" aria-label="Chart">
    <header>
      <Stepper/>
      <Zoomer/>
    </header>
    if report.full_days.is_empty() {
      <p class="alert warning">
        "No full charge was found, so the charge is only a guess. If the battery did fill up, "
        "check the full voltage and the tapered current under Battery."
      </p>
    }
    <Plot report={report} tool={@tool} ruler={edit @ruler}/>
    <div class="ticks" aria-hidden="true">
      for tick in time_ticks(looking.shown) if across(looking.shown, tick.at) < 96.0 {
        <span style.left="{across(looking.shown, tick.at)}%">{tick.label}</span>
      }
    </div>
    <footer>
      <Legend report={report}/>
      <div class="segmented" role="group" aria-label="What a drag does">
        for choice in Tool.all {
          <button class="small" aria-pressed={@tool == choice} on.click={@tool = choice}>
            <Icon name={if choice == :move { icons.hand } else { icons.ruler }}/>{choice.label}
          </button>
        }
      </div>
    </footer>
    <Meter report={report} measured={@ruler?.span() else looking.measured} tool={@tool}/>
  </section>
}

view Stepper() {
  <div class="stepper">
    <button
      class="ghost icon"
      aria-label="Earlier"
      disabled={not looking.viewport.can_step(-1)}
      on.click={looking.step(-1)}
    >
      <Icon name={icons.chevron_left}/>
    </button>
    <button
      class="ghost icon"
      aria-label="Later"
      disabled={not looking.viewport.can_step(1)}
      on.click={looking.step(1)}
    >
      <Icon name={icons.chevron_right}/>
    </button>
    <h2>{title(looking.viewport)}</h2>
  </div>
}

view Zoomer() {
  current = looking.viewport.period()

  <div class="zoomer">
    <div class="segmented" role="group" aria-label="Period">
      for period in Period.all {
        <button aria-pressed={current == period} on.click={looking.show_period(period)}>
          {period.label}
        </button>
      }
    </div>
    <button class="ghost icon wide-only" aria-label="Zoom out" on.click={looking.zoom(0.5)}>
      <Icon name={icons.zoom_out}/>
    </button>
    <button class="ghost icon wide-only" aria-label="Zoom in" on.click={looking.zoom(2.0)}>
      <Icon name={icons.zoom_in}/>
    </button>
  </div>
}

fn title(viewport: Viewport) -> Text {
  (from, to) = (viewport.shown.from, viewport.shown.to)
  match viewport.period() {
    some(:evening) => words.written("Evening of %a %-d %b %Y", from)
    some(:day) => words.written("%A %-d %B %Y", from)
    some(:month) => words.written("%B %Y", from)
    _ if to - from < 2 * day => "{words.short_moment(from)} to {words.short_moment(to)}"
    _ => words.dates(from, to - 1)
  }
}

view Legend(report: Report) {
  <ul class="legend" aria-label="Legend">
    <li><i class="key charge"></i>"True charge"</li>
    if planning.plan.adds_or_cuts() { <li><i class="key replay"></i>"What if"</li> }
    <li>
      <i class="key gauge"></i>{gauge_name(report)}
    </li>
    <li><i class="key full"></i>"Full point"</li>
    <li><i class="key spike"></i>"Spike, ignored"</li>
    <li><i class="key doubt"></i>"Uncertain"</li>
    <li><i class="key outage"></i>"Blackout"</li>
  </ul>
}
