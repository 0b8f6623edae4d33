// The list of blackouts, and the story of the one that's chosen.
import icons { Icon }
import ../advice
import ../captions { gauge_name }
import ../rules/blackouts { Blackout }
import ../rules/report { Report }
import ../state/looking
import ../state/planning
import ../story
import ../words
import ./days { DayBars }

pub view Blackouts(report: Report) {
  <aside class="panel" id="blackouts" aria-label="Blackouts" tabindex="-1">
    <div class="scroller">
      if looking.chosen is some(position) {
        <Story report={report} position={position}/>
      } else {
        <BlackoutList report={report}/>
      }
    </div>
  </aside>
}

view BlackoutList(report: Report) {
  <h2>"Blackouts"</h2>
  if report.blackouts.is_empty() {
    volts = words.volts(report.history.battery.empty_millivolts)
    <p class="muted">
      "None were found. If the lights did fail, raise the empty voltage from {volts} under Battery."
    </p>
  } else {
    <p class="muted">"Choose one to see what led to it."</p>
    <ol>
      for position, blackout in report.blackouts {
        at = words.moment(report.time_of(blackout.empty))
        <li>
          <button class="plain" aria-label="Blackout of {at}" on.click={looking.choose(position)}>
            <span><b>{story.main_cause(report, blackout)}</b><small>{at}</small></span>
            if report.gauge_at(blackout) is some(level) {
              <span class="shown">
                <b>{words.percent(level)}</b><small>{gauge_name(report).lower_ascii()}</small>
              </span>
            }
          </button>
        </li>
      }
    </ol>
  }
}

view Story(report: Report, position: Size) {
  blackout = report.blackouts[position]

  <nav aria-label="Other blackouts">
    <button class="ghost small" on.click={looking.close_story()}>
      <Icon name={icons.list}/>"All blackouts"
    </button>
    <small class="end muted">"{position + 1} of {report.blackouts.size}"</small>
    <button
      class="ghost icon small"
      aria-label="Previous blackout"
      disabled={position == 0}
      on.click={looking.choose(position - 1)}
    >
      <Icon name={icons.chevron_left}/>
    </button>
    <button
      class="ghost icon small"
      aria-label="Next blackout"
      disabled={position + 1 == report.blackouts.size}
      on.click={looking.choose(position + 1)}
    >
      <Icon name={icons.chevron_right}/>
    </button>
  </nav>
  <article class="story">
    <h2>{words.moment(report.time_of(blackout.empty))}</h2>
    <Cells report={report} blackout={blackout}/>
    <p>{story.opening(report, blackout)}</p>
    <ul>
      for reason in story.reasons(report, blackout) key reason.title {
        <li><b>"{reason.title}. "</b>{reason.detail}</li>
      }
    </ul>
    if story.spike_note(report, blackout) is some(note) { <p>{note}</p> }
    <p>{story.ending(report, blackout)}</p>
    <div class="verdict">
      <b>"What if: "</b>
      {advice.in_story(planning.verdicts[position], planning.plan, report.history.battery)}
    </div>
    <DayBars history={report.history} lead_up={blackout.lead_up(report.history)}/>
    <div class="row">
      <button
        class="small"
        on.click={
          looking.choose(position)
          show_chart()
        }
      >
        "Show the lead-up"
      </button>
      <button
        class="small"
        on.click={
          looking.show_last_hours(blackout)
          show_chart()
        }
      >
        "Show the last hours"
      </button>
    </div>
  </article>
}

// On a phone, the chart is above the story and out of sight.
fn show_chart() { Window.scroll_into_view("timeline") }

// What the gauge said, beside the truth.
view Cells(report: Report, blackout: Blackout) {
  <div class="cells">
    if report.gauge_at(blackout) is some(level) {
      <span>
        <i class="cell" style.--level={F64(level) / 10_000.0}></i>
        "{gauge_name(report)} {words.percent(level)}"
      </span>
    }
    <span><i class="cell flat"></i>"Really empty"</span>
  </div>
}
