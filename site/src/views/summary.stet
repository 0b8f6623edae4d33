// The year's findings, in a sentence and four figures.
import ../rules/report { Report }
import ../rules/span { Span }
import ../words

pub view Summary(report: Report) {
  history = report.history
  span = Span.of_log(history.log)
  (dark_total, dark_note) = time_in_the_dark(report)

  <div class="summary">
    <hgroup>
      <h1>{headline(report)}</h1>
      <p>
        "{words.dates(span.from, span.to)}, from "
        {history.log.size().with_noun("reading", "readings")}
      </p>
    </hgroup>
    <dl class="figures">
      <div>
        <dt>"Usable capacity"</dt>
        if history.runs.last() is some(run) {
          <dd>{words.rounded_amp_hours(run.charge)}</dd>
          <dd>"at the last run, of {history.battery.label_amp_hours} on the label"</dd>
        } else {
          <dd>"Unknown"</dd>
          <dd>"no unbroken run from full to empty"</dd>
        }
      </div>
      <div>
        <dt>"Reached full on"</dt>
        <dd>{words.days(report.full_days.size)}</dd>
        <dd>"{report.spikes.size.with_noun("brief spike", "brief spikes")} ignored"</dd>
      </div>
      <div>
        <dt>"In the dark"</dt>
        <dd>{dark_total}</dd>
        <dd>{dark_note}</dd>
      </div>
      <div>
        <dt>"Uncertain for"</dt>
        <dd>{words.duration(report.doubts.sum(doubt => doubt.length()))}</dd>
        <dd>"{report.gaps.size.with_noun("gap", "gaps")} in the readings"</dd>
      </div>
    </dl>
  </div>
}

fn headline(report: Report) -> Text {
  count = report.blackouts.size
  if count == 0 { return "These readings show no blackout." }
  failed = "The lights failed {words.times(count)}"
  if not report.has_gauge { return "{failed}." }
  shown = report.blackouts.filter_map(blackout => report.gauge_at(blackout)).map(it => Int(it))
  (some(low), some(high)) = (shown.min(), shown.max()) else return "{failed}."
  (least, most) = (words.percent(low), words.percent(high))
  "{failed}, with the gauge reading {if least == most { least } else { "{least} to {most}" }}."
}

// The figure and the line beneath it. If the readings start or stop during a blackout, the total
// has only the part of it that was logged.
fn time_in_the_dark(report: Report) -> (Text, Text) {
  total = words.duration(report.blackouts.sum(it => it.dark(report.history).length()))
  unknown = report.blackouts.count(it => not (it.is_start_logged(report.history) and it.is_over))
  if unknown == 0 { return (total, "from empty until charging resumed") }
  least = if total == words.duration(0) { "Unknown" } else { "At least {total}" }
  are_starts_logged = report.blackouts.all(it => it.is_start_logged(report.history))
  verb = if are_starts_logged { "stop" } else { "start or stop" }
  (least, "the readings {verb} during {words.tied(unknown.with_noun("blackout", "blackouts"))}")
}
