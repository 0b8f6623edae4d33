// The reading under the pointer.
import ../chart/ticks { across }
import ../rules/marks { is_found_full }
import ../rules/report { Report }
import ../rules/span { Span }
import ../state/planning
import ../words

pub view Readout(report: Report, span: Span, at: Int) {
  index = report.history.reading_at(at)
  time = index.map(it => report.time_of(it)) else at
  left = across(span, time).clamp(0.0, 100.0)

  <div class="cursor" style.left="{left}%"></div>
  <div class="readout" class.flipped={left > 50.0} style.--at="{left}%" role="status">
    <strong>{words.moment(time)}</strong>
    if index is some(found) {
      <Values report={report} index={found}/>
    } else {
      <p>"No readings"</p>
    }
  </div>
}

view Values(report: Report, index: Size) {
  reading = report.history.log.readings[index]

  <dl>
    <dt><i class="key charge"></i>"True charge"</dt>
    <dd>{charge_at(report, index)}</dd>
    if planning.plan.adds_or_cuts() and planning.levels[index] is some(replayed) {
      <dt><i class="key replay"></i>"What if"</dt>
      <dd>{words.percent(replayed)}</dd>
    }
    if report.gauge[index] is some(level) {
      <dt><i class="key gauge"></i>{gauge_name(report)}</dt>
      <dd>{words.percent(level)}</dd>
    }
    <dt>"Voltage"</dt>
    <dd>{words.volts(reading.millivolts)}</dd>
    <dt>"Current"</dt>
    <dd>{words.amps(reading.milliamps, places: 1)}</dd>
  </dl>
  if remark(report, index) is some(text) { <p>{text}</p> }
}

pub fn gauge_name(report: Report) -> Str {
  if report.has_gauge { "Gauge" } else { "Plain count" }
}

pub fn charge_at(report: Report, index: Size) -> Text {
  percent = words.percent(report.history.estimates[index].level)
  if report.history.uncertain[index] { "{percent}?" } else { percent }
}

fn remark(report: Report, index: Size) -> Text? {
  history = report.history
  if history.uncertain[index] { return "Uncertain until the next full point" }
  if history.marks[index] == :full {
    if not is_found_full(history.log, history.battery, index) { return "Full: you said so" }
    return "Full: the voltage held as the current tapered"
  }

  if history.marks[index] == :empty { return "Empty" }
  if report.spikes.has(index) { return "A spike, too brief to count as full" }
  points = F64(history.estimates[index].correction) / 100.0
  if points.abs() < 0.05 { return none }
  amount = words.tied("{points.abs().to_fixed(1)} points")
  "Count corrected {if points > 0.0 { "up" } else { "down" }} by {amount}"
}
