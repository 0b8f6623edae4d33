// The reading under the pointer.
import ../captions { charge_at, gauge_name, remark }
import ../chart/ticks { across }
import ../rules/report { Report }
import ../rules/span { Span }
import ../state/planning
import ../words

pub view Readout(report: Report, span: Span, at: Int) {
  index = report.history.reading_at(at)
  time = index.map(it => report.time_of(it)) else at
  left = across(span, time).clamp(0.0, 100.0)

  <div class="cursor" style.left="{left}%"></div>
  <div class="readout" class.flipped={left > 50.0} style.--at="{left}%" role="status">
    <strong>{words.moment(time)}</strong>
    if index is some(found) {
      <Values report={report} index={found}/>
    } else {
      <p>"No readings"</p>
    }
  </div>
}

view Values(report: Report, index: Size) {
  reading = report.history.log.readings[index]

  <dl>
    <dt><i class="key charge"></i>"True charge"</dt>
    <dd>{charge_at(report, index)}</dd>
    if planning.plan.adds_or_cuts() and planning.levels[index] is some(replayed) {
      <dt><i class="key replay"></i>"What if"</dt>
      <dd>{words.percent(replayed)}</dd>
    }
    if report.gauge[index] is some(level) {
      <dt><i class="key gauge"></i>{gauge_name(report)}</dt>
      <dd>{words.percent(level)}</dd>
    }
    <dt>"Voltage"</dt>
    <dd>{words.volts(reading.millivolts)}</dd>
    <dt>"Current"</dt>
    <dd>{words.amps(reading.milliamps, places: 1)}</dd>
  </dl>
  if remark(report, index) is some(text) { <p>{text}</p> }
}
