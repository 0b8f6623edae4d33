// The energy in and out, over what she has measured or else over all that's in view.
import ../captions { charge_at }
import ../rules/energy { Amount, measure }
import ../rules/report { Report }
import ../rules/span { Span }
import ../state/looking
import ../words
import ./plot { Tool }

pub view Meter(report: Report, measured: Span?, tool: Tool) {
  span = measured else looking.shown
  flow = measure(report.history, span)
  missing = span.length() - flow.seconds

  <dl class="meter" class.measured={measured is not none}>
    <div class="when">
      if measured is none {
        <dt>"In view"</dt>
        <dd>{words.duration(span.length())}</dd>
        <dd>
          if tool == :measure { "Drag across the chart" } else { "Choose Measure for a part of it" }
        </dd>
      } else {
        <dt>"Measured" <button class="link" on.click={looking.measure(none)}>"Clear"</button></dt>
        <dd>{words.duration(span.length())}</dd>
        <dd>"{words.short_moment(span.from)} to {words.short_moment(span.to)}"</dd>
      }
    </div>
    <Side amount={flow.into} label="Energy in" kind="into"/>
    <Side amount={flow.out} label="Energy out" kind="out"/>
    <div>
      <dt>"Net"</dt>
      <dd>
        "{if flow.net_watt_hours() >= 0.5 { "+" } else { "" }}{words.energy(flow.net_watt_hours())}"
      </dd>
      if missing >= 60 {
        <dd class="warning">"{words.duration(missing)} not logged"</dd>
      } else if change(report, span) is some(text) {
        <dd>{text}</dd>
      }
    </div>
  </dl>
}

view Side(amount: Amount, label: Str, kind: Literal) {
  <div>
    <dt><i class="key {kind}"></i>{label}</dt>
    <dd>{words.energy(amount.watt_hours())}</dd>
    <dd>{words.rounded_amp_hours(amount.milliamp_seconds)}</dd>
  </div>
}

fn change(report: Report, span: Span) -> Text? {
  (first, last) = (try report.history.reading_at(span.from), try report.history.reading_at(span.to))
  "Charge {charge_at(report, first)} → {charge_at(report, last)}"
}
