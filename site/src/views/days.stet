// The energy in and out on each of the last days before a blackout.
import markup
import ../rules/energy { measure }
import ../rules/history { History }
import ../rules/logbook { day }
import ../rules/span { Span, midnight_before }
import ../words

const days_shown = 7

pub view DayBars(history: History, lead_up: Span) {
  first =
    max(midnight_before(lead_up.to) - (days_shown - 1) * day, midnight_before(history.log.start()))

  // The last day ends at the blackout, so that it leaves out the charging that came after.
  days =
    Span.between(first, lead_up.to).days().map(it => Span.between(it.from, min(it.to, lead_up.to)))
  flows = days.map(span => measure(history, span))
  tallest =
    flows.map(flow => max(flow.into.watt_hours(), flow.out.watt_hours())).max_by(it => it) else 0.0

  <figure>
    <figcaption>
      "Each day up to it: " <i class="key into"></i>"in " <i class="key out"></i>"out"
    </figcaption>
    <div class="days">
      for i, flow in flows key i {
        (into, out) = (flow.into.watt_hours(), flow.out.watt_hours())
        name = words.written("%a %-d", days[i].from)
        is_partial = flow.seconds * 10 < days[i].length() * 9
        label = "{name}: {words.energy(into)} in, {words.energy(out)} out{if is_partial { ", partly logged" } else { "" }}"
        <div
          class="day"
          class.partial={is_partial}
          role="img"
          aria-label={label}
          data-tip={markup.attribute_text(label)}
        >
          <i class="into" style.height="{(into / max(tallest, 1.0) * 100.0).round()}%"></i>
          <i class="out" style.height="{(out / max(tallest, 1.0) * 100.0).round()}%"></i>
          <span>{name}</span>
        </div>
      }
    </div>
  </figure>
}
