// The whole log at a glance, which also chooses the days that the chart shows.
import icons { Icon }
import ../chart/carpet { rows, shades, weave }
import ../chart/paths { bands }
import ../chart/ticks { across, time_ticks }
import ../chart/viewport { time_across }
import ../rules/logbook { day }
import ../rules/report { Report }
import ../rules/span { Span, midnight_before }
import ../state/looking
import ../words

pub view Overview(report: Report) {
  live bounds = looking.viewport.bounds

  // The first day and the last of a drag, as their midnights.
  var drag: (Int, Int)? = none

  fn day_under(event: PointerEvent) -> Int {
    midnight_before(min(time_across(@bounds, event.x / event.width), @bounds.to - 1))
  }

  fn lift() {
    (first, last) = @drag.take() else return
    if first == last {
      looking.show_around(first + day / 2)
    } else {
      looking.show(days_between(first, last))
    }
  }

  <section class="overview" aria-label="Overview">
    <Pins report={report} bounds={@bounds}/>
    <div
      class="carpet"
      on.pointerdown={if event.button == 0 { @drag = (day_under(event), day_under(event)) }}
      on.pointermove={if @drag is some((first, _)) { @drag = (first, day_under(event)) }}
      on.pointerup={lift()}
      on.pointercancel={@drag = none}
    >
      <Carpet report={report} bounds={@bounds}/>
      framed = @drag.map(((first, last)) => days_between(first, last)) else looking.shown
      if framed != @bounds {
        for i, band in bands([framed], @bounds) key i {
          <div class="frame" style.left="{band.left}%" style.width="{band.width}%"></div>
        }
      }
    </div>
    <div class="hours" aria-hidden="true">
      <span>"00:00"</span><span>"Noon"</span><span>"24:00"</span>
    </div>
    <div class="months" aria-hidden="true">
      if @bounds.length() > 5 * day {
        for tick in time_ticks(@bounds) {
          <span style.left="{across(@bounds, tick.at)}%">{tick.label}</span>
        }
      } else {
        for today in @bounds.days() key today.from {
          <span style.left="{across(@bounds, today.from)}%">
            {words.written("%a %-d", today.from)}
          </span>
        }
      }
    </div>
    <p class="caption">
      <span>"Each column is a day. Click or drag to look closer."</span>
      <span class="scale">
        <span><i class="key dark-hours"></i>"Blackout"</span>
        <span><i class="key unsure"></i>"Uncertain"</span>
        <span>"Empty" <i class="ramp"></i> "Full"</span>
      </span>
    </p>
  </section>
}

fn days_between(a: Int, b: Int) -> Span { Span { from: min(a, b), to: max(a, b) + day } }

view Carpet(report: Report, bounds: Span) {
  <svg
    viewBox="0 0 {bounds.length() / day} {rows}"
    preserveAspectRatio="none"
    role="img"
    aria-label="The true charge for each half hour of each day"
  >
    for i, layer in weave(report, bounds) key i {
      match layer.tone {
        :shade(shade) => <path
          class="shade"
          style.--share={F64(shade) / F64(shades - 1)}
          d={layer.outline}
        />
        :uncertain => <path class="unsure" d={layer.outline}/>
        :blackout => <path class="dark-hours" d={layer.outline}/>
      }
    }
  </svg>
}

// Blackouts too close to have a pin each share one, which goes through them in turn.
data Pin { key first: Size, count: Size, left: F64 }

fn find_pins(report: Report, bounds: Span) -> List<Pin> {
  var pins = List<Pin>()
  for position, blackout in report.blackouts {
    left = across(bounds, midnight_before(report.time_of(blackout.empty)) + day / 2)
    if pins.last() is some(last) and left - last.left < 2.5 {
      pins[pins.size - 1].count += 1
    } else {
      pins.push(Pin { first: position, count: 1, left })
    }
  }

  pins
}

view Pins(report: Report, bounds: Span) {
  <div class="pins">
    for pin in find_pins(report, bounds) {
      offset = looking.chosen.map(it => it - pin.first) else -1
      is_chosen = 0 <= offset < pin.count
      date = words.date(report.time_of(report.blackouts[pin.first].empty))
      <button
        class="plain"
        style.left="{pin.left}%"
        aria-label={
          if pin.count == 1 { "Blackout on {date}" } else { "{pin.count} blackouts from {date}" }
        }
        aria-pressed={is_chosen}
        on.click={looking.choose(pin.first + if is_chosen { (offset + 1) % pin.count } else { 0 })}
      >
        if pin.count == 1 { <Icon name={icons.lightbulb_off}/> } else { "{pin.count}" }
      </button>
    }
  </div>
}
