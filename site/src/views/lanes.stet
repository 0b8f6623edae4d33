// The chart's three lanes, which share their times.
import ../chart/paths { Frame, bands }
import ../chart/ticks { Axis }
import ../chart/traces { Trace, extent, find_replay_traces, find_traces, is_daily }
import ../rules/report { Report }
import ../rules/span { Span }
import ../state/planning
import ../words

const percent_axis = Axis { low: -3.0, high: 105.0, marks: [0.0, 25.0, 50.0, 75.0, 100.0] }

pub view ChargeLane(report: Report, span: Span) {
  frame = Frame { span, axis: percent_axis }
  charge = find_traces(report, :charge, span)
  (certain, uncertain) =
    (charge.filter(it => not it.is_uncertain), charge.filter(it => it.is_uncertain))
  fulls = report.full_days.map(index => (report.time_of(index), 100.0))
  title = if is_daily(span) { "Charge, from each day's low to its high" } else { "Charge" }

  <Lane axis={frame.axis} title={title} unit="%" class="tall">
    <path class="charge-area" d={frame.area(certain, it => it.low, _ => 0.0)}/>
    <path class="charge-range" d={frame.area(certain, it => it.high, it => it.low)}/>
    <path class="gauge" d={frame.line(find_traces(report, :gauge, span), it => it.low)}/>
    if planning.plan.adds_or_cuts() {
      replay = find_replay_traces(report, planning.levels, span)
      <path class="replay" d={frame.line(replay, it => it.low)}/>
    }
    <path class="charge" d={frame.line(certain, it => it.low)}/>
    <path class="charge-guess" d={frame.line(uncertain, it => it.low)}/>
    <path class="fulls" class.small={is_daily(span)} d={frame.dots(fulls)}/>
  </Lane>
}

pub view VoltageLane(report: Report, span: Span) {
  battery = report.history.battery
  (empty, full) = (F64(battery.empty_millivolts) / 1000.0, F64(battery.full_millivolts) / 1000.0)
  volts = find_traces(report, :volts, span)
  frame = frame_around(span, volts, empty, full)
  spikes = report.spikes
    .map(index => report.history.log.readings[index])
    .map(reading => (Int(reading.at), F64(reading.millivolts) / 1000.0))

  <Lane axis={frame.axis} title="Voltage" unit=" V">
    <path class="limit" d="M0,{frame.axis.down(full)}H100M0,{frame.axis.down(empty)}H100"/>
    <path
      class="volts"
      class.range={is_daily(span)}
      d={frame.area(volts, it => it.high, it => it.low)}
    />
    if not is_daily(span) {
      <path class="spikes" d={frame.dots(spikes)}/>
      <path class="spike-centers" d={frame.dots(spikes)}/>
    }
  </Lane>
}

pub view CurrentLane(report: Report, span: Span) {
  amps = find_traces(report, :amps, span)
  frame = frame_around(span, amps, 0.0, 0.0)
  title = if is_daily(span) { "Current, at each day's peaks" } else { "Current" }

  <Lane axis={frame.axis} title={title} unit=" A">
    <path class="into" d={frame.area(amps, it => max(it.high, 0.0), _ => 0.0)}/>
    <path class="out" d={frame.area(amps, it => min(it.low, 0.0), _ => 0.0)}/>
  </Lane>
}

fn frame_around(span: Span, traces: [Trace], low: F64, high: F64) -> Frame {
  (least, most) = extent(traces, low, high)
  Frame { span, axis: Axis.around(least, most) }
}

view Lane(axis: Axis, title: Str, unit: Str, children: view(), ...div) {
  <div class="lane" ...>
    <span class="lane-title">{title}</span>
    for i, mark in axis.marks key i {
      <div class="rule" style.top="{axis.down(mark)}%">
        <span>{words.tied("{words.number(mark, 1).replace(".0", "")}{unit}")}</span>
      </div>
    }
    <svg viewBox="0 0 100 100" preserveAspectRatio="none" aria-hidden="true">children()</svg>
  </div>
}

// Shades the times that were dark, uncertain or not logged.
pub view Shading(report: Report, span: Span) {
  <Bands spans={report.doubts} span={span} kind="doubt"/>
  <Bands spans={report.gaps} span={span} kind="gap"/>
  <Bands spans={report.blackouts.map(it => it.dark(report.history))} span={span} kind="outage"/>
}

view Bands(spans: [Span], span: Span, kind: Literal) {
  for i, band in bands(spans, span) key i {
    <div class="band {kind}" style.left="{band.left}%" style.width="{band.width}%">
      if band.width > 12.0 and kind == "gap" { <span>"No readings"</span> }
      if band.width > 12.0 and kind == "doubt" { <span>"Uncertain"</span> }
      if band.width > 12.0 and kind == "outage" { <span>"Blackout"</span> }
    </div>
  }
}
