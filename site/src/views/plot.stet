// The lanes, and the pointer and keys that act on them.
import extra/gestures { Motion }
import ../chart/paths { bands }
import ../chart/viewport { round_time_across, step_across, time_across }
import ../rules/report { Report }
import ../rules/span { Span }
import ../state/looking
import ./lanes { ChargeLane, CurrentLane, Shading, VoltageLane }
import ./readout { Readout }

// What a drag does.
pub table Tool | label: Str {
  move         | "Move"
  measure      | "Measure"
}

// A measurement that's being made. It's kept only if it ends with the pointer lifted, or Enter.
pub data Ruler { start: Int, end: Int }

pub fn Ruler.span(self) -> Span? {
  if @start == @end { none } else { Span.between(@start, @end) }
}

pub view Plot(report: Report, tool: Tool, edit ruler: Ruler?) {
  var pointers = gestures.Pointers.new()
  var taps = gestures.Taps.new()

  // Where the readout is, as a share of the width.
  var cursor: F64? = none

  fn press(event: PointerEvent) {
    if event.button != 0 { return }
    @pointers.press(event)
    @cursor = event.x / event.width
    at = round_time_across(looking.shown, event.x / event.width)
    is_measuring = @pointers.count() == 1 and (tool == :measure or event.shift)
    @ruler = if is_measuring { Ruler { start: at, end: at } } else { none }
  }

  fn move(event: PointerEvent) {
    @cursor = event.x / event.width
    motion = @pointers.move(event) else return
    @cursor = none
    start = @ruler?.start else return follow(motion, event.width)
    @ruler = Ruler { start, end: round_time_across(looking.shown, event.x / event.width) }
  }

  fn lift(event: PointerEvent) {
    if @ruler.take() is some(dragged) { looking.measure(dragged.span()) }
    if @pointers.lift(event) and @taps.is_double(event) {
      looking.zoom(3.0, across: event.x / event.width)
    }
  }

  fn abandon() {
    @pointers = gestures.Pointers.new()
    @ruler = none
    @cursor = none
  }

  fn type_key(event: KeyEvent) {
    if event.key == "Escape" {
      if @ruler is none { looking.measure(none) }
      return abandon()
    }

    if event.key == "Enter" and not event.repeat { return start_or_end_ruler() }
    if event.shift and event.key is "ArrowLeft" | "ArrowRight" {
      event.prevent_default()
      direction = if event.key == "ArrowLeft" { -1 } else { 1 }
      return key_to(step_across(looking.shown, @cursor else 0.5, direction))
    }

    motion = gestures.key(event, 1.0, 1.0) else return
    if motion.dy != 0.0 { return }
    event.prevent_default()
    follow(motion, 1.0)
    key_to(0.5)
  }

  fn key_to(share: F64) {
    @cursor = share
    start = @ruler?.start else return
    @ruler = Ruler { start, end: round_time_across(looking.shown, share) }
  }

  fn start_or_end_ruler() {
    if @ruler.take() is some(ruled) { return looking.measure(ruled.span()) }
    share = @cursor else 0.5
    at = round_time_across(looking.shown, share)
    (@cursor, @ruler) = (share, Ruler { start: at, end: at })
  }

  <div
    class="plot"
    class.measuring={tool == :measure}
    role="application"
    aria-label="Charge, voltage and current"
    aria-describedby="plot-keys"
    tabindex="0"
    on.pointerdown={press(event)}
    on.pointermove={move(event)}
    on.pointerup={lift(event)}
    on.pointercancel={abandon()}
    on.pointerleave={if not event.touch { @cursor = none }}
    on.blur={abandon()}
    on.wheel={turn_wheel(event)}
    on.keydown={type_key(event)}
  >
    <Shading report={report} span={looking.shown}/>
    <ChargeLane report={report} span={looking.shown}/>
    <VoltageLane report={report} span={looking.shown}/>
    <CurrentLane report={report} span={looking.shown}/>
    <p id="plot-keys" class="keys">
      "Arrows move, + and − zoom, Shift+arrows read along, Enter starts or ends a measure"
    </p>
    if (@ruler?.span() else looking.measured) is some(span) {
      for i, band in bands([span], looking.shown) key i {
        <div class="ruler" style.left="{band.left}%" style.width="{band.width}%"></div>
      }
    }
    if @cursor is some(share) {
      <Readout report={report} span={looking.shown} at={time_across(looking.shown, share)}/>
    }
  </div>
}

fn follow(motion: Motion, width: F64) {
  looking.pan(-motion.dx / width)
  looking.zoom(motion.scale, across: motion.x / width)
}

// A plain turn of the wheel is left to scroll the page.
fn turn_wheel(event: PointerEvent) {
  motion = gestures.wheel(event)
  if motion.scale == 1.0 and motion.dx.abs() <= motion.dy.abs() { return }
  event.prevent_default()
  follow(motion, event.width)
}
