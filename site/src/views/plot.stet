// The lanes, and the pointer and keys that act on them.
import extra/gestures { Motion }
import ../chart/viewport { time_across }
import ../rules/report { Report }
import ../state/looking
import ./lanes { ChargeLane, CurrentLane, Shading, VoltageLane }
import ./readout { Readout }

pub view Plot(report: Report) {
  var pointers = gestures.Pointers.new()
  var taps = gestures.Taps.new()

  // Where the readout is, as a share of the width.
  var cursor: F64? = none

  fn press(event: PointerEvent) {
    if event.button != 0 { return }
    @pointers.press(event)
    @cursor = event.x / event.width
  }

  fn move(event: PointerEvent) {
    @cursor = event.x / event.width
    motion = @pointers.move(event) else return
    @cursor = none
    follow(motion, event.width)
  }

  fn lift(event: PointerEvent) {
    if @pointers.lift(event) and @taps.is_double(event) {
      looking.zoom(3.0, across: event.x / event.width)
    }
  }

  fn type_key(event: KeyEvent) {
    motion = gestures.key(event, 1.0, 1.0) else return
    if motion.dy != 0.0 { return }
    event.prevent_default()
    follow(motion, 1.0)
    @cursor = 0.5
  }

  <div
    class="plot"
    role="application"
    aria-label="Charge, voltage and current. The arrow keys move it, and plus and minus zoom."
    tabindex="0"
    on.pointerdown={press(event)}
    on.pointermove={move(event)}
    on.pointerup={lift(event)}
    on.pointercancel={
      @pointers.cancel(event)
      @cursor = none
    }
    on.pointerleave={if not event.touch { @cursor = none }}
    on.blur={@cursor = none}
    on.wheel={turn_wheel(event)}
    on.keydown={type_key(event)}
  >
    <Shading report={report} span={looking.shown}/>
    <ChargeLane report={report} span={looking.shown}/>
    <VoltageLane report={report} span={looking.shown}/>
    <CurrentLane report={report} span={looking.shown}/>
    if @cursor is some(share) {
      <Readout report={report} span={looking.shown} at={time_across(looking.shown, share)}/>
    }
  </div>
}

fn follow(motion: Motion, width: F64) {
  looking.pan(-motion.dx / width)
  looking.zoom(motion.scale, across: motion.x / width)
}

// A plain turn of the wheel is left to scroll the page.
fn turn_wheel(event: PointerEvent) {
  motion = gestures.wheel(event)
  if motion.scale == 1.0 and motion.dx.abs() <= motion.dy.abs() { return }
  event.prevent_default()
  follow(motion, event.width)
}
