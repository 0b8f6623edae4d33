// What the owner is looking at.
import ../chart/viewport { Period, Viewport }
import ../rules/logbook { Logbook }
import ../rules/span { Span }
import ./cabin

pub var viewport = Viewport.of(cabin.report.history.log)
pub live shown = @viewport.shown

// The stretch that she has dragged across, to measure it.
pub var measured: Span? = none

pub fn start_over(log: Logbook) {
  @viewport = Viewport.of(log)
  @measured = none
}

pub fn measure(span: Span?) { @measured = span }

pub fn show_period(period: Period) { @viewport.show_period(period, @shown.middle()) }
pub fn step(direction: Int) { @viewport.step(direction) }
pub fn zoom(scale: F64, across: F64 = 0.5) { @viewport.zoom(scale, across: across) }
pub fn pan(share: F64) { @viewport.pan(share) }
