// What the owner is looking at.
import ../chart/viewport { Period, Viewport }
import ../rules/blackouts { Blackout }
import ../rules/logbook { Logbook, day, hour }
import ../rules/span { Span }
import ./cabin

pub var viewport = Viewport.of(cabin.report.history.log)
pub live shown = @viewport.shown

// The stretch that she has dragged across, to measure it.
pub var measured: Span? = none

// The blackout whose story is open is known by its time, since new settings may change the list.
var chosen_time: Int? = none

pub live chosen =
  cabin.report.blackouts.find_where(it => cabin.report.time_of(it.empty) == @chosen_time)

pub fn start_over(log: Logbook) {
  @viewport = Viewport.of(log)
  @measured = none
  @chosen_time = none
}

pub fn measure(span: Span?) { @measured = span }

// Opens a blackout's story, and shows all that led up to it.
pub fn choose(position: Size) {
  blackout = cabin.report.blackouts.get(position) else return
  lead_up = blackout.lead_up(cabin.report.history)
  margin = lead_up.length() / 12 + 2 * hour
  @chosen_time = lead_up.to

  // The days before a gap are part of the story too.
  context = if blackout.origin == :gap { 3 * day } else { margin }
  @viewport.show(Span.between(lead_up.from - context, lead_up.to + 2 * margin))
}

pub fn close_story() { @chosen_time = none }

pub fn show_last_hours(blackout: Blackout) {
  at = cabin.report.time_of(blackout.empty)
  @viewport.show(Span.between(at - 6 * hour, at + 2 * hour))
}

// A period closes in on the measurement or the blackout if one is in view, or else on the middle.
pub fn show_period(period: Period) {
  focus = [@measured?.middle(), @chosen_time].filter_map(it => it).first_where(at => @shown.has(at))
  at = focus else @shown.middle()
  @viewport.show_period(period, at)
}

pub fn show(span: Span) { @viewport.show(span) }

// Goes to another day without changing the zoom, unless there's nowhere to go but closer in.
pub fn show_around(at: Int) {
  half = @shown.length() / 2
  match @viewport.period() {
    some(:everything) => @viewport.show_period(if half > 7 * day { :week } else { :day }, at)
    some(period) => @viewport.show_period(period, at)
    none => @viewport.show(Span.between(at - half, at + half))
  }
}

pub fn step(direction: Int) { @viewport.step(direction) }
pub fn zoom(scale: F64, across: F64 = 0.5) { @viewport.zoom(scale, across: across) }
pub fn pan(share: F64) { @viewport.pan(share) }
