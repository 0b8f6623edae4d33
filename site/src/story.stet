// Tells a blackout's story in sentences.
import ./rules/blackouts { Blackout }
import ./rules/causes { Cause, last_days }
import ./rules/energy { measure }
import ./rules/logbook { day }
import ./rules/report { Report }
import ./words

table title(cause: Cause) -> Str {
  :missing_readings    => "Readings are missing"
  :no_full_charge_yet  => "No full charge yet"
  :not_recovered(_)    => "Never recovered"
  :heavy_use(_, _)     => "Heavy use"
  :weak_charging(_, _) => "Little sun"
  :long_slide(_)       => "A long slide"
  :small_capacity(_)   => "Smaller than its label"
}

pub fn main_cause(report: Report, blackout: Blackout) -> Text {
  report.causes(blackout).first().map(cause => Text(title(cause))) else "More went out than came in"
}

pub fn opening(report: Report, blackout: Blackout) -> Text {
  lead_up = blackout.lead_up(report.history)
  flow = measure(report.history, lead_up)
  start = match blackout.origin {
    :full_point => "It was last full"
    :gap => "The readings resumed"
    :start_of_log => "The readings began"
  }

  "{start} {words.duration(lead_up.length())} earlier. "
    + "From then, {words.energy(flow.into.watt_hours())} went in and {words.energy(flow.out.watt_hours())} came out."
}

pub data Reason { title: Text, detail: Text }

pub fn reasons(report: Report, blackout: Blackout) -> List<Reason> {
  days = last_days(blackout.lead_up(report.history)).length() / day
  recently = if days == 1 {
    "the last {words.tied("24 hours")}"
  } else {
    "the last {words.days(days)}"
  }

  // No gap or full point lies inside a lead-up, so it's all as certain as its end.
  is_uncertain = report.history.uncertain[blackout.empty]
  report.causes(blackout)
    .map(cause => Reason { title: title(cause), detail: detail(cause, recently, is_uncertain) })
}

fn detail(cause: Cause, recently: Str, is_uncertain: Bool) -> Text {
  match cause {
    :missing_readings | :no_full_charge_yet =>
      "There's no unbroken record back to a full charge, so this gives no capacity."
    :not_recovered(peak) => {
      caveat = if is_uncertain { ", though that's uncertain" } else { "" }
      "After the last blackout it got back to only about {words.percent(peak)}{caveat}."
    }
    :heavy_use(recent, usual) => "Over {recently} it gave {compared(recent, usual)}."
    :weak_charging(recent, usual) => "Over {recently} it got {compared(recent, usual)}."
    :long_slide(days) => "It went {words.days(days)} without a full charge."
    :small_capacity(percent) => "It was empty after giving {percent}% of what the label says."
  }
}

fn compared(recent: Int, usual: Int) -> Text {
  "{words.energy(F64(recent))} a day, against the usual {words.energy(F64(usual))}"
}

pub fn spike_note(report: Report, blackout: Blackout) -> Text? {
  count = report.spikes.count(index => blackout.since < index < blackout.empty)
  if count == 0 { return none }
  "The voltage spiked {words.times(count)} on the way down, which a gauge can mistake for a full battery."
}

pub fn ending(report: Report, blackout: Blackout) -> Text {
  length = words.duration(blackout.dark(report.history).length())
  if not blackout.is_over {
    return "The readings stop before charging resumed, so its length isn't known."
  }

  resumed = "Charging resumed {length} later."
  if blackout.is_start_logged(report.history) { return resumed }
  "{resumed} The lights may have been out already, so its length isn't known."
}
