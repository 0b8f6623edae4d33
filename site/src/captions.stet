// What the page calls the gauge, and what it says of one reading.
import ./rules/marks { is_found_full }
import ./rules/report { Report }
import ./words

pub fn gauge_name(report: Report) -> Str {
  if report.has_gauge { "Gauge" } else { "Plain count" }
}

pub fn charge_at(report: Report, index: Size) -> Text {
  percent = words.percent(report.history.estimates[index].level)
  if report.history.uncertain[index] { "{percent}?" } else { percent }
}

pub fn remark(report: Report, index: Size) -> Text? {
  history = report.history
  if history.uncertain[index] { return "Uncertain until the next full point" }
  if history.marks[index] == :full {
    if not is_found_full(history.log, history.battery, index) { return "Full: you said so" }
    return "Full: the voltage held as the current tapered"
  }

  if history.marks[index] == :empty { return "Empty" }
  if report.spikes.has(index) { return "A spike, too brief to count as full" }
  points = F64(history.estimates[index].correction) / 100.0
  if points.abs() < 0.05 { return none }
  amount = words.tied("{points.abs().to_fixed(1)} points")
  "Count corrected {if points > 0.0 { "up" } else { "down" }} by {amount}"
}
