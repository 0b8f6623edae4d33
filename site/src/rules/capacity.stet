// Estimates the usable capacity from each run down from full to empty.
import ./battery { Battery, is_unbroken }
import ./count { amp_hour }
import ./logbook { Logbook, Time }
import ./marks { Mark }

// `full` and `empty` are indexes of readings, and `charge` is what was drawn between them.
pub data Run { full: Size, empty: Size, charge: Int } where full < empty and charge > 0

pub fn Run.percent_of_label(self, battery: Battery) -> Int {
  // It's the nearest whole percentage.
  spec label = battery.label_amp_hours * 3_600_000
  claim -label < 2 * (result * label - 100 * @charge) <= label

  one_percent = battery.label_amp_hours * amp_hour / 100
  (@charge + one_percent / 2) / one_percent
}

// An unbroken record that starts at a full point, ends at an empty one and has neither in between.
pub spec fn runs_down(
  log: Logbook,
  battery: Battery,
  marks: [Mark],
  full: Int,
  empty: Int,
) -> Bool {
  is_unbroken(log, battery, full, empty)
    and marks[full] == :full
    and marks[empty] == :empty
    and every i in full + 1..empty { marks[i] is :plain | :dip }
}

pub fn find_runs(log: Logbook, battery: Battery, marks: [Mark], counts: [Int]) -> List<Run> {
  require marks.size == log.size() and counts.size == log.size()
  claim every run in result {
    runs_down(log, battery, marks, run.full, run.empty)
      and run.charge == counts[run.full] - counts[run.empty]
  }

  claim every i in 1..result.size { result[i - 1].empty < result[i].empty }

  // No run is missed, unless by the count nothing came out of the battery.
  claim every empty in 0..marks.size {
    every full in 0..empty {
      if runs_down(log, battery, marks, full, empty) and counts[full] > counts[empty] {
        any run in result { run.full == full and run.empty == empty }
      }
    }
  }

  var runs = List<Run>()
  for empty in 0..marks.size {
    full = start_of_run(log, battery, marks, empty) else continue
    charge = counts[full] - counts[empty]
    if charge > 0 { runs.push(Run { full, empty, charge }) }
  }

  runs
}

fn start_of_run(log: Logbook, battery: Battery, marks: [Mark], empty: Size) -> Size? {
  require empty < marks.size and marks.size == log.size()
  claim if result is some(full) { full < empty and runs_down(log, battery, marks, full, empty) }
  claim every full in 0..empty {
    if runs_down(log, battery, marks, full, empty) { result == full }
  }

  if marks[empty] != :empty { return none }
  for index in reverse 0..empty {
    if battery.has_gap_before(log, index + 1) or marks[index] == :empty { return none }
    if marks[index] == :full { return index }
  }

  none
}

// Capacity changes with age and cold, so a reading is judged by the run that ended nearest to it.
// Without any run, the label is all there is to go by.
pub fn capacity_near(log: Logbook, battery: Battery, runs: [Run], time: Time) -> Int {
  proved require every run in runs { run.empty < log.readings.size }
  claim result > 0
  claim if runs.is_empty() {
    result == battery.label_amp_hours * 3_600_000
  } else {
    any run in runs {
      result == run.charge and every other in runs {
        (log.readings[run.empty].at - time).abs() <= (log.readings[other.empty].at - time).abs()
      }
    }
  }

  nearest = runs.min_by(run => (log.readings[run.empty].at - time).abs())
  nearest?.charge else battery.label_amp_hours * amp_hour
}
