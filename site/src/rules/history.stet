// Puts the rules together. The page draws only what's in a History, and the claims here say what
// the brief's rules mean for it, in terms of the readings themselves.
import ./battery { Battery, is_unbroken }
import ./capacity { Run, capacity_near, find_runs, runs_down }
import ./certainty { find_uncertain, follows_full }
import ./count {
  gained, gains_add_up, loses_at_least, loses_at_most, running_count, stays_below_full,
}
import ./float { a_run_spills_nothing }
import ./levels {
  Estimate, a_run_has_no_drift, find_levels, is_estimate_at, is_estimate_on_leg, is_leg,
}
import ./logbook { Logbook, Time, minute, passes_left_out_edge }
import ./marks { Mark, find_marks, is_full_point, is_in_passing_dip, stays_down }

// Each list but `runs` has one item for each reading.
pub type History {
  pub readonly log: Logbook,
  pub readonly battery: Battery,
  pub readonly marks: List<Mark>,
  pub readonly estimates: List<Estimate>,
  pub readonly uncertain: List<Bool>,
  pub readonly runs: List<Run>,
}
  claim @marks.size == @log.readings.size
  claim @estimates.size == @marks.size and @uncertain.size == @marks.size
  // A reading is full exactly when it ends a held taper or one of her times is used for it.
  claim every i, mark in @marks { (mark == :full) == is_full_point(@log, @battery, i) }
  // No reading of a passing dip is empty, and every other one is if it's low and stays down.
  claim every i, mark in @marks { (mark == :dip) == is_in_passing_dip(@log, @battery, i) }
  claim every i, mark in @marks {
    (mark == :empty) == (stays_down(@log, @battery, i) and not is_in_passing_dip(@log, @battery, i))
  }
  // Capacity is estimated only from an unbroken record that runs from full to empty.
  claim every run in @runs {
    is_unbroken(@log, @battery, run.full, run.empty)
      and is_full_point(@log, @battery, run.full)
      and stays_down(@log, @battery, run.empty)
      and not is_in_passing_dip(@log, @battery, run.empty)
      and @log.readings[run.empty].millivolts <= @battery.empty_millivolts
  }
  // Each estimate is what the battery lost from the last full point to the first empty one.
  claim every run in @runs {
    runs_down(@log, @battery, @marks, run.full, run.empty)
      and run.charge == -gained(@log, @battery, @marks, run.full, run.empty)
  }
  claim every i in 1..@runs.size { @runs[i - 1].empty < @runs[i].empty }
  // Every such record gives an estimate, unless the battery lost nothing.
  claim every empty in 0..@marks.size {
    every full in 0..empty {
      if runs_down(@log, @battery, @marks, full, empty)
          and gained(@log, @battery, @marks, full, empty) < 0 {
        any run in @runs { run.full == full and run.empty == empty }
      }
    }
  }
  // The charge is uncertain exactly when no unbroken record leads to it from a full point.
  claim every i, is_uncertain in @uncertain {
    is_uncertain != follows_full(@log, @battery, @marks, i)
  }
  claim every i, estimate in @estimates {
    (if @marks[i] == :full { estimate.level == 10_000 })
      and (if @marks[i] == :empty { estimate.level == 0 })
  }
  // In between, it's the count, corrected by its share of the drift.
  claim every i, estimate in @estimates {
    is_estimate_at(@log, @battery, @marks, @runs, i, estimate)
  }

pub fn History.of(take log: Logbook, battery: Battery) -> History {
  claim result.log == log and result.battery == battery
  claim result.marks == find_marks(log, battery)
  claim result.runs
    == find_runs(log, battery, result.marks, running_count(log, battery, result.marks))

  marks = find_marks(log, battery)
  counts = running_count(log, battery, marks)

  // What was gained between two readings is the difference of their counts.
  prove every last in 0..counts.size {
    every first in 0..=last {
      gained(log, battery, marks, first, last) == counts[last] - counts[first]
    }
  }

  runs = find_runs(log, battery, marks, counts)
  estimates = find_levels(log, battery, marks, counts, runs)
  uncertain = find_uncertain(log, battery, marks)
  History { log, battery, marks, estimates, uncertain, runs }
}

pub fn History.has_gap_before(self, index: Size) -> Bool { @battery.has_gap_before(@log, index) }

// The harm to rule out: a charge that looks trustworthy, though readings are missing before it and
// the battery hasn't been seen full since.
pub proof fn a_gap_is_not_forgotten(history: History, after_gap: Size, later: Size) {
  require 0 < after_gap <= later < history.log.readings.size
  require not is_unbroken(history.log, history.battery, after_gap - 1, after_gap)
  require every i in after_gap..=later { history.marks[i] != :full }
  claim history.uncertain[later]
}

// The harm to rule out, whatever her limit: a capacity that's short of an hour's use, since the
// page left that hour out. A run is all before such an hour, all after it, or all among readings
// that another paste put in it.
pub proof fn no_run_crosses_an_hour_left_out(history: History, run: Run, from: Time) {
  spec (start, end) = (history.log.readings[run.full].at, history.log.readings[run.empty].at)

  require history.runs.has(run) and history.log.left_out.has(from)

  claim end < from or from + 3600 <= start or from <= start and end < from + 3600

  // The first reading at each edge of the hour, or after it, follows a gap.
  log = history.log
  (inside, after) = (log.count_before(from), log.count_before(from + 3600))
  prove if run.full < inside <= run.empty { passes_left_out_edge(log, inside) }
  prove if run.full < after <= run.empty { passes_left_out_edge(log, after) }
  prove every i in run.full + 1..=run.empty { not passes_left_out_edge(log, i) }
}

// The harm to rule out: she trusts a capacity that's more than her heaviest load could have drawn
// in the time.
pub proof fn capacity_is_never_overstated(history: History, run: Run, heaviest: Size) {
  spec readings = history.log.readings

  require history.runs.has(run)
  require every i in run.full..=run.empty { -readings[i].milliamps <= heaviest }

  claim run.charge <= heaviest * (readings[run.empty].at - readings[run.full].at)

  loses_at_most(history.log, history.battery, history.marks, run.full, run.empty, heaviest)
}

// And the opposite: she replaces a good battery, because the estimate is less than her lightest
// load must have drawn on some last stretch of the run, whatever went on before that.
pub proof fn capacity_is_never_understated(
  history: History,
  run: Run,
  first: Size,
  lightest: Size,
) {
  spec readings = history.log.readings

  require history.runs.has(run) and run.full <= first < run.empty
  require lightest > 0 and lightest >= readings[first].milliamps
  require every i in first + 1..=run.empty { -readings[i].milliamps >= lightest }

  claim run.charge >= lightest * (readings[run.empty].at - readings[first + 1].at)

  (log, battery, marks) = (history.log, history.battery, history.marks)
  loses_at_least(log, battery, marks, first, run.empty, lightest)
  stays_below_full(log, battery, marks, run.full, first, run.empty)
  gains_add_up(log, battery, marks, run.full, first)
  gains_add_up(log, battery, marks, run.full, run.empty)
}

// The harm that the page is for: it shows half full on the way down, and then the lights fail. On a
// run, the charge is the share of it that's still to come out, to a hundredth of a point.
pub proof fn a_run_shows_what_is_left(history: History, run: Run, index: Size) {
  spec left = -gained(history.log, history.battery, history.marks, index, run.empty)

  require history.runs.has(run) and run.full < index < run.empty
  require 0 <= left

  claim (F64(history.estimates[index].level) - F64(left) / F64(run.charge) * 10_000.0).abs() <= 1.0

  (log, battery, marks) = (history.log, history.battery, history.marks)
  gains_add_up(log, battery, marks, run.full, run.empty)
  gains_add_up(log, battery, marks, index, run.empty)
  gains_add_up(log, battery, marks, run.full, index)
  stays_below_full(log, battery, marks, run.full, index, run.empty)
  a_run_spills_nothing(log, battery, marks, run.full, index, run.empty)
  a_run_spills_nothing(log, battery, marks, run.full, run.empty, run.empty)

  // The run is one leg, and is scaled by its own capacity.
  prove is_leg(log, battery, marks, run.full + 1, run.empty - 1)
  prove capacity_near(log, battery, history.runs, log.readings[run.empty].at) == run.charge
  prove is_estimate_on_leg(
    log,
    battery,
    marks,
    history.runs,
    run.full + 1,
    run.empty - 1,
    index,
    history.estimates[index],
  )
  start = log.readings[run.full].at
  a_run_has_no_drift(
    run.charge,
    left,
    log.readings[index].at - start,
    log.readings[run.empty].at - start,
    history.estimates[index],
  )
}

// The nearest reading, unless that's more than half of the gap's limit away. A lone reading has no
// pace, and is shown as if it were a ten-minute logger's.
pub fn History.reading_at(self, time: Int) -> Size? {
  index = @log.nearest(time)
  limit = @battery.gap_limit(@log.pace_at(time) else (10 * minute))
  if (@log.readings[index].at - time).abs() * 2 > limit { return none }
  index
}
