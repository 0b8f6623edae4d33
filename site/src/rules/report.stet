// All that the page shows of one log, worked out once.
import ./battery { is_unbroken }
import ./blackouts { Blackout, are_the_blackouts, find_blackouts }
import ./capacity { Run }
import ./causes { Cause, find_causes }
import ./count { amp_hour }
import ./energy { DailyEnergy, usual_day }
import ./history { History }
import ./logbook { Level, full_level }
import ./span { Span, midnight_before }

pub type Report {
  pub readonly history: History,
  // Whether the log has the gauge's readings. If not, `gauge` is what a plain counter would show.
  pub readonly has_gauge: Bool,
  pub readonly gauge: List<Level?>,
  pub readonly blackouts: List<Blackout>,
  pub readonly usual: DailyEnergy?,
  pub readonly gaps: List<Span>,
  // Each runs from the start of a gap, or of the log, to the next full point.
  pub readonly doubts: List<Span>,
  // The first reading of each rise in voltage that was too brief to count.
  pub readonly spikes: List<Size>,
  // The first full point of each day that had one.
  pub readonly full_days: List<Size>,
}
  claim are_the_blackouts(@history, @blackouts)
  claim are_the_gaps(@history, @gaps) and are_the_doubts(@history, @doubts)
  claim are_never_full(@history, @spikes) and are_the_full_days(@history, @full_days)

// One span for each pair of neighbors that are too far apart.
pub spec fn are_the_gaps(history: History, gaps: [Span]) -> Bool {
  (log, battery) = (history.log, history.battery)
  gaps.size == range_list(1, log.readings.size).count(i => not is_unbroken(log, battery, i - 1, i))
    and every i in 1..log.readings.size {
      is_unbroken(log, battery, i - 1, i) or any gap in gaps {
        gap.from == log.readings[i - 1].at and gap.to == log.readings[i].at
      }
    }
}

// The step to a reading from the one before is in doubt if it's a gap, or if the charge is
// uncertain at either end.
pub spec fn is_doubtful_step(history: History, index: Int) -> Bool {
  0 < index < history.uncertain.size
    and (history.uncertain[index - 1]
      or history.uncertain[index]
      or not is_unbroken(history.log, history.battery, index - 1, index))
}

pub spec fn doubtful_seconds(history: History, index: Int) -> Int {
  if not is_doubtful_step(history, index) { return 0 }
  history.log.readings[index].at - history.log.readings[index - 1].at
}

// The spans cover every such step, and come to no more time than those do.
pub spec fn are_the_doubts(history: History, doubts: [Span]) -> Bool {
  readings = history.log.readings
  doubts.sum(it => it.to - it.from)
      == range_list(0, readings.size).sum(i => doubtful_seconds(history, i))
    and every i in 1..readings.size {
      if is_doubtful_step(history, i) {
        any it in doubts { it.from <= readings[i - 1].at and readings[i].at <= it.to }
      }
    }
}

// Each begins a rise to the full voltage that has no full point in it.
pub spec fn are_never_full(history: History, spikes: [Size]) -> Bool {
  readings = history.log.readings
  every first in spikes {
    first < readings.size
      and readings[first].millivolts >= history.battery.full_millivolts
      and any after in first + 1..readings.size {
        readings[after].millivolts < history.battery.full_millivolts
          and every i in first..after { history.marks[i] != :full }
      }
  }
}

// One full point for each calendar day that has any.
pub spec fn are_the_full_days(history: History, firsts: [Size]) -> Bool {
  readings = history.log.readings
  (every first in firsts { first < readings.size and history.marks[first] == :full })
    and (every later in 0..firsts.size {
      every earlier in 0..later {
        readings[firsts[earlier]].at / 86_400 < readings[firsts[later]].at / 86_400
      }
    })
    and every i, mark in history.marks {
      if mark == :full {
        any first in firsts { readings[first].at / 86_400 == readings[i].at / 86_400 }
      }
    }
}

pub fn Report.of(take history: History) -> Report {
  claim result.history == history

  has_gauge = history.log.readings.any(reading => reading.gauge is not none)
  gauge = if has_gauge { history.log.readings.map(it => it.gauge) } else { plain_count(history) }
  Report {
    has_gauge,
    gauge,
    blackouts: find_blackouts(history),
    usual: usual_day(history),
    gaps: find_gaps(history),
    doubts: find_doubts(history),
    spikes: find_spikes(history),
    full_days: find_full_days(history),
    history,
  }
}

// The harm to rule out: a night in the dark that isn't listed, or is counted twice.
pub proof fn an_empty_point_is_in_one_blackout(report: Report, index: Size) {
  require index < report.history.marks.size and report.history.marks[index] == :empty
  claim report.blackouts.count(it => it.empty <= index <= it.end) == 1
}

// Another: a blackout's story tells of a full charge that the record doesn't lead back to.
pub proof fn a_story_starts_full_just_when_certain(report: Report, blackout: Blackout) {
  require report.blackouts.has(blackout)
  claim (blackout.origin == :full_point) == not report.history.uncertain[blackout.empty]
}

// Or it blames missing readings when none are, or keeps quiet about some since the last full point.
pub proof fn readings_are_missing_just_after_a_gap(report: Report, blackout: Blackout) {
  spec history = report.history

  require report.blackouts.has(blackout)

  claim if report.causes(blackout) returns causes {
    causes.has(:missing_readings)
      == (history.uncertain[blackout.empty]
        and not is_unbroken(history.log, history.battery, 0, blackout.empty))
  }
}

// And an estimate of capacity with no story to show for it.
pub proof fn a_run_ends_where_a_blackout_begins(report: Report, run: Run) {
  require report.history.runs.has(run)
  claim any blackout in report.blackouts {
    blackout.empty == run.empty and blackout.since == run.full
  }
}

pub fn Report.time_of(self, index: Size) -> Int { @history.log.readings[index].at }

pub fn Report.causes(self, blackout: Blackout) -> List<Cause> {
  previous = @blackouts.last_where(other => other.empty < blackout.empty)
  find_causes(@history, blackout, previous, @usual)
}

// What the gauge read as the lights failed. A plain count can't say while the charge is uncertain,
// since it has missed whatever wasn't logged.
pub fn Report.gauge_at(self, blackout: Blackout) -> Level? {
  if @has_gauge or not @history.uncertain[blackout.empty] { @gauge[blackout.empty] } else { none }
}

// A simple gauge starts at full, believes the label, and never corrects itself.
fn plain_count(history: History) -> List<Level?> {
  readings = history.log.readings
  capacity = history.battery.label_amp_hours * amp_hour
  var levels = List<Level?>(), charge = capacity
  for index, reading in readings {
    if index > 0 and not history.has_gap_before(index) {
      previous = readings[index - 1]
      flow = (previous.milliamps + reading.milliamps) * (reading.at - previous.at) / 2
      charge = (charge + flow).clamp(0, capacity)
    }

    levels.push(Level(charge * full_level / capacity))
  }

  levels
}

fn find_gaps(history: History) -> List<Span> {
  claim are_the_gaps(history, result)

  readings = history.log.readings
  var gaps = List<Span>()
  for index, reading in readings {
    if history.has_gap_before(index) { gaps.push(Span.between(readings[index - 1].at, reading.at)) }
  }

  gaps
}

fn find_doubts(history: History) -> List<Span> {
  claim are_the_doubts(history, result)

  readings = history.log.readings
  var doubts = List<Span>(), from: Int? = none
  for index, is_uncertain in history.uncertain {
    invariant (from is not none) == (index > 0 and history.uncertain[index - 1])
    invariant if from is some(start) { 0 <= start <= readings[index - 1].at }
    invariant doubts.sum(it => it.to - it.from)
        + (if from is some(start) { readings[index - 1].at - start } else { 0 })
      == range_list(0, index).sum(i => doubtful_seconds(history, i))
    invariant every i in 1..index {
      if is_doubtful_step(history, i) {
        (from is some(start) and start <= readings[i - 1].at)
          or any it in doubts { it.from <= readings[i - 1].at and readings[i].at <= it.to }
      }
    }

    // A gap is in doubt even if she says that the reading after it is full.
    begins_doubt = is_uncertain or history.has_gap_before(index)
    if begins_doubt and from is none { from = readings[max(index - 1, 0)].at }
    if not is_uncertain and from.take() is some(start) {
      doubts.push(Span.between(start, readings[index].at))
    }
  }

  if from is some(start) { doubts.push(Span.between(start, history.log.end())) }
  doubts
}

fn find_spikes(history: History) -> List<Size> {
  claim are_never_full(history, result)

  (readings, battery) = (history.log.readings, history.battery)
  var spikes = List<Size>(), rise: Size? = none
  for index, reading in readings {
    invariant if rise is some(first) {
      first < index
        and (every i in first..index { readings[i].millivolts >= battery.full_millivolts })
        and (first == 0 or readings[first - 1].millivolts < battery.full_millivolts)
    } else {
      index == 0 or readings[index - 1].millivolts < battery.full_millivolts
    }

    if reading.millivolts >= battery.full_millivolts {
      rise = rise else index
    } else if rise.take() is some(first) {
      if battery.is_too_brief(history.log, first, index - 1) { spikes.push(first) }
    }
  }

  spikes
}

fn find_full_days(history: History) -> List<Size> {
  claim are_the_full_days(history, result)

  readings = history.log.readings
  var firsts = List<Size>(), last_day: Int? = none
  for index, mark in history.marks {
    invariant every first in firsts { first < index and history.marks[first] == :full }
    invariant last_day == firsts.last().map(first => readings[first].at / 86_400 * 86_400)

    today = midnight_before(readings[index].at)
    if mark == :full and last_day != today {
      firsts.push(index)
      last_day = today
    }
  }

  firsts
}
