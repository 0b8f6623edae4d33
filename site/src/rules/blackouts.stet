// Finds each blackout, and traces the record back from it.
import ./battery { is_unbroken }
import ./capacity { Run }
import ./history { History }
import ./marks { is_cut_off }
import ./span { Span }

// Where the unbroken record that leads to a blackout begins.
pub type Origin = full_point | gap | start_of_log

// `empty`, `end` and `since` are indexes of readings. A blackout lasts from an empty point until
// charging resumes. If the readings stop first, it ends at the last of them and isn't `is_over`.
pub data Blackout { key empty: Size, end: Size, is_over: Bool, since: Size, origin: Origin }

// More flows in than could with the lights out, and it lifts the voltage. Or the battery is full.
pub spec fn has_resumed(history: History, index: Int) -> Bool {
  0 <= index < history.marks.size
    and (history.marks[index] == :full
      or history.log.readings[index].milliamps > history.battery.idle_milliamps
        and history.log.readings[index].millivolts > history.battery.empty_millivolts)
}

// An unbroken record leads from an empty point to `end`, which is where charging first resumes, or
// else where the readings stop.
pub spec fn lasts_until(history: History, empty: Int, end: Int, is_over: Bool) -> Bool {
  is_unbroken(history.log, history.battery, empty, end)
    and history.marks[empty] == :empty
    and (every i in empty..end { not has_resumed(history, i) })
    and is_over == has_resumed(history, end)
    and (is_over or not is_unbroken(history.log, history.battery, end, end + 1))
}

// The record is unbroken from `since`, which is the last full point, or else as far back as it
// goes.
pub spec fn leads_up(history: History, since: Int, origin: Origin, index: Int) -> Bool {
  is_unbroken(history.log, history.battery, since, index)
    and (every i in since + 1..=index { history.marks[i] != :full })
    and (origin == :full_point) == (history.marks[since] == :full)
    and match origin {
      :full_point => true
      :gap => since > 0 and not is_unbroken(history.log, history.battery, since - 1, since)
      :start_of_log => since == 0
    }
}

// Each is a blackout with its lead-up, they're in order with no overlap, and no empty point is left
// out.
pub spec fn are_the_blackouts(history: History, blackouts: [Blackout]) -> Bool {
  (every it in blackouts {
    lasts_until(history, it.empty, it.end, it.is_over)
      and leads_up(history, it.since, it.origin, it.empty)
  })
    and (every later in 0..blackouts.size {
      every earlier in 0..later { blackouts[earlier].end < blackouts[later].empty }
    })
    and every i, mark in history.marks {
      if mark == :empty {
        any it in blackouts { it.empty <= i <= it.end }
      }
    }
}

pub fn find_blackouts(history: History) -> List<Blackout> {
  claim are_the_blackouts(history, result)

  var blackouts = List<Blackout>(), since = 0, origin = Origin.start_of_log
  for index, mark in history.marks {
    invariant if index == 0 {
      since == 0 and origin == :start_of_log
    } else {
      leads_up(history, since, origin, index - 1)
    }

    invariant every it in blackouts {
      it.empty < index
        and lasts_until(history, it.empty, it.end, it.is_over)
        and leads_up(history, it.since, it.origin, it.empty)
    }

    if history.has_gap_before(index) { (since, origin) = (index, :gap) }
    if mark == :full { (since, origin) = (index, :full_point) }

    // An inverter that keeps trying again makes many empty points, but only one blackout.
    is_dark = blackouts.last() is some(latest) and index <= latest.end
    if mark == :empty and not is_dark {
      (end, is_over) = end_of_blackout(history, index)
      blackouts.push(Blackout { empty: index, end, is_over, since, origin })
    }
  }

  blackouts
}

fn end_of_blackout(history: History, empty: Size) -> (Size, Bool) {
  proved require empty < history.marks.size and history.marks[empty] == :empty
  claim lasts_until(history, empty, result.0, result.1)

  for index in empty + 1..history.log.size() {
    if history.has_gap_before(index) { return (index - 1, false) }
    reading = history.log.readings[index]
    is_recovering =
      history.battery.is_charging(reading) and reading.millivolts > history.battery.empty_millivolts
    if is_recovering or history.marks[index] == :full { return (index, true) }
  }

  (history.log.size() - 1, false)
}

pub fn Blackout.dark(self, history: History) -> Span {
  claim if @empty <= @end < history.log.readings.size {
    result.from == history.log.readings[@empty].at and result.to == history.log.readings[@end].at
  }

  Span.between(history.log.readings[@empty].at, history.log.readings[@end].at)
}

// If no reading since the gap or the start of the log shows the lights on, they may have gone out
// long before. A full point does, however little is drawn.
pub fn Blackout.is_start_logged(self, history: History) -> Bool {
  @origin == :full_point
    or history.log.readings[@since..@empty].any(reading => not is_cut_off(reading, history.battery))
}

pub fn Blackout.lead_up(self, history: History) -> Span {
  Span.between(history.log.readings[@since].at, history.log.readings[@empty].at)
}

// The estimate of capacity that this blackout gave, if any.
pub fn Blackout.run(self, history: History) -> Run? {
  history.runs.first_where(run => run.empty == @empty)
}
