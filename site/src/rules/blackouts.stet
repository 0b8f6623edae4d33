// Finds each blackout, and traces the record back from it.
import ./capacity { Run }
import ./history { History }
import ./span { Span }

// Where the unbroken record that leads to a blackout begins.
pub type Origin = full_point | gap | start_of_log

// `empty`, `end` and `since` are indexes of readings. A blackout lasts from an empty point until
// charging resumes. If the readings stop first, it ends at the last of them and isn't `is_over`.
pub data Blackout { key empty: Size, end: Size, is_over: Bool, since: Size, origin: Origin }

pub fn find_blackouts(history: History) -> List<Blackout> {
  claim every blackout in result {
    blackout.empty < history.marks.size and history.marks[blackout.empty] == :empty
  }

  var blackouts = List<Blackout>(), since = 0, origin = Origin.start_of_log
  for index, mark in history.marks {
    if history.has_gap_before(index) { (since, origin) = (index, :gap) }
    if mark == :full { (since, origin) = (index, :full_point) }

    // An inverter that keeps trying again makes many empty points, but only one blackout.
    is_dark = blackouts.last() is some(latest) and index <= latest.end
    if mark == :empty and not is_dark {
      (end, is_over) = end_of_blackout(history, index)
      blackouts.push(Blackout { empty: index, end, is_over, since, origin })
    }
  }

  blackouts
}

fn end_of_blackout(history: History, empty: Size) -> (Size, Bool) {
  for index in empty + 1..history.log.size() {
    if history.has_gap_before(index) { return (index - 1, false) }
    reading = history.log.readings[index]
    is_charging = reading.milliamps > history.battery.idle_milliamps
      and reading.millivolts > history.battery.empty_millivolts
    if is_charging or history.marks[index] == :full { return (index, true) }
  }

  (history.log.size() - 1, false)
}

pub fn Blackout.dark(self, history: History) -> Span {
  Span.between(history.log.readings[@empty].at, history.log.readings[@end].at)
}

pub fn Blackout.lead_up(self, history: History) -> Span {
  Span.between(history.log.readings[@since].at, history.log.readings[@empty].at)
}

// The estimate of capacity that this blackout gave, if any.
pub fn Blackout.run(self, history: History) -> Run? {
  history.runs.first_where(run => run.empty == @empty)
}
