// Says which readings have a charge that can be relied on.
import ./battery { Battery, is_unbroken }
import ./logbook { Logbook }
import ./marks { Mark }

// An unbroken record leads to this reading from a full point.
pub spec fn follows_full(log: Logbook, battery: Battery, marks: [Mark], index: Int) -> Bool {
  any full in 0..=index {
    marks[full] == :full and is_unbroken(log, battery, full, index)
  }
}

// The start of the log counts as a gap, since nobody knows what came before it.
pub fn find_uncertain(log: Logbook, battery: Battery, marks: [Mark]) -> List<Bool> {
  require marks.size == log.size()
  claim result.size == marks.size
  claim every i, is_uncertain in result { is_uncertain != follows_full(log, battery, marks, i) }

  var uncertain = List<Bool>(), last_full: Size? = none
  for index, mark in marks {
    invariant (last_full is not none)
      == (index > 0 and follows_full(log, battery, marks, index - 1))

    if battery.has_gap_before(log, index) { last_full = none }
    if mark == :full { last_full = index }
    uncertain.push(last_full is none)
  }

  uncertain
}
