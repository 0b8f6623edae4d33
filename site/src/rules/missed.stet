// The use that she went without in a blackout, which was never logged.
import ./battery { is_unbroken }
import ./blackouts { Blackout, lasts_until }
import ./history { History }
import ./logbook { day }

// Why a blackout can't be judged.
pub type Unknown = uncertain_charge | no_rate | gap | end_of_log

// `from` and `until` are indexes of readings. The rate is the mean of `draws` readings, and is kept
// as their total so that it isn't rounded.
pub data MissedUse { from: Size, until: Size, draws: Size, total_milliamps: Int, unknown: Unknown? }

// It begins at an empty point. If it can be judged, its first step is certain and has a rate.
pub spec fn misses_something(history: History, missed: MissedUse) -> Bool {
  missed.from < history.marks.size
    and history.marks[missed.from] == :empty
    and if missed.unknown is none {
      missed.from < missed.until < history.marks.size
        and not history.uncertain[missed.from]
        and not history.uncertain[missed.from + 1]
        and 0 < missed.draws <= missed.total_milliamps
    }
}

pub fn MissedUse.of(history: History, blackout: Blackout) -> MissedUse {
  proved require lasts_until(history, blackout.empty, blackout.end, blackout.is_over)
  claim result.from == blackout.empty and misses_something(history, result)

  log = history.log
  first = log.count_before(log.readings[blackout.empty].at - day)
  var draws = 0, total_milliamps = 0
  for reading in log.readings[first..=blackout.empty] {
    invariant 0 <= draws <= total_milliamps

    if not history.battery.is_drawing(reading) { continue }
    draws += 1
    total_milliamps -= reading.milliamps
  }

  (until, is_back) = return_of_load(history, blackout)
  unknown =
    why_unknown(history.uncertain[blackout.empty], draws > 0, is_back, until + 1 == log.size())
  MissedUse { from: blackout.empty, until, draws, total_milliamps, unknown }
}

table why_unknown(is_uncertain: Bool, has_rate: Bool, is_back: Bool, is_last: Bool) -> Unknown? {
  true | _     | _     | _     => some(:uncertain_charge)
  _    | false | _     | _     => some(:no_rate)
  _    | _     | false | false => some(:gap)
  _    | _     | false | true  => some(:end_of_log)
  _    | _     | true  | _     => none
}

// The reading at which the load is back, or else the last before the readings stop. An inverter
// often stays off long after charging resumes.
fn return_of_load(history: History, blackout: Blackout) -> (Size, Bool) {
  proved require lasts_until(history, blackout.empty, blackout.end, blackout.is_over)
  claim if result.1 {
    blackout.empty < result.0
      and is_unbroken(history.log, history.battery, blackout.empty, result.0)
  }

  if history.marks[blackout.end] == :full { return (blackout.end, true) }
  for index in blackout.end + 1..history.log.size() {
    if history.has_gap_before(index) { return (index - 1, false) }
    is_drawing = history.battery.is_drawing(history.log.readings[index])
    if is_drawing or history.marks[index] is :full | :empty { return (index, true) }
  }

  (history.log.size() - 1, false)
}

// The milliamp-seconds that were missed in the step that starts at this reading, before any cut.
pub fn MissedUse.in_step(self, history: History, index: Size) -> Int {
  claim if misses_something(history, self) and @unknown is none and index == @from { result > 0 }

  reading = history.log.readings[index]
  is_paid = @from <= index < @until and not history.battery.is_charging(reading)
  if not is_paid or @draws == 0 { return 0 }
  @total_milliamps * (history.log.readings[index + 1].at - reading.at) / @draws
}
