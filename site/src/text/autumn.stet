// Finds the hour that happens twice when a logger's clock goes back, in times that give no offset.
import time
import ../rules/logbook { Logbook, Reading, Time, day, hour }

// An hour that happened twice, and how many lines are left out for being in either pass.
pub data LeftOutHour { key from: Time, lines: Int }

fn hour_of(reading: Reading) -> Int { reading.at - reading.at % hour }

// `lines` are the readings as they were pasted, and `log` has the same ones in order.
pub fn hours_to_leave_out(lines: [Reading], log: Logbook) -> List<LeftOutHour> {
  if is_newest_first(lines) { return hours_to_leave_out(lines.reversed(), log) }

  // For each hour, the first line at which the time is about an hour behind the logger's pace.
  var setbacks = Map<Int, Size>()
  for index in 1..lines.size {
    step = lines[index].at - lines[index - 1].at
    if step <= 0
        and log.pace_at(lines[index].at) is some(pace)
        and (pace - step - hour).abs() < hour / 2 {
      _ = setbacks.get_or_insert(hour_of(lines[index]), index)
    }
  }

  var hours = List<LeftOutHour>()
  for from, index in setbacks {
    // A clock goes back only once, but a slow logger may write every line twice.
    is_alone = not setbacks.has(from - hour) and not setbacks.has(from + hour)
    if is_alone and is_night_of_change(from) and not is_pasted_again(lines, index) {
      hours.push(LeftOutHour { from: Time(from), lines: lines.count(it => hour_of(it) == from) })
    }
  }

  hours.sorted_by(it => it.from)
}

fn is_newest_first(lines: [Reading]) -> Bool {
  var falls = 0
  for index in 1..lines.size {
    falls += (lines[index - 1].at - lines[index].at).clamp(-1, 1)
  }

  falls > 0
}

// Clocks go back between midnight and 04:00 on a Sunday in autumn, which is April in the south.
fn is_night_of_change(from: Int) -> Bool {
  end = from + hour
  date = time.date(Moment.from_ms(end * 1000))
  date.month is 4 | 10 | 11 and date.weekday() == 7 and end % day <= 4 * hour
}

// Whether the lines from this one on that go back over its hour are all copies of earlier ones.
fn is_pasted_again(lines: [Reading], index: Size) -> Bool {
  (from, to) = (hour_of(lines[index]), lines[index - 1].at)
  earlier = Set.of(lines[..index].filter(it => from <= it.at <= to))
  lines[index..].all(it => not (from <= it.at <= to) or earlier.has(it))
}
