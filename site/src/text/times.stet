// Reads and writes the times at which she knows that the battery was full.
import unicode
import ../rules/battery { ClockTime }
import ../words
import ./cells { read_stamp }

// `line` counts from 1.
pub data NotATime { line: Size, text: Text }

// The times come out in order, with no repeats.
pub fn read_times(text: Str) -> List<ClockTime> {
  var times = Set<ClockTime>()
  for index, line in text.lines() {
    entry = unicode.trim(line)
    if entry.is_empty() { continue }
    time = read_time(entry) else fail NotATime { line: index + 1, text: entry }
    times.add(time)
  }

  times.keys().sorted()
}

pub fn write_times(times: [ClockTime]) -> Text { times.map(write_time).join("\n") }

// A log's other forms aren't taken, since they could mean another day or another clock.
fn read_time(entry: Str) -> ClockTime? {
  text = unicode.words(entry).join(" ")
  time = try ClockTime.of((try read_stamp(text, false)).seconds)
  if write_time(time) == text { time } else { none }
}

fn write_time(time: ClockTime) -> Text { words.written("%F %R", time) }
