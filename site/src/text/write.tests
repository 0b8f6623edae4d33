import ../rules/battery { Battery }
import ../rules/episodes { Episodes, StepSeconds, log_of_episodes }
import ../rules/helpers { new_year, reading }
import ../rules/logbook { Reading, Time }
import ./parse { Options, parse }

type Offset = Int where -86_400 < it < 86_400

test "what's written reads back the same" (
  readings: List<Reading>,
  left_out: List<Time>,
  offset: Offset?,
) {
  log = Logbook.of(readings, left_out: left_out) else return
  expect parse(write_log(log)).log == log
  with_offset = log.with_offset(offset)
  expect parse(write_history(History.of(with_offset, Battery {}))).log == with_offset
}

test "a download that's read onto another clock takes along the hours that it left out" {
  log = Logbook.of([reading(50, 12.4, 0.0)], left_out: [new_year + 3600], offset: 3600)
    else panic("no readings")
  text = write_history(History.of(log, Battery {}))
  expect parse(text, options: Options { offset: 7200 }).log
    == Logbook.of([reading(110, 12.4, 0.0)], left_out: [new_year + 7200], offset: 7200)
}

test "each line of a download has its reading's charge, doubt and point" (
  step: StepSeconds,
  episodes: Episodes,
) {
  history = History.of(log_of_episodes(step, episodes), Battery { label_amp_hours: 50 })
  lines = write_history(history).lines()
  expect lines.size == history.log.size() + 1
  expect lines[0] == "time,volts,amps,gauge,true_percent,uncertain,point"
  for index, line in lines[1..] {
    level = history.estimates[index].level
    expect line.split(',').list()[4..].join(" ")
      == [
        "{level / 100}.{(level % 100).zero_pad(2)}",
        if history.uncertain[index] { "true" } else { "false" },
        match history.marks[index] {
          :full => "full"
          :empty => "empty"
          :plain | :dip => ""
        },
      ].join(" ")
  }
}
