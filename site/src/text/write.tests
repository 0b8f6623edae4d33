import ../rules/battery { Battery }
import ../rules/episodes { Episodes, StepSeconds, log_of_episodes }
import ../rules/logbook { Reading, Time }
import ./parse { parse }

test "what's written reads back the same" (readings: List<Reading>, left_out: List<Time>) {
  log = Logbook.of(readings, left_out: left_out) else return
  expect parse(write_log(log)).log == log
  expect parse(write_history(History.of(log, Battery {}))).log == log
}

test "each line of a download has its reading's charge, doubt and point" (
  step: StepSeconds,
  episodes: Episodes,
) {
  history = History.of(log_of_episodes(step, episodes), Battery { label_amp_hours: 50 })
  lines = write_history(history).lines()
  expect lines.size == history.log.size() + 1
  expect lines[0] == "time,volts,amps,gauge,true_percent,uncertain,point"
  for index, line in lines[1..] {
    level = history.estimates[index].level
    expect line.split(',').list()[4..].join(" ")
      == [
        "{level / 100}.{(level % 100).zero_pad(2)}",
        if history.uncertain[index] { "true" } else { "false" },
        match history.marks[index] {
          :full => "full"
          :empty => "empty"
          :plain | :dip => ""
        },
      ].join(" ")
  }
}
