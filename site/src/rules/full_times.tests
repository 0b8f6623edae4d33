import ./episodes { Episodes, StepSeconds, log_of_episodes }
import ./helpers { draining, flat, gap, history_of, log_in_stretches, log_of, new_year }
import ./history { History }
import ./report { Report }

const floating = (6, 13.6, 1.0)

fn judged(log: Logbook, minutes: Int, battery: Battery = Battery {}) -> Ruling {
  judge_time(log, battery, new_year + minutes * 60)
}

test "a time goes to the nearest reading, or the earlier of two, if that's within 30 minutes" {
  log = log_in_stretches([floating])
  expect [-31, -30, 25, 26, 80, 81].map(minutes => judged(log, minutes))
    == [:too_far, :used(0), :used(2), :used(3), :used(5), :too_far]
}

test "a second too far is too far, and so is a year that no log can be in" {
  time = each(new_year - 1801, new_year + 1801, -62_167_219_200, 253_402_300_799)
  expect judge_time(log_of([(0, 13.6, 1.0)]), Battery {}, time) == :too_far
}

test "a time isn't used if its reading is low, though a good one is near" {
  log = log_in_stretches([(1, 11.601, -5.0), (1, 11.6, 9.0), (1, 11.2, -90.0), floating])
  expect [0, 10, 24, 26].map(minutes => judged(log, minutes))
    == [:used(0), :too_low(1), :too_low(2), :used(3)]
}

test "a time isn't used in a spike, but is beside one, or in a rise that lasts" {
  log = log_in_stretches([floating, (3, 14.2, 20.0), floating])
  expect [50, 60, 80, 90].map(minutes => judged(log, minutes))
    == [:used(5), :in_spike(6), :in_spike(8), :used(9)]
  expect judged(log, 60, battery: Battery { hold_minutes: 20 }) == :used(6)

  // The readings stop before they show whether this one is brief.
  expect judged(log_in_stretches([floating, (1, 14.2, 20.0)]), 60) == :used(6)
}

test "her time starts a run, and ends the uncertainty" {
  history = history_of([floating, draining(50), flat], full_at: [50, 52])
  expect history.marks.count(mark => mark == :full) == 1
  expect history.runs.map(run => (run.full, run.empty)) == [(5, 56)]
  expect history.uncertain.find(false) == 5 and history.estimates[5].level == 10_000
}

test "her time gives no capacity across a gap" {
  history = history_of([floating, gap, draining(50), flat], full_at: [50])
  expect history.runs.is_empty() and history.uncertain[6..].all(it => it)
}

test "her times are refused for just the spikes that the page counts" (
  step: StepSeconds,
  episodes: Episodes,
  holds_long: Bool,
) {
  log = log_of_episodes(step, episodes)
  battery = Battery { hold_minutes: if holds_long { 45 } else { 30 } }
  spikes = Report.of(History.of(log, battery)).spikes
  for index, reading in log.readings {
    expect (judge_time(log, battery, reading.at) == :in_spike(index)) == spikes.any(
      first => first <= index and log.readings[first..=index].all(it => it.millivolts >= 14_200)
    )
  }
}
