import ../rules/battery { Battery }
import ../rules/count { amp_hour }
import ../rules/history { History }

// The simulation shares no code with the rules, so what really happened in it is a fair judge.
test "the reconstruction of the sample year matches what really happened" {
  truth = simulate_year()
  history = History.of(sample_year(), Battery {})
  expect truth.count(it => it.is_spike) > 10
  expect history.runs.size >= 4

  var worst_gauge = 0.0
  for index, real in truth {
    if real.is_spike { expect history.marks[index] != :full }
    if history.marks[index] == :full { expect real.level > 0.98 }

    lights_go_out = real.is_dark and not truth[index - 1].is_dark
    expect (history.marks[index] == :empty) == lights_go_out

    if history.uncertain[index] { continue }
    expect (F64(history.estimates[index].level) / 10_000.0 - real.level).abs() < 0.05
    worst_gauge = max(worst_gauge, F64(real.reading.gauge else 0) / 10_000.0 - real.level)
  }

  expect worst_gauge > 0.5
  for run in history.runs {
    expect (F64(run.charge) / F64(amp_hour) / truth[run.empty].capacity - 1.0).abs() < 0.06
  }
}
