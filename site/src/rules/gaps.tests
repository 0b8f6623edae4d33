// The gaps in logs of many paces, against a plain model of the rule in README.md.
import ./battery { Battery }
import ./fitting { fitted }
import ./helpers { new_year }
import ./history { History }
import ./logbook { Logbook, Reading }

type Count = Int where 1 <= it <= 25
type Seconds = Int where 1 <= it <= 12_000
type Stretches = List<(Count, Seconds)> where it.size <= 6

// The least step that more than half of them are no longer than.
fn middle(steps: [Int]) -> Int {
  steps.filter(step => steps.count(it => it <= step) * 2 > steps.size).min() else panic("no steps")
}

fn is_modeled_gap(steps: [Int], index: Int) -> Bool {
  sides = [steps[max(index - 11, 0)..index], steps[index + 1..min(index + 12, steps.size)]]
  pace = sides.filter(side => side.size == 11).map(middle).max() else middle(steps)
  var minutes = 2
  while minutes < 180 and minutes * 60 < pace + pace / 2 { minutes += 1 }
  steps[index] > minutes * 60
}

fn log_in_steps(steps: [Int]) -> Logbook {
  readings = List.filled_by(steps.size + 1, i => Reading {
    at: new_year + steps[..i].sum(),
    millivolts: 12_400,
    milliamps: 0,
  })

  Logbook.of(readings) else panic("there are no readings")
}

test "each step is judged by the pace around it" (stretches: Stretches, is_ragged: Bool) {
  // In a ragged log, the steps of a stretch are from one to three times as long.
  steps = stretches.flat_map(
    ((count, seconds)) => List.filled_by(
      count,
      i => seconds * if is_ragged { 1 + i * i % 7 / 2 } else { 1 },
    )
  )
  log = log_in_steps(steps)
  battery = fitted(Battery {}, log)
  for index in 0..steps.size {
    expect battery.has_gap_before(log, index + 1) == is_modeled_gap(steps, index)
  }
}

test "a reading is shown for half of its own step's limit" {
  // It's hourly until 12:00, and then by the minute until 12:24. The last is at 12:34.
  history =
    History.of(log_in_steps(List.filled(12, 3600) + List.filled(24, 60) + [600]), Battery {})
  times = [-46, -45, 29, 12 * 60 + 25, 12 * 60 + 26, 12 * 60 + 35, 12 * 60 + 36]
  expect times.map(minutes => history.reading_at(new_year + minutes * 60) else -1)
    == [-1, 0, 0, 36, -1, 37, -1]
}
