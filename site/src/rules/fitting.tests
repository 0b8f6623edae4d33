import ./helpers { log_in_stretches, log_of }
import ./logbook { Reading }

test "the voltages are scaled to the log's system, and otherwise left as she set them" {
  mine = Battery { full_millivolts: 14_000, empty_millivolts: 12_000 }
  expect fitted(mine, log_in_stretches([(5, 11.4, 0.0)])) == mine
  doubled = fitted(mine, log_in_stretches([(5, 25.0, 0.0)]))
  expect (doubled.full_millivolts, doubled.empty_millivolts) == (28_000, 24_000)
  expect fitted(doubled, log_in_stretches([(5, 53.0, 0.0)])).full_millivolts == 56_000
}

// The longest step, in seconds, that a new log allows at its start.
fn first_limit(log: Logbook) -> Int {
  fitted(Battery { gap_minutes: 7 }, log).gap_limit(log.paces[0])
}

test "the gap follows the logger's pace, up to three hours" {
  gaps = [1, 60, 1440].map(step => first_limit(log_of([(0, 12.0, 0.0), (step, 12.0, 0.0)])))
  expect gaps == [2 * 60, 90 * 60, 180 * 60]
}

test "a current that's positive at night seems reversed" {
  expect seems_reversed(log_in_stretches([(9, 12.2, 4.0), (9, 14.0, -9.0)]))
  expect not seems_reversed(log_in_stretches([(9, 12.2, -4.0), (9, 14.0, 9.0)]))
  expect not seems_reversed(log_in_stretches([(12, 12.2, -4.0)]))
}

type StepSeconds = Int where 1 <= it <= 7200

test "the gap is the first whole minute that has a step and a half in it, and at least two" (
  step: StepSeconds,
) {
  readings = List.filled_by(3, i => Reading { at: i * step, millivolts: 12_400, milliamps: 0 })
  seconds = first_limit(Logbook.of(readings) else panic("no rows"))
  expect seconds >= max(step + step / 2, 120)
  expect seconds == 120 or seconds - 60 < step + step / 2
}

test "each kind of system is known, from nearly empty to charging" {
  (volts, share) = (each(6, 12, 24, 36, 48), each(950, 1067, 1200))
  expect system_of(volts * share) == volts
}
