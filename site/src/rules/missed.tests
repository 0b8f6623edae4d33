import ./blackouts { find_blackouts }
import ./count { amp_hour }
import ./helpers { charged, draining, flat, gap, history_of }

const sun = (2, 13.0, 6.0)

fn first_missed(history: History) -> MissedUse { MissedUse.of(history, find_blackouts(history)[0]) }

// The whole amp-hours that are missed in each step from the first empty reading on, at 6 A.
fn missed_after_flat(stretches: [(Int, F64, F64)]) -> (Text, Unknown?) {
  history = history_of([charged, draining(10), flat][..] + stretches)
  missed = first_missed(history)
  steps = List.filled_by(history.log.size() - 1, index => missed.in_step(history, index))
  expect steps[..missed.from].all(it => it == 0)
  (steps[missed.from..].map(it => "{it / amp_hour}").join(""), missed.unknown)
}

test "use is missed until the load is back, but not while the sun charges" {
  expect missed_after_flat([
    sun,
    (2, 12.3, -0.4),
    (1, 12.3, 0.4),
    (1, 12.3, 0.401),
    (2, 12.3, -0.401),
  ]) == ("110011100", none)
}

test "a draw before charging resumes isn't the load coming back" {
  expect missed_after_flat([draining(2), sun, draining(2)]) == ("1111000", none)
}

test "the load is back at a full point, even the one where charging resumes" {
  expect missed_after_flat([sun, charged, (2, 12.8, 0.0)]) == ("110011100", none)
  expect missed_after_flat([charged, (2, 12.8, 0.0)]) == ("1111100", none)
}

test "the load is back where another blackout starts, though nothing is drawn" {
  expect missed_after_flat([sun, (1, 12.0, 0.0), flat]) == ("110010", none)
}

test "it's unknown if the readings stop before the load is back" {
  expect missed_after_flat([]) == ("1", some(:end_of_log))
  expect missed_after_flat([sun]) == ("110", some(:end_of_log))
  expect missed_after_flat([gap, sun, draining(1)]) == ("1000", some(:gap))
  expect missed_after_flat([sun, gap, draining(1)]) == ("1100", some(:gap))
}

test "it's unknown if the charge is uncertain, or nothing gives a rate" {
  expect first_missed(history_of([draining(10), flat, sun, draining(1)])).unknown
    == :uncertain_charge
  expect first_missed(history_of([charged, (10, 12.2, -0.4), flat, sun, draining(1)])).unknown
    == :no_rate
}

test "the rate is from the draws of the last 24 hours, with both ends" {
  day_before = [charged, (1, 12.2, -50.0), (1, 12.2, -7.0), (142, 12.2, -0.4), (1, 13.0, 1.0)]
  missed = first_missed(history_of(day_before[..] + [(1, 11.5, -2.0), (1, 11.5, -9.0), flat]))
  expect (missed.draws, missed.total_milliamps) == (2, 9000)
}
