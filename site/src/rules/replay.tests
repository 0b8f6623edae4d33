import ./battery { Battery }
import ./helpers { charged, draining, flat, gap, history_of, log_of }
import ./history { History }

// From `flat`, this misses two steps of use, and then puts this many amp-hours in.
fn refilling(amp_hours: Int) -> List<(Int, F64, F64)> { [(amp_hours, 13.0, 6.0), draining(1)] }

fn short_by(stretches: [(Int, F64, F64)], plan: Plan) -> List<F64> {
  Replay.of(Report.of(history_of(stretches))).shortfalls(plan).map(it => F64(it) / 3.6e6)
}

fn percents(stretches: [(Int, F64, F64)], plan: Plan) -> List<F64?> {
  report = Report.of(history_of(stretches))
  Replay.of(report).levels(report, plan).map(level => level.map(it => F64(it) / 100.0))
}

test "missed use is paid for before the same step's charging comes in" {
  stretches = [charged, draining(50), flat][..] + refilling(10)
  expect short_by(stretches, Plan {}) == [2.0]
  expect short_by(stretches, Plan { added: 1 }) == [1.0]
  expect short_by(stretches, Plan { added: 2 }) == [0.0]
}

test "a cut gives back its share of what was drawn, and of what was missed" {
  expect short_by([charged, draining(50), flat][..] + refilling(10), Plan { cut: 1 }) == [1.48]
}

test "what's lacking up to the next blackout's first reading is the earlier one's" {
  // The inverter stays off for five steps after the sun, so the replay is 5 Ah below the truth.
  night = [charged, draining(50), flat, (20, 13.0, 6.0), (5, 12.3, 0.0)]
  expect short_by(night[..] + [draining(20), flat] + refilling(10), Plan {}) == [7.0, 2.0]
}

test "the replay is a share of its own full, and is absent while the charge is uncertain" {
  shown = percents([charged, draining(2), gap, draining(1), charged], Plan { added: 100 })
  expect shown == [none, none, none, 100.0, 99.75, 99.25, none, none, none, none, 100.0]
}

test "the replay's full follows the capacity in use" {
  stretches = [charged, draining(50), flat, charged, draining(150), flat]
  shown = percents(stretches, Plan { added: 50 })
  expect (shown[54], shown[59], shown[210]) == (some(50.0), some(100.0), some(25.0))
}

test "the heaviest current for years on end doesn't overflow" {
  var rows: List<(Int, F64, F64)> = List.filled_by(50_000, i => (180 * i, 12.2, -2000.0))
  for i in 0..3 { rows[i] = (180 * i, 14.4, 0.0) }
  rows.extend([(9_000_000, 11.5, 0.0), (9_000_180, 11.5, 0.0)])
  report = Report.of(History.of(log_of(rows), Battery {}))
  expect Replay.of(report).shortfalls(Plan {}) == [6000 * amp_hour]
  expect Replay.of(report).levels(report, Plan { cut: 90 }).last() == some(some(9000))
}
