import ./battery { Battery }
import ./helpers { gap, history_of, log_of, new_year }

fn minutes(from: Int, to: Int) -> Span { Span.between(new_year + from * 60, new_year + to * 60) }

fn rounded(flow: Flow) -> List<Text> {
  [flow.into, flow.out].flat_map(it => [
    it.watt_hours().to_fixed(1),
    (F64(it.milliamp_seconds) / 3.6e6).to_fixed(1),
  ])
}

test "in and out are kept apart" {
  // 55 minutes at 12 V and 6 A, and then 35 at 14 V and 12 A.
  flow = measure(history_of([(6, 12.0, -6.0), (4, 14.0, 12.0)]), minutes(0, 90))
  expect rounded(flow) == ["98.0", "7.0", "66.0", "5.5"]
  expect flow.seconds == 90 * 60
}

test "a span can begin and end between readings" {
  flow = measure(history_of([(6, 12.0, -6.0)]), minutes(12, 13))
  expect rounded(flow) == ["0.0", "0.0", "1.2", "0.1"]
}

test "a gap, and the time beyond the log, add nothing" {
  flow = measure(history_of([(2, 12.0, -6.0), gap, (2, 12.0, -6.0)]), minutes(-60, 600))
  expect rounded(flow) == ["0.0", "0.0", "24.0", "2.0"]
  expect flow.seconds == 20 * 60
}

test "the largest current and voltage can be added up for 68 years" {
  amps = each(2000.0, -2000.0)
  log = log_of(List.filled_by(200_001, i => (i * 180, 500.0, amps)))
  flow = measure(History.of(log, Battery { gap_minutes: 180 }), Span.of_log(log))

  // That's a megawatt for 600,000 hours.
  expect (flow.net_watt_hours() * amps.abs() / amps - 6e11).abs() < 1.0
}

type Step = Int where 1 <= it <= 10
type Minute = Int where -5 <= it <= 120

test "a measurement agrees with adding up each minute" (
  rows: List<(Step, i8)>,
  a: Minute,
  b: Minute,
) {
  var points: List<(Int, F64, F64)> = [(0, 12.0, 1.0)]
  for (step, amps) in rows {
    points.push((points[points.size - 1].0 + 2 * step, 12.0, F64(amps)))
  }

  var into = 0.0, out = 0.0
  for at in min(a, b)..max(a, b) {
    before = points.last_where(point => point.0 <= at) else continue
    after = points.first_where(point => point.0 > at) else continue
    if after.0 - before.0 > 15 { continue }
    amps = if at - before.0 < after.0 - at { before.2 } else { after.2 }
    if amps > 0.0 { into += amps * 12.0 / 60.0 } else { out -= amps * 12.0 / 60.0 }
  }

  flow = measure(History.of(log_of(points), Battery { gap_minutes: 15 }), minutes(a, b))
  expect (flow.into.watt_hours() - into).abs() < 0.001
    and (flow.out.watt_hours() - out).abs() < 0.001
}

test "the usual day isn't swayed by one wild one, and needs a week of readings" {
  expect usual_day(history_of([(144 * 7, 12.0, -1.0), (144, 12.0, -50.0)]))
    == DailyEnergy { into: 0, out: 288 }
  expect usual_day(history_of([(144 * 6, 12.0, -1.0)])) is none
}

test "a week of readings is enough for a usual day, and nine tenths of a span for its daily energy" {
  history = history_of([(144 * 7 + 1, 12.0, -1.0)])
  expect usual_day(history) == DailyEnergy { into: 0, out: 288 }
  expect daily_energy(history, minutes(-10, 90)) == DailyEnergy { into: 0, out: 288 }
  expect daily_energy(history, minutes(-11, 89)) is none
}
