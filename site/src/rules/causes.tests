import ./blackouts { find_blackouts }
import ./helpers { charged, draining, flat, gap, history_of }

// The causes of the last blackout, in a cabin that usually sees 500 Wh a day go each way.
fn causes(stretches: [(Int, F64, F64)]) -> List<Cause> {
  history = history_of(stretches)
  blackouts = find_blackouts(history)
  usual = DailyEnergy { into: 500, out: 500 }
  find_causes(history, blackouts[blackouts.size - 1], blackouts.get(blackouts.size - 2), usual)
}

test "two days with nothing coming in are weak charging" {
  expect causes([charged, (289, 12.0, -2.0), flat]) == [:weak_charging(0, 500)]
}

test "heavy use comes first when it cost more than the weak charging did" {
  expect causes([charged, (145, 12.0, -4.0), flat])
    == [:heavy_use(1148, 500), :weak_charging(0, 500)]
}

test "days of a small shortfall are a long slide" {
  one_day: List<(Int, F64, F64)> = [(72, 12.5, 3.0), (72, 12.5, -4.5)]
  days = List.filled(6, one_day).flat_map(it => it)
  expect causes([charged][..] + days + [flat]) == [:long_slide(6)]
}

test "a battery that gives much less than its label is blamed" {
  expect causes([charged, draining(60), flat]) == [:small_capacity(60)]
  expect causes([charged, draining(85), flat]).is_empty()
}

test "a second blackout with no full charge between is put down to the first" {
  // The peak is 9.5 Ah above empty, in a battery that gave 50.
  expect causes([charged, draining(50), flat, (10, 13.0, 6.0), draining(10), flat])
    == [:not_recovered(1900)]

  // With a full charge between, all that's left to say is that 137.5 Ah went out in the last day.
  // At 12.2 V that's 1,677.5 Wh, which rounds up.
  expect causes([charged, draining(90), flat, charged, draining(90), flat])
    == [:heavy_use(1678, 500)]
}

test "a full point in the last day rules out weak charging, though a gap follows it" {
  (readings, is_weak) = each((139, false), (140, true))
  found = causes([charged, gap, (readings, 12.0, -1.0), flat])
  expect found.has(:missing_readings) and found.has(:weak_charging(0, 500)) == is_weak
}

test "a battery that came nearly all the way back isn't said to have never recovered" {
  // It gave 100 Ah, and is refilled with half an amp-hour less than this, but has no full point.
  (refill, expected) = each((90, [Cause.not_recovered(8950)][..]), (91, []), (101, []))
  expect causes([charged, draining(100), flat, (refill, 13.8, 6.0), draining(refill), flat])
      .filter(cause => cause is :not_recovered(_))
    == expected
}

test "a gap on the way down is owned up to" {
  expect causes([charged, draining(20), gap, draining(20), flat]) == [:missing_readings]
}

test "a slide is long from five days, and a battery small under 85% of its label" {
  (readings, is_long) = each((718, false), (719, true))
  expect causes([charged, (readings, 12.2, -0.8), flat]).has(:long_slide(5)) == is_long
  expect causes([charged, draining(84), flat]) == [:small_capacity(84)]
}

test "a blackout that was under way as the readings resumed is one that it never recovered from" {
  expect causes([charged, gap, flat, (10, 13.0, 6.0), draining(9), flat]).first()
    is some(:not_recovered(_))
}
