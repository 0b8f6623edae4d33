import ./helpers { charged, draining, flat, gap, history_of }

const sunshine = (6, 13.0, 6.0)

test "a blackout lasts from the first empty point until charging resumes" {
  history = history_of([charged, draining(10), flat, (3, 11.9, 0.3), sunshine])
  expect find_blackouts(history)
    == [Blackout { empty: 14, end: 19, is_over: true, since: 3, origin: :full_point }]
}

test "an inverter that tries again makes no second blackout, but a new day does" {
  history = history_of([charged, draining(10), flat, draining(1), flat, sunshine, flat])
  expect find_blackouts(history).map(it => (it.empty, it.end)) == [(14, 19), (25, 26)]
}

test "a blackout's end isn't known if the readings stop" {
  history = history_of([draining(3), flat, gap, sunshine, flat])
  expect find_blackouts(history) == [
    Blackout { empty: 3, end: 4, is_over: false, since: 0, origin: :start_of_log },
    Blackout { empty: 11, end: 12, is_over: false, since: 5, origin: :gap },
  ]
}

test "a battery that never runs down has no blackouts" {
  expect find_blackouts(history_of([charged, draining(90), charged])).is_empty()
}

test "a flicker of sun that doesn't lift the voltage doesn't end a blackout" {
  history = history_of([charged, draining(10), flat, (1, 11.6, 1.0), flat, sunshine])
  expect find_blackouts(history).map(it => (it.empty, it.end)) == [(14, 19)]
}

test "a blackout's start is logged after her full point, however quiet the cabin is" {
  history = history_of([draining(3), (4, 12.3, -0.2), flat, sunshine], full_at: [40])
  expect find_blackouts(history).map(it => it.is_start_logged(history)) == [true]
}
