import ./helpers { gap, log_in_stretches, log_of }

// One letter for each reading: F for full, E for empty, d for a dip and a dot for the rest.
fn spelled(log: Logbook, battery: Battery = Battery { gap_minutes: 15 }) -> Text {
  find_marks(log, battery)
    .map(mark => match mark {
      :full => "F"
      :empty => "E"
      :dip => "d"
      :plain => "."
    })
    .join("")
}

test "a high voltage is full once the current has tapered for half an hour" {
  log = log_in_stretches([(2, 14.4, 20.0), (2, 14.4, 6.0), (3, 14.4, 4.0), (1, 13.5, 1.0)])
  expect spelled(log) == ".....FF."
}

test "a spike isn't full, however high it goes and however often it comes" {
  spike: List<(Int, F64, F64)> = [(3, 15.8, 2.0), (1, 12.4, 2.0)]
  expect spelled(log_in_stretches(spike + spike + spike)) == "............"
}

test "a spike isn't full when a fast logger catches it many times" {
  log = log_of(List.filled_by(12, i => (i, if 0 < i < 11 { 14.6 } else { 12.5 }, 1.0)))
  expect not spelled(log, battery: Battery { hold_minutes: 10 }).has('F')
}

test "two spikes aren't full when a slow logger catches nothing else" {
  log = log_of([(0, 12.5, 1.0), (60, 14.6, 1.0), (120, 14.6, 1.0), (180, 12.5, 1.0)])
  expect spelled(log, battery: Battery { gap_minutes: 90 }) == "...."
}

test "a gap doesn't count toward the hold" {
  expect spelled(log_in_stretches([(3, 14.4, 3.0), (1, 0.0, 0.0), (4, 14.4, 3.0)])) == "......F"
}

test "a current that's large, rising or flowing out isn't a taper" {
  expect spelled(log_in_stretches([(5, 14.4, 6.1)])) == "....."
  expect spelled(log_in_stretches([(5, 14.4, -0.1)])) == "....."
  expect spelled(log_of(List.filled_by(5, i => (i * 10, 14.4, F64(i))))) == "....."
}

test "a low voltage is empty if it stays low, the load is cut or the readings stop" {
  expect spelled(log_in_stretches([(4, 11.6, -8.0), (1, 12.0, -8.0)])) == "EEE.."
  expect spelled(log_in_stretches([(1, 11.6, -8.0), (1, 11.9, -0.4)])) == "E."
  expect spelled(log_in_stretches([(1, 11.6, -8.0), (5, 0.0, 0.0), (1, 13.0, 9.0)])) == "E."
  expect spelled(log_in_stretches([(1, 11.7, -8.0), (1, 11.6, -8.0)])) == ".E"
}

test "a dip that the battery recovers from isn't empty" {
  expect spelled(log_in_stretches([(1, 12.4, -3.0), (1, 11.2, -90.0), (1, 12.4, -3.0)])) == ".d."
  expect spelled(log_in_stretches([(2, 11.6, -8.0), (1, 12.0, -8.0)])) == "dd."
  expect spelled(log_in_stretches([(1, 11.2, -90.0), (1, 13.2, 12.0)])) == "d."
}

test "a pump's dip in a quiet cabin isn't taken for the inverter cutting out" {
  expect spelled(log_in_stretches([(1, 11.2, -90.0), (1, 12.39, -0.2)])) == "d."
  expect spelled(log_in_stretches([(1, 11.2, -90.0), (1, 12.38, -0.2)])) == "E."
}

test "a dip passes only if every reading in it draws more than a cabin that's cut off" {
  (amps, expected) = each((-0.401, "ddd."), (-0.4, "EE.."), (9.0, "E..."))
  log = log_in_stretches([(1, 11.2, -90.0), (1, 11.5, amps), (1, 11.2, -90.0), (1, 12.4, -3.0)])
  expect spelled(log) == expected
}

test "low readings on either side of a gap are judged apart" {
  kettle = (3, 11.2, -90.0)
  expect spelled(log_in_stretches([kettle, gap, kettle, (1, 12.4, -3.0)])) == "EEEddd."
  expect spelled(log_in_stretches([kettle, gap, (1, 12.4, -3.0)])) == "EEE."
}

test "each dip has its own 30 minutes" {
  boil: List<(Int, F64, F64)> = [(3, 11.2, -90.0), (1, 12.4, -3.0)]
  expect spelled(log_in_stretches(boil + boil + [(3, 11.2, -90.0)])) == "ddd.ddd.EEE"
}
