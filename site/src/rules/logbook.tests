import ./helpers { log_of, new_year }

test "readings are sorted, and a repeated time keeps its first reading" {
  log = log_of([(20, 12.2, 0.0), (0, 12.0, 0.0), (10, 12.1, 0.0), (0, 13.0, 0.0)])
  expect log.readings.map(reading => reading.millivolts) == [12_000, 12_100, 12_200]
}

test "no time is lost or made up" (readings: List<Reading>) {
  log = Logbook.of(readings) else return
  expect log.readings.all(kept => readings.has(kept))
  expect readings.all(given => log.readings.any(kept => kept.at == given.at))
}

test "the nearest reading is found from either side, and from beyond the ends" {
  log = log_of([(0, 12.0, 0.0), (10, 12.0, 0.0), (60, 12.0, 0.0)])
  expect [-5, 4, 6, 34, 36, 99].map(minutes => log.nearest(new_year + minutes * 60))
    == [0, 0, 1, 1, 2, 2]
}

test "a gap doesn't change the usual step" {
  log = log_of([(0, 12.0, 0.0), (5, 12.0, 0.0), (500, 12.0, 0.0), (505, 12.0, 0.0)])
  expect log.usual_step() == 300
  expect log_of([(0, 12.0, 0.0)]).usual_step() is none
}
