import ./helpers { charged, flat, gap, log_in_stretches }
import ./marks { find_marks }

fn amp_hours(stretches: [(Int, F64, F64)]) -> List<F64> {
  (log, battery) = (log_in_stretches(stretches), Battery { efficiency: 90 })
  running_count(log, battery, find_marks(log, battery)).map(count => F64(count) / F64(amp_hour))
}

test "all that comes out is counted, and only what's kept of what goes in" {
  expect amp_hours([(3, 12.4, -6.0), (2, 13.0, 60.0)]) == [0.0, -1.0, -2.0, 2.0, 11.0]
}

test "nothing is counted across a gap" {
  expect amp_hours([(2, 12.4, -6.0), (1, 0.0, 0.0), (2, 12.4, -6.0)]) == [0.0, -1.0, -1.0, -2.0]
}

test "the trickle into a full battery isn't counted, until it has been drawn on" {
  counts = amp_hours([charged, (2, 13.5, 3.0), (1, 12.7, -2.7), (2, 13.5, 5.0), charged])
  expect counts[3..9] == [0.0, 0.0, 0.0, 0.0, 0.15, 0.9]
}

test "the count stops at full, unless there's another full point to correct it by" {
  day: List<(Int, F64, F64)> = [charged, (2, 12.7, -6.0), (3, 13.5, 10.0), (2, 12.7, -9.0)]
  ending: List<(Int, F64, F64)> = each([], [flat], [gap, charged], [flat, charged])
  expect amp_hours(day + ending)[3..11] == [0.0, -0.5, -1.5, -1.25, 0.0, 0.0, 0.0, -1.5]
  expect amp_hours(day + [charged])[3..11] == [0.0, -0.5, -1.5, -1.25, 0.25, 1.75, 1.75, 0.25]
}
