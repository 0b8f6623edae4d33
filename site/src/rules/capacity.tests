import ./count { running_count }
import ./helpers { charged, draining, flat, gap, log_in_stretches }
import ./marks { find_marks }

fn estimates(stretches: [(Int, F64, F64)]) -> List<Int> {
  (log, battery) = (log_in_stretches(stretches), Battery { efficiency: 90 })
  marks = find_marks(log, battery)
  find_runs(log, battery, marks, running_count(log, battery, marks))
    .map(run => run.charge / amp_hour)
}

test "each run from full to empty gives an estimate" {
  expect estimates([charged, draining(80), flat, charged, draining(70), flat]) == [80, 70]
}

test "a run starts at the last full point" {
  expect estimates([charged, draining(30), charged, draining(80), flat]) == [80]
}

test "what the sun put back on the way down is allowed for" {
  expect estimates([charged, draining(50), (10, 13.0, 12.0), draining(48), flat]) == [80]
}

test "there's no estimate across a gap, wherever it falls" {
  expect estimates([charged, gap, draining(80), flat]).is_empty()
  expect estimates([charged, draining(40), gap, draining(40), flat]).is_empty()
  expect estimates([charged, draining(80), gap, flat]).is_empty()
}

test "there's no estimate without a full point, or from a spike" {
  expect estimates([draining(80), flat]).is_empty()
  expect estimates([(2, 14.9, 1.0), draining(80), flat]).is_empty()
}

test "a second blackout gives no estimate unless the battery was filled in between" {
  expect estimates([charged, draining(80), flat, (10, 13.0, 12.0), draining(18), flat]) == [80]
}

test "there's no estimate if nothing came out" { expect estimates([charged, flat]).is_empty() }
