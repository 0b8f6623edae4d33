// The running count of the charge that has gone into the battery and come out of it.
import ./battery { Battery }
import ./logbook { Logbook }
import ./marks { Mark }

// Charge is counted in milliamp-seconds.
pub const amp_hour = 3_600_000

// For each reading, the charge that the battery has gained since the first. Nothing is counted
// across a gap, so two counts can be compared only where the record between them is unbroken.
pub fn running_count(log: Logbook, battery: Battery, marks: [Mark]) -> List<Int> {
  require marks.size == log.size()
  claim result.size == log.readings.size

  var counts = List<Int>(), total = 0, is_topped_up = false
  for index, reading in log.readings {
    is_joined = index > 0 and not battery.has_gap_before(log, index)

    // What trickles into a full battery isn't stored, so the count waits for the next discharge.
    is_topped_up = is_topped_up and is_joined and reading.milliamps >= 0
    if is_joined and not is_topped_up {
      previous = log.readings[index - 1]
      both = stored(previous.milliamps, battery) + stored(reading.milliamps, battery)
      total += both * (reading.at - previous.at) / 2
    }

    if marks[index] == :full { is_topped_up = true }
    counts.push(total)
  }

  counts
}

fn stored(milliamps: Int, battery: Battery) -> Int {
  if milliamps > 0 { milliamps * battery.efficiency / 100 } else { milliamps }
}
