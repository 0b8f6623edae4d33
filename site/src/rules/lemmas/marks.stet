// The harms that finding full and empty points must never do, and why it doesn't.
part of marks

// The harm to rule out, whatever the settings: the voltage is low at `before` and again at `after`,
// with at most two readings or ten minutes in between, and the page calls that a full charge. Even
// her word can make a full point there only of a reading that's no part of the spike.
pub proof fn a_spike_is_never_full(log: Logbook, battery: Battery, before: Size, after: Size) {
  require before < after < log.readings.size
  require log.readings[before].millivolts < battery.full_millivolts
  require log.readings[after].millivolts < battery.full_millivolts
  require after - before <= 3 or log.readings[after].at - log.readings[before].at <= 600
  claim every i in before..=after {
    if find_marks(log, battery)[i] == :full {
      log.readings[i].millivolts < battery.full_millivolts and is_said_full(log, battery, i)
    }
  }

  prove every i in before..=after {
    if log.readings[i].millivolts >= battery.full_millivolts { is_in_spike(log, battery, i) }
  } by {
    if log.readings[i].millivolts >= battery.full_millivolts {
      widens_to_a_spike(log, battery, before, i, i, after)
    }
  }
}

// The high readings from `first` to `last` are widened until they're a whole stretch.
proof fn widens_to_a_spike(
  log: Logbook,
  battery: Battery,
  before: Size,
  first: Int,
  last: Int,
  after: Int,
) {
  require before < first <= last < after < log.readings.size
  require log.readings[before].millivolts < battery.full_millivolts
  require log.readings[after].millivolts < battery.full_millivolts
  require after - before <= 3 or log.readings[after].at - log.readings[before].at <= 600
  require every i in first..=last { log.readings[i].millivolts >= battery.full_millivolts }
  claim every i in first..=last { is_in_spike(log, battery, i) }
  decreases (first - before) + (after - last)

  if log.readings[first - 1].millivolts >= battery.full_millivolts {
    widens_to_a_spike(log, battery, before, first - 1, last, after)
  } else if log.readings[last + 1].millivolts >= battery.full_millivolts {
    widens_to_a_spike(log, battery, before, first, last + 1, after)
  }
}

// With no time entered, the full points are just those that the page finds.
pub proof fn no_time_adds_no_full_point(log: Logbook, battery: Battery) {
  require battery.full_times.is_empty()
  claim every i, mark in find_marks(log, battery) {
    (mark == :full) == ends_held_taper(log, battery, i)
  }
}

// The harm to rule out: a time that she got wrong hides an empty point, takes a full one away, or
// makes one far from when she meant.
pub proof fn a_time_only_adds_a_full_point_near_it(log: Logbook, unaided: Battery, hers: Battery) {
  spec before = find_marks(log, unaided)

  require unaided == Battery { ..hers, full_times: [] }

  claim every i, mark in find_marks(log, hers) {
    mark == before[i]
      or before[i] == :plain
        and mark == :full
        and any time in hers.full_times { (log.readings[i].at - time).abs() <= 1800 }
  }

  // Her times have no say in the gaps, and so none in the tapers and dips.
  prove every i in 1..log.readings.size {
    longest_step(log, unaided, i) == longest_step(log, hers, i)
  }

  prove every i in 0..log.readings.size {
    ends_held_taper(log, unaided, i) == ends_held_taper(log, hers, i)
  }

  prove every i in 0..log.readings.size {
    is_in_passing_dip(log, unaided, i) == is_in_passing_dip(log, hers, i)
  }
}

// The harm to rule out, however often the logger writes: the voltage is good at `before` and again
// at `after`, within half an hour, the lights draw current all through, and the page calls it
// empty.
pub proof fn a_kettle_is_never_empty(log: Logbook, battery: Battery, before: Size, after: Size) {
  require is_unbroken(log, battery, before, after)
  require log.readings[before].millivolts > battery.empty_millivolts
  require log.readings[after].millivolts > battery.empty_millivolts
  require log.readings[after].at - log.readings[before].at <= 1800
  require every i in before..=after { -log.readings[i].milliamps > battery.idle_milliamps }
  claim every i in before..=after { find_marks(log, battery)[i] != :empty }

  prove every i in before..=after {
    if log.readings[i].millivolts <= battery.empty_millivolts { is_in_passing_dip(log, battery, i) }
  } by {
    if log.readings[i].millivolts <= battery.empty_millivolts {
      widens_to_a_dip(log, battery, before, i, i, after)
    }
  }
}

// The low readings from `first` to `last` are widened until they're a whole stretch.
proof fn widens_to_a_dip(
  log: Logbook,
  battery: Battery,
  before: Int,
  first: Int,
  last: Int,
  after: Int,
) {
  require before < first <= last < after and is_unbroken(log, battery, before, after)
  require log.readings[before].millivolts > battery.empty_millivolts
  require log.readings[after].millivolts > battery.empty_millivolts
  require log.readings[after].at - log.readings[before].at <= 1800
  require every i in before..=after { -log.readings[i].milliamps > battery.idle_milliamps }
  require every i in first..=last { log.readings[i].millivolts <= battery.empty_millivolts }
  claim every i in first..=last { is_in_passing_dip(log, battery, i) }
  decreases (first - before) + (after - last)

  if log.readings[first - 1].millivolts <= battery.empty_millivolts {
    widens_to_a_dip(log, battery, before, first - 1, last, after)
  } else if log.readings[last + 1].millivolts <= battery.empty_millivolts {
    widens_to_a_dip(log, battery, before, first, last + 1, after)
  } else {
    // The stretch is whole, and since it lies between `before` and `after`, it passes.
    prove is_passing_dip(log, battery, first, last)
  }
}

// The opposite harm: the voltage is low from `first` to `last`, and then the load is cut off or the
// readings stop, and the page says that all was well.
pub proof fn a_cut_off_is_never_missed(log: Logbook, battery: Battery, first: Size, last: Size) {
  require is_unbroken(log, battery, first, last)
  require every i in first..=last {
    log.readings[i].millivolts <= battery.empty_millivolts
      and log.readings[i].milliamps <= battery.idle_milliamps
  }

  require not is_unbroken(log, battery, last, last + 1)
    or shows_cut_off(log.readings[last + 1], battery)
  claim every i in first..=last { find_marks(log, battery)[i] == :empty }
}

// Another that's said without the rule's own words: the voltage is low for half an hour, with too
// little coming in to end a blackout, and the page puts that down to a load or a charger. Only the
// last low reading may be let off.
pub proof fn a_long_low_is_never_missed(log: Logbook, battery: Battery, first: Size, last: Size) {
  require is_unbroken(log, battery, first, last)
  require log.readings[last].at - log.readings[first].at >= 1800
  require every i in first..=last {
    log.readings[i].millivolts <= battery.empty_millivolts
      and log.readings[i].milliamps <= battery.idle_milliamps
  }

  claim every i in first..last { find_marks(log, battery)[i] == :empty }
}

// And its opposite, in a cabin so quiet that it could pass for cut off: the voltage is low just
// once, and comes straight back a third of the way to full, and the page calls it empty.
pub proof fn a_pump_is_never_empty(log: Logbook, battery: Battery, low: Size) {
  require is_unbroken(log, battery, low, low + 1)
  require 3 * (log.readings[low + 1].millivolts - battery.empty_millivolts)
    >= battery.full_millivolts - battery.empty_millivolts
  claim find_marks(log, battery)[low] != :empty
}
