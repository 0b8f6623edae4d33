// The claims follow the code's own sum, so that its floats can be followed. This model comes at the
// charge another way, from README.md: it counts from each side, and blends the two by time.
import ./battery { Efficiency }
import ./episodes { Episodes, Picks, StepSeconds, log_of_episodes, picked_times }
import ./history { History }
import ./logbook { Reading }

// The milliamp-seconds that the step to a reading brings in, from the ends that `counts`. They're
// whole, which shows when a run is only a minute long.
fn step_in(history: History, index: Int, counts: fn(Reading) -> Bool) -> Int {
  if is_topped_up(history, index) { return 0 }
  ends = history.log.readings[index - 1..=index]
  both = ends.filter(counts).sum(
    it => it.milliamps * (if it.milliamps > 0 { Int(history.battery.efficiency) } else { 100 })
      / 100
  )
  both * (ends[1].at - ends[0].at) / 2
}

// The amp-hours that the battery gained from one reading to another, earlier or later.
fn amp_hours_gained(history: History, from: Int, to: Int) -> F64 {
  if to < from { return -amp_hours_gained(history, to, from) }
  F64(List.filled_by(to - from, i => step_in(history, from + 1 + i, _ => true)).sum()) / 3.6e6
}

// The same, counting on from a reading where the battery has `room` for that many amp-hours. Other
// current always counts, and float only as far as full.
fn amp_hours_kept(history: History, from: Int, to: Int, room: F64) -> F64 {
  full = (room * 3.6e6).round().to_int() else panic("that's no room")
  var total = 0
  for i in from + 1..=to {
    with_float = total + step_in(history, i, _ => true)
    without =
      with_float - step_in(history, i, it => 0 < it.milliamps <= 6000 and it.millivolts < 14_200)
    total = if total > full { without } else { max(without, min(with_float, full)) }
  }

  F64(total) / 3.6e6
}

// What it has gained from the start of a leg to a reading on it. If the leg begins full and doesn't
// end so, the battery was no more than full at its fullest, and has lost all that came out from
// then on.
fn amp_hours_held(history: History, first: Int, last: Int, index: Int) -> F64 {
  total = amp_hours_gained(history, first, index)
  if history.marks[first] == :empty {
    return amp_hours_kept(history, first, index, amp_hours_usable(history, last))
  }

  if history.marks[first] != :full { return total }
  if history.marks[last] == :full { return amp_hours_kept(history, first, index, 0.0) }
  var fullest = 0.0
  for i in first..=index { fullest = max(fullest, amp_hours_gained(history, first, i)) }
  total - fullest
}

// Whether nothing has come out since a full point.
fn is_topped_up(history: History, index: Int) -> Bool {
  if history.log.readings[index].milliamps < 0 or not follows_on(history, index) { return false }
  history.marks[index - 1] == :full or is_topped_up(history, index - 1)
}

fn follows_on(history: History, index: Int) -> Bool {
  readings = history.log.readings
  0 < index < readings.size and readings[index].at - readings[index - 1].at <= 900
}

fn known_percent(history: History, index: Int) -> F64? {
  match history.marks[index] {
    :full => 100.0
    :empty => 0.0
    else => none
  }
}

fn amp_hours_usable(history: History, index: Int) -> F64 {
  readings = history.log.readings
  nearest = history.runs.sorted_by(run => (readings[run.empty].at - readings[index].at).abs())
  run = nearest.first() else return F64(history.battery.label_amp_hours)
  -amp_hours_held(history, run.full, run.empty, run.empty)
}

// The percentage at a reading, and how much of that is a correction.
fn modeled(history: History, index: Int) -> (F64, F64) {
  if known_percent(history, index) is some(percent) { return (percent, 0.0) }
  readings = history.log.readings
  var first = index, last = index
  while known_percent(history, first) is none and follows_on(history, first) { first -= 1 }
  while known_percent(history, last) is none and follows_on(history, last + 1) { last += 1 }
  per_amp_hour = 100.0 / amp_hours_usable(history, last)
  held = amp_hours_held(history, first, last, index)
  held_at_end = amp_hours_held(history, first, last, last)
  forward = known_percent(history, first).map(it => it + held * per_amp_hour)
  backward = known_percent(history, last).map(it => it + (held - held_at_end) * per_amp_hour)
  if forward is some(early) and backward is some(late) {
    weight =
      F64(readings[index].at - readings[first].at) / F64(readings[last].at - readings[first].at)
    blend = early * (1.0 - weight) + late * weight
    return (blend, blend - early)
  }

  if (forward else backward) is some(percent) { return (percent, 0.0) }

  // At rest, the default battery is empty at 11.6 V and full at 12.77.
  others = List.filled_by(last - first + 1, i => first + i).filter(i => history.marks[i] != :dip)
  quietest = others.min_by(i => readings[i].milliamps.abs()) else panic("it's all one dip")
  guessed = (F64(readings[quietest].millivolts - 11_600) / 11.7).clamp(0.0, 100.0)
  change = if index < quietest {
    amp_hours_gained(history, quietest, index)
  } else {
    amp_hours_kept(history, quietest, index, (100.0 - guessed) / per_amp_hour)
  }

  (guessed + change * per_amp_hour, 0.0)
}

type Label = Int where 20 <= it <= 400

test "the charge and the capacities agree with a plain model" (
  step: StepSeconds,
  episodes: Episodes,
  label: Label,
  efficiency: Efficiency,
  picks: Picks,
) {
  log = log_of_episodes(step, episodes)
  battery = Battery { label_amp_hours: label, efficiency, gap_minutes: 15 }
  compare(History.of(log, battery))
  compare(History.of(log, Battery { ..battery, full_times: picked_times(log, picks) }))
}

fn compare(history: History) {
  for run in history.runs {
    held = amp_hours_held(history, run.full, run.empty, run.empty)
    expect (F64(run.charge) / 3.6e6 + held).abs() < 1e-6
  }

  // Levels are in hundredths, and a guess is cut to one before it's counted from.
  for index, estimate in history.estimates {
    (percent, correction) = modeled(history, index)
    expect (F64(estimate.level) / 100.0 - percent.clamp(0.0, 100.0)).abs() <= 0.0151
    expect (F64(estimate.correction) / 100.0 - correction.clamp(-100.0, 100.0)).abs() <= 0.0051
  }
}
