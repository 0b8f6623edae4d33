// Says which blackouts a plan would have prevented, and what would have prevented them all.
import ./battery { Battery }
import ./count { amp_hour }
import ./missed { Unknown }
import ./plan { AddedAmpHours, CutPercent, Plan, deepest_cut, most_added }
import ./replay { Replay, shortfall_of }

// A shortfall is in milliamp-seconds.
pub type Verdict = unknown(Unknown) | prevented | short(charge: Int)

// One verdict for each blackout.
pub fn find_verdicts(replay: Replay, plan: Plan) -> List<Verdict> {
  claim result.size == replay.misses.size
  claim every i, verdict in result {
    (unknown, shortfall) = (replay.misses[i].unknown, shortfall_of(replay, plan, i))
    match verdict {
      :unknown(why) => unknown == why
      :prevented => unknown is none and shortfall == 0
      :short(charge) => unknown is none and charge == shortfall and charge > 0
    }
  }

  shortfalls = replay.shortfalls(plan)
  List.filled_by(replay.misses.size, i => judge(replay.misses[i].unknown, shortfalls[i]))
}

fn judge(unknown: Unknown?, shortfall: Int) -> Verdict {
  if unknown is some(why) { return :unknown(why) }
  if shortfall == 0 { :prevented } else { :short(shortfall) }
}

// `shortfall` adds up those that are short.
pub data Tally { judged: Size, prevented: Size, unknown: Size, shortfall: Int }

pub fn Tally.of(verdicts: [Verdict]) -> Tally {
  Tally {
    judged: verdicts.count(it => it is not :unknown(_)),
    prevented: verdicts.count(it => it is :prevented),
    unknown: verdicts.count(it => it is :unknown(_)),
    shortfall: verdicts.sum(it => if it is :short(charge) { charge } else { 0 }),
  }
}

// Whether it prevents every blackout that can be judged.
pub spec fn prevents_all(replay: Replay, plan: Plan) -> Bool {
  every i, missed in replay.misses {
    missed.unknown is not none or shortfall_of(replay, plan, i) == 0
  }
}

fn is_enough(replay: Replay, plan: Plan) -> Bool {
  claim result == prevents_all(replay, plan)

  find_verdicts(replay, plan).all(it => it is not :short(_))
}

// With her cut as it is. This is none if no capacity in range is enough.
pub fn least_added(replay: Replay, plan: Plan) -> AddedAmpHours? {
  claim if result is some(least) {
    prevents_all(replay, Plan { ..plan, added: least })
      and (least == 0 or not prevents_all(replay, Plan { ..plan, added: least - 1 }))
  } else {
    not prevents_all(replay, Plan { ..plan, added: 20_000 })
  }

  var low = 0, high = most_added + 1
  while low < high {
    invariant 0 <= low <= high <= most_added + 1
    invariant low == 0 or not prevents_all(replay, Plan { ..plan, added: low - 1 })
    invariant high > most_added or prevents_all(replay, Plan { ..plan, added: high })

    middle = (low + high) / 2
    if is_enough(replay, Plan { ..plan, added: middle }) { high = middle } else { low = middle + 1 }
  }

  AddedAmpHours.of(low)
}

// With her capacity as it is. This is none if no cut in range is enough.
pub fn least_cut(replay: Replay, plan: Plan) -> CutPercent? {
  claim if result is some(least) {
    prevents_all(replay, Plan { ..plan, cut: least })
      and (least == 0 or not prevents_all(replay, Plan { ..plan, cut: least - 1 }))
  } else {
    not prevents_all(replay, Plan { ..plan, cut: 90 })
  }

  var low = 0, high = deepest_cut + 1
  while low < high {
    invariant 0 <= low <= high <= deepest_cut + 1
    invariant low == 0 or not prevents_all(replay, Plan { ..plan, cut: low - 1 })
    invariant high > deepest_cut or prevents_all(replay, Plan { ..plan, cut: high })

    middle = (low + high) / 2
    if is_enough(replay, Plan { ..plan, cut: middle }) { high = middle } else { low = middle + 1 }
  }

  CutPercent.of(low)
}

pub fn whole_amp_hours(shortfall: Int) -> Int { max((shortfall + amp_hour / 2) / amp_hour, 1) }

// How long the generator takes to put this much into the battery, which doesn't keep it all.
pub fn generator_seconds(charge: Int, plan: Plan, battery: Battery) -> Int {
  kept_milliamps = plan.generator * 1000 * battery.efficiency / 100
  charge / kept_milliamps
}
