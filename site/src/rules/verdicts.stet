// Says which blackouts a plan would have prevented, and what would have prevented them all.
import ./battery { Battery }
import ./count { amp_hour }
import ./missed { Unknown }
import ./plan { AddedAmpHours, CutPercent, Plan, deepest_cut, most_added }
import ./replay { Replay }

// A shortfall is in milliamp-seconds.
pub type Verdict = unknown(Unknown) | prevented | short(charge: Int)

// One verdict for each blackout.
pub fn find_verdicts(replay: Replay, plan: Plan) -> List<Verdict> {
  shortfalls = replay.shortfalls(plan)
  List.filled_by(replay.misses.size, i => judge(replay.misses[i].unknown, shortfalls[i]))
}

fn judge(unknown: Unknown?, shortfall: Int) -> Verdict {
  if unknown is some(why) { return :unknown(why) }
  if shortfall == 0 { :prevented } else { :short(shortfall) }
}

// `shortfall` adds up those that are short.
pub data Tally { judged: Size, prevented: Size, unknown: Size, shortfall: Int }

pub fn Tally.of(verdicts: [Verdict]) -> Tally {
  Tally {
    judged: verdicts.count(it => it is not :unknown(_)),
    prevented: verdicts.count(it => it is :prevented),
    unknown: verdicts.count(it => it is :unknown(_)),
    shortfall: verdicts.sum(it => if it is :short(charge) { charge } else { 0 }),
  }
}

// Whether it prevents every blackout that can be judged.
fn is_enough(replay: Replay, plan: Plan) -> Bool {
  find_verdicts(replay, plan).all(it => it is not :short(_))
}

// With her cut as it is. This is none if no capacity in range is enough.
pub fn least_added(replay: Replay, plan: Plan) -> AddedAmpHours? {
  var low = 0, high = most_added + 1
  while low < high {
    middle = (low + high) / 2
    if is_enough(replay, Plan { ..plan, added: middle }) { high = middle } else { low = middle + 1 }
  }

  AddedAmpHours.of(low)
}

// With her capacity as it is. This is none if no cut in range is enough.
pub fn least_cut(replay: Replay, plan: Plan) -> CutPercent? {
  var low = 0, high = deepest_cut + 1
  while low < high {
    middle = (low + high) / 2
    if is_enough(replay, Plan { ..plan, cut: middle }) { high = middle } else { low = middle + 1 }
  }

  CutPercent.of(low)
}

pub fn whole_amp_hours(shortfall: Int) -> Int { max((shortfall + amp_hour / 2) / amp_hour, 1) }

// How long the generator takes to put this much into the battery, which doesn't keep it all.
pub fn generator_seconds(charge: Int, plan: Plan, battery: Battery) -> Int {
  kept_milliamps = plan.generator * 1000 * battery.efficiency / 100
  charge / kept_milliamps
}
