// The model here follows README.md's words, in amp-hours, and looks everything up afresh each step.
import ./blackouts { Blackout }
import ./episodes { Episode, Episodes, Picks, StepSeconds, log_of_episodes, picked_times }
import ./history { History }
import ./report { Report }

fn draws(history: History, index: Int) -> Bool { history.log.readings[index].milliamps < -400 }

fn amps_out(history: History, index: Int) -> F64 {
  max(-F64(history.log.readings[index].milliamps) / 1000.0, 0.0)
}

// The readings after this one, up to a gap or the end.
fn following(history: History, index: Int) -> List<Int> {
  later = List.filled_by(history.log.size() - index - 1, i => index + 1 + i)
  later[..(later.find_where(i => history.has_gap_before(i)) else later.size)]
}

fn load_back(report: Report, blackout: Blackout) -> Int? {
  following(report.history, blackout.empty).first_where(
    i => report.history.marks[i] == :full
      or i > blackout.end
        and (draws(report.history, i) or report.blackouts.any(it => it.empty == i))
  )
}

fn missed_amps(history: History, blackout: Blackout) -> F64? {
  readings = history.log.readings
  recent = List
    .filled_by(blackout.empty + 1, i => i)
    .filter(i => readings[blackout.empty].at - readings[i].at <= 86_400 and draws(history, i))
  if recent.is_empty() { return none }
  recent.sum(i => amps_out(history, i)) / F64(recent.size)
}

fn usable_from(history: History, index: Int) -> F64 {
  later = following(history, index)
  end = later.first_where(i => history.marks[i] is :full | :empty) else later[later.size - 1]
  readings = history.log.readings
  nearest = history.runs.min_by(run => (readings[run.empty].at - readings[end].at).abs())
  nearest.map(run => F64(run.charge) / 3.6e6) else 400.0
}

// Each blackout's shortfall, and the replay's percentage at each reading.
fn modeled(report: Report, plan: Plan) -> (List<F64>, List<F64?>) {
  (history, cut) = (report.history, F64(plan.cut) / 100.0)
  var shortfalls = List.filled(report.blackouts.size, 0.0)
  var percents: List<F64?> =
    history.marks.map(mark => if mark == :full { some(100.0) } else { none })
  var held = 0.0
  for i in 1..history.log.size() {
    if history.uncertain[i - 1] or history.has_gap_before(i) { continue }
    hours = F64(report.time_of(i) - report.time_of(i - 1)) / 3600.0
    usable = usable_from(history, i - 1)
    full = usable + F64(plan.added)
    if history.marks[i - 1] == :full { held = full }
    latest = report.blackouts.find_last_where(it => it.empty < i)
    if latest is some(position) and history.log.readings[i - 1].milliamps <= 400 {
      blackout = report.blackouts[position]
      if i
          <= (load_back(report, blackout) else (following(history, blackout.empty).last() else 0)) {
        held -= (missed_amps(history, blackout) else 0.0) * (1.0 - cut) * hours
      }
    }

    change = F64(history.estimates[i].level - history.estimates[i - 1].level) / 10_000.0 * usable
    moved = max(held, 0.0)
      + change
      + cut * (amps_out(history, i - 1) + amps_out(history, i)) / 2.0 * hours
    if latest is some(position) { shortfalls[position] -= min(held, 0.0) + min(moved, 0.0) }
    held = moved.clamp(0.0, full)
    percents[i] = percents[i] else (held / full * 100.0)
  }

  (shortfalls, percents)
}

// It starts with a run down to empty, so that most of these have a blackout to judge.
fn report_of(step: Int, episodes: [Episode], picks: Picks) -> Report {
  start: List<Episode> = [:filling, :evening(12, 30), :blackout(3), :sunshine(6, 20)]
  log = log_of_episodes(step, start + episodes)
  Report.of(History.of(log, Battery { full_times: picked_times(log, picks) }))
}

// Most of the whole range would prevent everything.
type Modest = Int where 0 <= it <= 60

test "the verdicts and the replay agree with a plain model" (
  step: StepSeconds,
  episodes: Episodes,
  added: Modest,
  drawn: Plan,
  picks: Picks,
) {
  report = report_of(step, episodes, each([], picks))
  replay = Replay.of(report)
  for plan in [Plan {}, Plan { added }, Plan { cut: drawn.cut }, Plan { added, cut: 5 }, drawn] {
    (shortfalls, percents) = modeled(report, plan)
    for position, verdict in find_verdicts(replay, plan) {
      blackout = report.blackouts[position]
      is_unknown = report.history.uncertain[blackout.empty]
        or missed_amps(report.history, blackout) is none
        or load_back(report, blackout) is none
      expect (verdict is :unknown(_)) == is_unknown
      if is_unknown { continue }
      charge = if verdict is :short(it) { it } else { 0 }
      expect (F64(charge) / 3.6e6 - shortfalls[position]).abs() < 1e-4
    }

    for index, level in replay.levels(report, plan) {
      expect (level is none) == report.history.uncertain[index]
      expect (F64(level else 0) / 100.0 - (percents[index] else 0.0)).abs() <= 0.01
    }
  }
}

test "doing nothing prevents nothing, and a recommendation is just enough" (
  step: StepSeconds,
  episodes: Episodes,
  added: Modest,
  cut: Modest,
  picks: Picks,
) {
  replay = Replay.of(report_of(step, episodes, each([], picks)))
  expect not find_verdicts(replay, Plan {}).has(:prevented)
  least = least_added(replay, Plan { cut }) else panic("20,000 Ah is enough for these")
  expect is_enough(replay, Plan { added: least, cut })
  expect least == 0 or not is_enough(replay, Plan { added: least - 1, cut })
  expect least_cut(replay, Plan { added })
    == List
      .filled_by(91, i => CutPercent(i))
      .first_where(it => is_enough(replay, Plan { added, cut: it }))
}

expect [1, 5_399_999, 5_400_000].map(whole_amp_hours) == [1, 1, 2]
expect generator_seconds(10 * amp_hour, Plan { generator: 20 }, Battery { efficiency: 50 }) == 3600
