import ./helpers { charged, draining, flat, gap, history_of, log_in_stretches, new_year }
import ./logbook { Reading }

fn percents(history: History, indexes: [Int]) -> List<F64> {
  indexes.map(index => F64(history.estimates[index].level) / 100.0)
}

// One letter for each reading: a question mark if it's uncertain, and otherwise a dot.
fn doubts(history: History) -> Text {
  history.uncertain.map(is_uncertain => if is_uncertain { "?" } else { "." }).join("")
}

test "after the last full point, the count runs on against the label" {
  history = history_of([charged, draining(30)])
  expect percents(history, [3, 4, 33]) == [100.0, 99.5, 70.5]
}

// It's charged at 6 A, which is float if the tapered current is no less.
fn overcharged(tail_milliamps: Int) -> History {
  log = log_in_stretches([charged, draining(20), (25, 13.0, 6.0), (1, 13.0, 0.0), charged])
  History.of(log, Battery { label_amp_hours: 100, efficiency: 100, tail_milliamps })
}

test "drift between two full points is spread over the time between them" {
  // 20 Ah go out and 25 come back over 50 steps, so each step is corrected by a tenth of an Ah.
  history = overcharged(5999)
  expect percents(history, [3, 13, 23, 43, 53]) == [100.0, 89.5, 78.5, 95.5, 100.0]
  expect history.estimates[23].correction == -200
}

test "float fills the battery, and what it brings in after that isn't drift" {
  history = overcharged(6000)
  expect percents(history, [3, 13, 23, 43, 44, 53]) == [100.0, 90.5, 80.5, 99.5, 100.0, 100.0]
  expect history.estimates.all(estimate => estimate.correction == 0)
}

test "float adds nothing to a count that's above full already, and takes nothing off it" {
  // From empty it gets 110 Ah, and after the float 20.5 go out.
  start = [charged, draining(100), flat, (55, 13.0, 12.0), (1, 13.0, 0.0)]
  history = history_of(start[..] + [(50, 13.6, 1.0), (1, 13.0, 0.0), draining(21)])
  expect percents(history, [history.log.size() - 1]) == [89.5]
}

test "a count that falls short is corrected upward" {
  history = history_of([charged, draining(25), (20, 13.0, 6.0), (1, 13.0, 0.0), charged])
  expect percents(history, [28, 53]) == [78.0, 100.0]
}

test "a run to empty is scaled by its own capacity, and other readings by the nearest run" {
  history =
    history_of([charged, draining(50), flat, charged, draining(200), flat, charged, draining(10)])
  expect percents(history, [28, 54, 159, 260, 275]) == [51.0, 0.0, 50.25, 0.0, 95.25]
}

test "after a gap, the charge is counted backward from the next full point" {
  history = history_of([charged, gap, (1, 12.4, 0.0), (30, 13.0, 6.0), charged])
  expect percents(history, [4]) == [70.0]
}

test "with neither a full point nor an empty one, the voltage at rest is the best guess" {
  history = history_of([(1, 12.185, 0.0), draining(10)])
  expect percents(history, [0, 10]) == [50.0, 40.5]
  expect history.uncertain.all(is_uncertain => is_uncertain)
}

test "the charge is uncertain from the start, and after a gap, until a full point" {
  history = history_of([charged, draining(2), gap, draining(2), charged, draining(2)])
  expect doubts(history) == "???...?????..."
}

test "neither a spike nor an empty point ends the uncertainty" {
  history = history_of([charged, gap, draining(1), (2, 15.0, 1.0), flat, draining(1)])
  expect doubts(history) == "???.??????"
}

test "any readings have a history" (readings: List<Reading>, battery: Battery) {
  log = Logbook.of(readings) else return
  expect History.of(log, battery).estimates.size == log.size()
}

test "the guess from the voltage doesn't go by a dip, though it's the quietest moment" {
  readings = each(1, 2)
  history = history_of([(readings, 11.5, -6.0), (1, 12.185, 12.0)])
  expect percents(history, [readings - 1, readings]) == [49.5, 50.0]
}

type StepSeconds = Int where 1 <= it <= 600
type DipSeconds = Int where 0 <= it < 1800
type Draw = Int where 401 <= it <= 100_000
type Flow = Int where -100_000 <= it <= 100_000
data Dip { seconds: DipSeconds, draw: Draw, after: Flow }
type Dips = List<Dip> where 1 <= it.size <= 3

// The battery is full or half full, and so large that nothing here takes a tenth of its charge.
test "dips leave a healthy battery's charge alone, however often the logger writes" (
  step: StepSeconds,
  starts_full: Bool,
  dips: Dips,
) {
  var rows = List<(Int, Int)>()
  if starts_full { rows.append(List.filled(1800 / step + 3, (14_400, 0))) }
  for dip in dips {
    rows.append(List.filled(dip.seconds / step + 1, (11_500, -dip.draw)))
    rows.push((12_400, dip.after))
  }

  readings = List.filled_by(rows.size, i => Reading {
    at: new_year + i * step,
    millivolts: rows[i].0,
    milliamps: rows[i].1,
  })

  history =
    History.of(Logbook.of(readings) else panic("no rows"), Battery { label_amp_hours: 4000 })
  expect not history.marks.has(:empty) and history.runs.is_empty()
  expect history.estimates.all(estimate => estimate.level > 5000)
}

// Each night takes 3 Ah. Each day the charger goes straight to its float, which gives no full
// point, and trickles in 10.8.
fn weeks_away() -> List<(Int, F64, F64)> {
  one_day: List<(Int, F64, F64)> = [(90, 12.8, -0.2), (54, 13.5, 1.2)]
  [charged][..] + List.filled(21, one_day).flat_map(it => it)
}

test "weeks on float take nothing off the capacity, or off what a run shows as drawn" {
  history = history_of(weeks_away() + [draining(240), flat])
  expect history.runs.map(run => (F64(run.charge) / 3.6e6).round()) == [240.0]

  // At the 120th reading on the way down, 120.5 Ah of 239.9 are still to come out.
  expect percents(history, [history.log.size() - 123]) == [50.23]
}

test "after weeks on float, the charge falls as soon as she draws on it" {
  history = history_of(weeks_away() + [draining(60)])
  expect percents(history, [history.log.size() - 1]) == [40.6]
}

type Days = Int where 0 <= it <= 30
type Trickle = Int where 1 <= it <= 60

// What comes between the last full point and the float, which leaves the battery just full.
type Before = nothing | light_use | blackout | outage

test "however long a full battery floats, it's half full once half has come out" (
  before: Before,
  days: Days,
  tenths: Trickle,
  is_refilled: Bool,
) {
  start: List<(Int, F64, F64)> = match before {
    :nothing => []
    :light_use => [(1, 12.8, -0.6)]
    :blackout => [draining(100), flat, (1, 13.0, 0.0), (50, 13.0, 12.0)]
    :outage => [gap]
  }

  floating = (1 + 144 * days, 13.6, F64(tenths) / 10.0)
  end: List<(Int, F64, F64)> = if is_refilled { [(25, 13.0, 12.0), charged] } else { [] }
  history = history_of([charged][..] + start + [floating, (25, 12.3, -12.0), (1, 12.2, -6.1)] + end)
  last_drawn =
    history.log.readings.find_last_where(it => it.milliamps < 0) else panic("she drew on it")
  expect (percents(history, [last_drawn])[0] - 50.0).abs() <= 1.0
}
