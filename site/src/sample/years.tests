// Other years than the sample, logged at other paces, with a kettle every day that pulls the
// voltage below empty. The simulation shares no code with the rules, so it's a fair judge of them.
import random
import ../rules/battery { Battery }
import ../rules/fitting { fitted }
import ../rules/history { History }
import ../rules/logbook { Logbook, Reading, day, hour, minute }
import ./bank { Bank }
import ./weather { Day, year_of_days }

const first_of_july = 1_751_328_000
const kettle_amps = 90.0
const longest_boil = 6 * minute

// The bank really keeps 92.5% of what goes in. Drift is from the sample's sensor and settings.
table Instruments | offset_amps: F64 | efficiency: Int | mean_error: F64
    | percent_within_five: Int {
  accurate | 0.0  | 93 | 0.01  | 98
  drifting | 0.06 | 94 | 0.015 | 93
}

data Truth {
  reading: Reading,
  level: F64,
  capacity: F64,
  is_dark: Bool,
  is_kettle: Bool,
  is_spike: Bool,
}

fn simulated_year(seed: u64, step: Int, instruments: Instruments) -> List<Truth> {
  var rng = random.new(seed), bank = Bank(), year = List<Truth>(), shade = 0.0
  for today in year_of_days(edit rng) {
    bank.capacity = (292.0 - 0.17 * F64(today.number)) * (1.0 - 0.1 * today.winter())
    boils_from = (7 * hour + rng.below(15 * hour)) / step * step
    boils_until = boils_from + longest_boil - rng.below(4 * minute)
    for second in 0..day by step {
      if second % (10 * minute) == 0 { shade = 0.8 * shade + 0.5 * rng.normal() }
      clock = F64(second) / F64(hour)
      is_kettle = boils_from <= second < boils_until and not bank.is_dark
      supply = today.supply_amps(clock, shade)
      var load = today.load_amps(clock) * (0.9 + 0.2 * rng.float())
      if is_kettle { load += kettle_amps }

      // By the rule, a kettle is taken for a cut-off if the sun just meets the load as it ends.
      if year.last()?.is_kettle == true and (supply - load).abs() < 1.0 { load += 2.0 }

      level = bank.level()
      terminals = bank.run(supply, load, F64(step) / F64(hour))
      is_spike = 0.5 < terminals.amps < 5.5 and level < 0.9 and rng.chance(0.01)
      volts = if is_kettle { 11.4 } else if is_spike { 14.8 } else { terminals.volts }
      amps = terminals.amps + instruments.offset_amps
      reading = Reading {
        at: first_of_july + today.number * day + second,
        millivolts: (volts * 1000.0).round().to_int_clamped(1000, 20_000),
        milliamps: (amps * 1000.0).round().to_int_clamped(-200_000, 200_000),
      }

      year.push(Truth {
        reading,
        level,
        capacity: bank.capacity,
        is_dark: bank.is_dark,
        is_kettle,
        is_spike,
      })
    }
  }

  year
}

test "other years are reconstructed too, at any pace and through a daily kettle" {
  set_time_limit(3m)
  (seed, step_minutes) = each((u64(1), 1), (2, 2), (3, 5), (4, 5), (5, 10), (6, 10), (7, 15))
  instruments = each(Instruments.accurate, Instruments.drifting)
  truth = simulated_year(seed, step_minutes * minute, instruments)
  log = Logbook.of(truth.map(it => it.reading)) else panic("the year has readings")
  history = History.of(log, fitted(Battery { efficiency: instruments.efficiency }, log))
  expect truth.count(it => it.is_spike) > 10 and history.runs.size >= 4
  expect history.marks.count(mark => mark == :dip) > 300

  var errors = List<F64>(), error_uncorrected = 0.0
  for index, real in truth {
    expect_true_mark(truth, history, index)
    if history.uncertain[index] { continue }
    estimate = history.estimates[index]
    errors.push((F64(estimate.level) / 10_000.0 - real.level).abs())
    counted = (estimate.level - estimate.correction).clamp(0, 10_000)
    error_uncorrected += (F64(counted) / 10_000.0 - real.level).abs()
  }

  expect errors.size * 100 > truth.size * 99
  expect errors.sum(it => it) / F64(errors.size) < instruments.mean_error
  if instruments == :drifting { expect errors.sum(it => it) < error_uncorrected }
  expect errors.count(it => it < 0.05) * 100 >= errors.size * instruments.percent_within_five
  for run in history.runs {
    error = F64(run.charge) / 3.6e6 - truth[run.empty].capacity
    expect error.abs() < allowance(truth[run.full..=run.empty], instruments)
  }
}

fn expect_true_mark(truth: [Truth], history: History, index: Size) {
  (real, mark) = (truth[index], history.marks[index])
  if mark == :full { expect real.level > 0.98 and not real.is_spike }

  // A kettle that runs the battery flat is empty from its start.
  if mark == :empty {
    boil = truth[index..min(index + 6, truth.size)]
    expect boil.find_where(it => it.is_dark) is some(dark) and boil[..dark].all(it => it.is_kettle)
  }

  // If the sun is charging by the next reading, a cut-off can't be told from a load that passed.
  if real.is_dark and not truth[index - 1].is_dark {
    expect mark == if truth[index + 1].reading.milliamps > 400 { :dip } else { :empty }
  }
}

// The amp-hours by which a run may be out, through no fault of the count. A full point is 1% short
// of full, the sensor and the efficiency are out all the way down, and a kettle may end it early.
fn allowance(run: [Truth], instruments: Instruments) -> F64 {
  (first, last) = (run[0], run[run.size - 1])
  hours = F64(last.reading.at - first.reading.at) / F64(hour)
  step_hours = hours / F64(run.size - 1)
  amp_hours_in = run.sum(it => F64(max(it.reading.milliamps, 0))) / 1000.0 * step_hours
  last_amps = if last.is_kettle { kettle_amps + 10.0 } else { 20.0 }
  0.01 * first.capacity
    + instruments.offset_amps * hours
    + (F64(instruments.efficiency) / 100.0 - 0.925) * amp_hours_in
    + last_amps
      * if last.is_kettle { max(step_hours, F64(longest_boil) / F64(hour)) } else { step_hours }
}
