// Makes up a year of readings by simulating a cabin. It's the same year every time.
import random
import ../rules/logbook { Logbook, Reading, Time, day, full_level, hour, minute }
import ./bank { Bank, Terminals }
import ./weather { Day, year_of_days }

const first_of_july = 1_751_328_000
const step = 10 * minute
const seed = 11

// The current sensor reads a little high, which is one cause of the drift.
const sensor_offset = 0.06

// When the logger was off, in hours from the start of the year.
const outages = [
  (79 * 24 + 9, 83 * 24 + 17),
  (230 * 24 + 6, 230 * 24 + 20),
  (291 * 24, 292 * 24 + 15),
]

// Beside each reading is what really happened, so that a test can judge the reconstruction.
pub data Simulated { reading: Reading, level: F64, capacity: F64, is_dark: Bool, is_spike: Bool }

pub fn sample_year() -> Logbook {
  Logbook.of(simulate_year().map(it => it.reading)) else panic("the year has readings")
}

pub fn simulate_year() -> List<Simulated> {
  var rng = random.new(seed), bank = Bank(), year = List<Simulated>()
  for today in year_of_days(edit rng) {
    // The bank loses a little to age each day, and holds less in the cold.
    bank.capacity = (292.0 - 0.17 * F64(today.number)) * (1.0 - 0.1 * today.winter())
    year.append(simulate_day(today, edit bank, edit rng))
  }

  year.retain(it => not is_logger_off(it.reading.at))
  year
}

fn simulate_day(today: Day, edit bank: Bank, edit rng: random.Rng) -> List<Simulated> {
  var readings = List<Simulated>(), shade = 0.0
  for second in 0..day by step {
    clock = F64(second) / F64(hour)
    shade = 0.8 * shade + 0.5 * rng.normal()
    pump = if 7.0 < clock < 22.0 and rng.chance(0.02) { 14.0 } else { 0.0 }
    load = today.load_amps(clock) * (0.9 + 0.2 * rng.float()) + pump
    level = bank.level()
    var terminals = bank.run(today.supply_amps(clock, shade), load, F64(step) / F64(hour))

    // Now and then the charger overshoots as a cloud passes, most often in the cold.
    is_spike = 0.5 < terminals.amps < 5.5 and level < 0.9 and rng.chance(0.012 * today.winter())
    if is_spike {
      terminals.volts = 14.5 + 0.5 * rng.float()
      bank.fool_gauge()
    }

    reading = logged(Time(first_of_july + today.number * day + second), terminals, bank.gauge)
    readings.push(Simulated {
      reading,
      level,
      capacity: bank.capacity,
      is_dark: bank.is_dark,
      is_spike,
    })
  }

  readings
}

fn logged(at: Time, terminals: Terminals, gauge: F64) -> Reading {
  Reading {
    at,
    millivolts: (terminals.volts * 100.0).round().to_int_clamped(100, 2000) * 10,
    milliamps: ((terminals.amps + sensor_offset) * 100.0).round().to_int_clamped(-9999, 9999) * 10,
    gauge: (gauge * 100.0).round().to_int_clamped(0, 100) * (full_level / 100),
  }
}

fn is_logger_off(at: Time) -> Bool {
  outages.any(((from, to)) => from * hour <= at - first_of_july < to * hour)
}
