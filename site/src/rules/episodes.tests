// Logs for tests to draw. Readings that are drawn one by one would hardly ever make a full point,
// so these are put together from the things that happen in a cabin.
import random
import ./battery { ClockTime }
import ./helpers { new_year }
import ./logbook { Logbook, Reading, minute }

pub type StepSeconds = Int where 60 <= it <= 600
pub type Length = Int where 1 <= it <= 12
pub type Amps = Int where 1 <= it <= 60

// A length is a number of readings, or for a gap, of times 20 minutes. A float is at a tenth of its
// amps.
pub type Episode =
  | filling
  | sunshine(Length, Amps)
  | evening(Length, Amps)
  | floating(Length, Amps)
  | kettle
  | spike
  | blackout(Length)
  | gap(Length)

pub type Episodes = List<Episode> where it.size <= 14

// The millivolts and milliamps of each reading, for the default settings.
fn Episode.rows(self, step: Int) -> List<(Int, Int)> {
  match self {
    :filling => List.filled_by(1800 / step + 3, i => (14_400, 4000 - 50 * i))
    :sunshine(length, amps) =>
      List.filled_by(length, i => (12_600 + 10 * amps, 1000 * amps + 70 * i))
    :evening(length, amps) =>
      List.filled_by(length, i => (12_500 - 10 * amps, -1000 * amps - 30 * i))
    :floating(length, amps) => List.filled(length, (13_600, 100 * amps))
    :kettle => [(11_300, -90_000), (11_250, -91_000), (12_400, -5000)]
    :spike => [(12_500, 2000), (15_000, 1000), (12_500, 2000)]
    :blackout(length) => [(11_500, -8000)][..] + List.filled(length, (11_850, -100))
    :gap(_) => []
  }
}

// It begins with two ordinary readings, so that there's always a log, and `step` is its usual one.
pub fn log_of_episodes(step: Int, episodes: [Episode]) -> Logbook {
  var readings = List<Reading>(), at = new_year
  for episode in [Episode.evening(2, 3)][..] + episodes {
    if episode is :gap(length) { at += length * 20 * minute }
    for (millivolts, milliamps) in episode.rows(step) {
      readings.push(Reading { at, millivolts, milliamps })
      at += step
    }
  }

  Logbook.of(readings) else panic("there are no readings")
}

// Each is one of her times: a reading, counted round and round the log, and some minutes from it.
pub type MinutesOff = Int where -35 <= it <= 35
pub type Picks = List<(u8, MinutesOff)> where it.size <= 5

pub fn picked_times(log: Logbook, picks: Picks) -> List<ClockTime> {
  picks.map(((count, off)) => ClockTime(log.readings[count % log.size()].at + off * minute))
}

// Opening the page takes a second or two, so its tests draw many logs from one seed, for one tab.
pub fn drawn_log(edit rng: random.Rng) -> Logbook {
  var episodes = List<Episode>()
  for _ in 0..4 + rng.below(10) {
    (length, amps) = (Length(1 + rng.below(12)), Amps(1 + rng.below(60)))
    episodes.push(match rng.below(9) {
      0 | 1 => :filling
      2 => :sunshine(length, amps)
      3 | 4 => :evening(length, amps)
      5 => :kettle
      6 => :spike
      7 => :blackout(length)
      else => :gap(length)
    })
  }

  log_of_episodes(60 + rng.below(541), episodes)
}
