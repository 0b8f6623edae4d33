// The sun and the household in the sample year, which begins on 1 July 2025.
import math { tau }
import random

pub const days_in_year = 365

const latitude = 0.87
const panel_amps = 50.0

// On these days, the owner runs the generator until the battery is full.
const generator_days = [128, 151, 156, 162, 169, 175, 179, 205, 231]
const generator_amps = 45.0

// `sky` is the share of the sunlight that reaches the panels, and `company` multiplies the load.
pub data Day { number: Int, sky: F64, company: F64 }

// The spells that make the year's story. The rest of its weather is left to chance.
table spell(day: Int) -> (F64, F64)? {
  43..=45   => some((0.5, 3.3))   // A family visit in August.
  122..=127 => some((0.07, 1.0))  // Fog in early November.
  144..=155 => some((0.3, 0.95))  // A gray end to November.
  176..=178 => some((0.6, 2.0))   // A full house at Christmas.
  201..=204 => some((0.02, 1.0))  // Snow on the panels in January.
  228..=232 => some((0.1, 1.1))   // Storms in February.
  304..=306 => some((0.12, 1.9))  // A wet holiday in May.
  else      => none
}

pub fn year_of_days(edit rng: random.Rng) -> List<Day> {
  var days = List<Day>(), cloud = 0.0
  for number in 0..days_in_year {
    cloud = 0.5 * cloud + rng.normal()
    usual_sky = (0.68 - 0.2 * cloud).clamp(0.12, 1.0)
    is_weekend = number % 7 is 4 | 5
    usual_company = 0.85 + 0.2 * rng.float() + if is_weekend { 0.2 } else { 0.0 }
    (sky, company) = spell(number) else (usual_sky, usual_company)
    days.push(Day { number, sky, company })
  }

  days
}

// From 0 at midsummer to 1 at midwinter.
pub fn Day.winter(self) -> F64 { 0.5 - 0.5 * (tau * F64(@number + 10) / 365.0).cos() }

// The sine of the sun's height, which is negative at night.
fn Day.sun_height(self, hour: F64) -> F64 {
  tilt = 0.409 * (1.0 - 2.0 * @winter())
  latitude.sin() * tilt.sin() + latitude.cos() * tilt.cos() * (tau * (hour - 12.4) / 24.0).cos()
}

// `shade` is the passing cloud, which is around 0 and matters most on a half-cloudy day.
pub fn Day.supply_amps(self, hour: F64, shade: F64) -> F64 {
  if generator_days.has(@number) and 8.0 < hour < 17.0 { return generator_amps }
  light = (@sky - shade * @sky * (1.0 - @sky)).clamp(0.0, 1.0)
  panel_amps * max(@sun_height(hour), 0.0).pow(0.6) * light
}

// The fridge cycles all day, and the rest comes with breakfast, supper and the dark.
pub fn Day.load_amps(self, hour: F64) -> F64 {
  fridge = if (hour * 0.9 + F64(@number) * 0.37) % 1.0 < 0.4 { 1.9 } else { 0.7 }
  lights = if 15.0 < hour < 23.0 and @sun_height(hour) < 0.1 { 2.6 } else { 0.0 }
  household = 0.3 + bump(hour, 7.6, 0.7) * 4.0 + bump(hour, 19.6, 1.7) * 7.0 + lights
  fridge + household * @company * @company.sqrt()
}

fn bump(hour: F64, peak: F64, width: F64) -> F64 { (-((hour - peak) / width).pow(2.0)).exp() }
