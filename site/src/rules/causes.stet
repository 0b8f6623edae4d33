// Says what led to a blackout.
import ./blackouts { Blackout }
import ./energy { DailyEnergy, daily_energy }
import ./history { History }
import ./logbook { Level, day }
import ./span { Span }

// `recent` and `usual` are in watt-hours a day, and `peak` is the most charge that the battery got
// back.
pub type Cause =
  | missing_readings
  | no_full_charge_yet
  | not_recovered(peak: Level)
  | heavy_use(recent: Int, usual: Int)
  | weak_charging(recent: Int, usual: Int)
  | long_slide(days: Int)
  | small_capacity(percent_of_label: Int)

const long_slide_days = 5
const recovered_level = 9000

// The causes that apply, with the most telling first. `previous` is the blackout before this one.
pub fn find_causes(
  history: History,
  blackout: Blackout,
  previous: Blackout?,
  usual: DailyEnergy?,
) -> List<Cause> {
  // A battery never recovered only if its charge stayed under 90% since the blackout before.
  claim every cause in result {
    if cause is :not_recovered(peak) {
      peak < 9000
        and previous is some(earlier)
        and every i in earlier.empty..blackout.empty { history.estimates[i].level <= peak }
    }
  }

  claim result.has(:missing_readings) == (blackout.origin == :gap)
  claim result.has(:no_full_charge_yet) == (blackout.origin == :start_of_log)

  // Her panels aren't blamed if they filled the battery in the last 24 hours, even before a gap.
  claim every cause in result {
    if cause is :weak_charging(_, _) {
      every i in 0..blackout.empty {
        if history.marks[i] == :full {
          history.log.readings[blackout.empty].at - history.log.readings[i].at >= 86_400
        }
      }
    }
  }

  var causes = List<Cause>()
  if previous is some(earlier) and earlier.empty >= blackout.since {
    peak = history.estimates[earlier.empty..blackout.empty].map(it => it.level).max() else 0
    if peak < recovered_level { causes.push(:not_recovered(peak)) }
  }

  if blackout.origin == :gap { causes.push(:missing_readings) }
  if blackout.origin == :start_of_log { causes.push(:no_full_charge_yet) }

  lead_up = blackout.lead_up(history)
  if usual is some(normal) and daily_energy(history, last_days(lead_up)) is some(recent) {
    // A battery that's full takes little, however much sun there is.
    can_blame_sun = not was_full_within_a_day(history, blackout.empty)
    causes.append(unusual_energy(recent, normal, can_blame_sun))
  }

  days = lead_up.length() / day
  if blackout.origin == :full_point and days >= long_slide_days { causes.push(:long_slide(days)) }

  if blackout.run(history) is some(run) {
    percent = run.percent_of_label(history.battery)
    if percent < 85 { causes.push(:small_capacity(percent)) }
  }

  causes
}

// This looks past a gap, where a lead-up would stop.
fn was_full_within_a_day(history: History, index: Size) -> Bool {
  require index < history.marks.size
  claim result == any i in 0..index {
    history.marks[i] == :full
      and history.log.readings[index].at - history.log.readings[i].at < 86_400
  }

  first = history.log.count_before(history.log.readings[index].at - day + 1)
  history.marks[first..index].has(:full)
}

// The lead-up's last week at most. It's in whole days, so that nights and days weigh the same.
pub fn last_days(lead_up: Span) -> Span {
  claim result.to == lead_up.to
  claim any days in 1..=7 {
    result.length() == days * 86_400
      and (days == 1 or days * 86_400 <= lead_up.length())
      and (days == 7 or lead_up.length() < (days + 1) * 86_400)
  }

  Span.between(lead_up.to - (lead_up.length() / day).clamp(1, 7) * day, lead_up.to)
}

// The one that cost more energy comes first.
fn unusual_energy(recent: DailyEnergy, usual: DailyEnergy, can_blame_sun: Bool) -> List<Cause> {
  // Over 160% of the usual use is heavy, and under 60% of the usual charging is little sun.
  spec is_heavy = 5 * recent.out > 8 * usual.out
  spec is_weak = can_blame_sun and 5 * recent.into < 3 * usual.into
  claim result.has(:heavy_use(recent.out, usual.out)) == is_heavy
  claim result.has(:weak_charging(recent.into, usual.into)) == is_weak
  claim result.size == (if is_heavy { 1 } else { 0 }) + (if is_weak { 1 } else { 0 })

  var causes = List<Cause>()
  if recent.out * 100 > usual.out * 160 { causes.push(:heavy_use(recent.out, usual.out)) }
  if can_blame_sun and recent.into * 100 < usual.into * 60 {
    causes.push(:weak_charging(recent.into, usual.into))
  }

  if usual.into - recent.into > recent.out - usual.out { causes.reverse() }
  causes
}
