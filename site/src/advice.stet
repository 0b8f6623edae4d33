// Puts the answers of What if in sentences.
import ./rules/battery { Battery }
import ./rules/logbook { minute }
import ./rules/missed { Unknown }
import ./rules/plan { Plan }
import ./rules/verdicts { Tally, Verdict, generator_seconds, whole_amp_hours }
import ./words

pub fn title(verdict: Verdict) -> Text {
  match verdict {
    :unknown(_) => "Can't tell"
    :prevented => "Prevented"
    :short(charge) => "Short by {words.exact_amp_hours(whole_amp_hours(charge))}"
  }
}

// What follows the title, after a comma.
pub fn detail(verdict: Verdict, plan: Plan, battery: Battery) -> Text? {
  match verdict {
    :unknown(why) => "since {reason(why)}"
    :prevented => none
    :short(charge) => "or {generator_time(charge, plan, battery)} of the generator"
  }
}

table reason(why: Unknown) -> Str {
  :uncertain_charge => "the charge is uncertain when it begins"
  :no_rate          => "no reading in the day before gives a rate of use"
  :gap              => "a gap in the readings comes before the load is back"
  :end_of_log       => "the readings stop before the load is back"
}

fn generator_time(charge: Int, plan: Plan, battery: Battery) -> Text {
  seconds = generator_seconds(charge, plan, battery)
  if seconds < minute / 2 { "under {words.duration(minute)}" } else { words.duration(seconds) }
}

pub fn in_story(verdict: Verdict, plan: Plan, battery: Battery) -> Text {
  rest = detail(verdict, plan, battery).map(it => ", {it}") else ""
  "{title(verdict)}{rest}."
}

pub fn headline(tally: Tally) -> Text {
  if tally.judged == 0 { return "There's no blackout to judge." }
  "{tally.prevented.with_commas()} of {tally.judged.with_noun("blackout", "blackouts")} prevented."
}

pub fn remarks(tally: Tally, plan: Plan, battery: Battery) -> Text {
  var sentences = List<Text>()
  if tally.unknown > 0 {
    sentences.push("That leaves out {tally.unknown.with_commas()} that can't be judged.")
  }

  if tally.shortfall > 0 {
    time = generator_time(tally.shortfall, plan, battery)
    sentences.push("What's short would take {time} of the generator in all.")
  }

  sentences.join(" ")
}

expect in_story(:short(1), Plan {}, Battery {})
  == "Short by 1\u{a0}Ah, or under 1\u{a0}min of the generator."
