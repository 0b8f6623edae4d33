// The rules, in the terms of her own settings.
import ../rules/battery { Battery }
import ../rules/history { History }
import ../rules/marks { dip_minutes }
import ../words
import ./full_times { FullTimes }

fn gap_limit(battery: Battery) -> Text {
  battery.gap_minutes.map(it => words.minutes(it))
    else "about one and a half of the logger's steps around it"
}

pub view Method(history: History) {
  battery = history.battery

  <section class="panel method" aria-label="How it's worked out">
    <h2>"How it's worked out"</h2>
    <p>
      <b>"Full "</b>
      "is {words.volts(battery.full_millivolts)} or more, with the current tapered to "
      "{words.amps(battery.tail_milliamps)} or less, for {words.minutes(battery.hold_minutes)}. "
      "A brief spike never counts."
    </p>
    <p>
      <b>"Empty "</b>
      "is {words.volts(battery.empty_millivolts)} or less, unless it's a dip that passes. "
      "That's one that lasts less than {words.minutes(dip_minutes)}, draws more than "
      "{words.amps(battery.idle_milliamps)} throughout, and doesn't end with the load cut off "
      "or the readings stopping."
    </p>
    <p>
      <b>"In between, "</b>
      "the charge is counted in and out. Whatever the count has missed by at the next full point is "
      "spread back over the time since the last. With no next one, the count stops at full. "
      "A trickle below the full voltage never takes it above full."
    </p>
    <p>
      <b>"After a gap "</b>
      "of more than {gap_limit(battery)}, the charge is uncertain "
      "until the next full point. It's dotted, and has a question mark."
      if not history.log.left_out.is_empty() {
        " The hour that was left out when the clock went back is always a gap."
      }
    </p>
    if not battery.full_times.is_empty() { <FullTimes history={history}/> }
  </section>
}
