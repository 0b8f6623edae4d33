// The rules, in the terms of her own settings.
import ../rules/battery { Battery }
import ../rules/marks { dip_minutes }
import ../words

fn thousandths(amount: Int) -> Text { words.number(F64(amount) / 1000.0, 2) }

fn gap_limit(battery: Battery) -> Text {
  battery.gap_minutes?.with_noun("minute", "minutes")
    else "about one and a half of the logger's steps around it"
}

pub view Method(battery: Battery) {
  <section class="panel method" aria-label="How it's worked out">
    <h2>"How it's worked out"</h2>
    <p>
      <b>"Full "</b>
      "is {thousandths(battery.full_millivolts)} V or more, with the current tapered to "
      "{thousandths(battery.tail_milliamps)} A or less, for {battery.hold_minutes} minutes. "
      "A brief spike never counts."
    </p>
    <p>
      <b>"Empty "</b>
      "is {thousandths(battery.empty_millivolts)} V or less, unless it's a dip that passes. "
      "That's one that lasts less than {dip_minutes} minutes, draws more than "
      "{thousandths(battery.idle_milliamps)} A throughout, and doesn't end with the load cut off "
      "or the readings stopping."
    </p>
    <p>
      <b>"In between, "</b>
      "the charge is counted in and out. Whatever the count has missed by at the next full point is "
      "spread back over the time since the last. With no next one, the count stops at full. "
      "A trickle below the full voltage never takes it above full."
    </p>
    <p>
      <b>"After a gap "</b>
      "of more than {gap_limit(battery)}, the charge is uncertain "
      "until the next full point. It's dotted, and has a question mark."
    </p>
  </section>
}
