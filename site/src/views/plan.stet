// The fields of What if, and the figures that it recommends for them.
import ../rules/plan { AddedAmpHours, CutPercent, GeneratorAmps, Plan, deepest_cut, most_added }
import ../state/planning
import ../state/shelf
import ../words

table Entry | label: Str                         | range: Str {
  added     | "Added usable capacity (Ah)"       | "0 to 20,000"
  cut       | "Cut in use (%)"                   | "0 to 90"
  generator | "Generator's charging current (A)" | "1 to 500"
}

fn Entry.in_plan(self, plan: Plan) -> Int {
  match self {
    :added => plan.added
    :cut => plan.cut
    :generator => plan.generator
  }
}

fn Entry.entered(self, text: Str, plan: Plan) -> Plan? {
  number = try whole_number(text.trim())
  match self {
    :added => Plan { ..plan, added: try AddedAmpHours.of(number) }
    :cut => Plan { ..plan, cut: try CutPercent.of(number) }
    :generator => Plan { ..plan, generator: try GeneratorAmps.of(number) }
  }
}

// A comma may only mark thousands, so "2,5" isn't taken for 25.
fn whole_number(text: Str) -> Int? {
  number = try text.replace(",", "").to_int()
  if text.has(',') and text != number.with_commas() { none } else { number }
}

pub view PlanControls(can_recommend: Bool) {
  // What she entered stays in its field if it's refused, and the plan stays as it was.
  var refused = Map<Entry, Text>()

  // This waits for the whole entry, or "91" would change the answer on its way through 9.
  fn enter(entry: Entry, text: Str) {
    if entry.entered(text, planning.plan) is some(plan) {
      _ = @refused.swap_remove(entry)
      shelf.set_plan(plan)
    } else {
      @refused[entry] = text
    }
  }

  <div class="entries">
    for entry in Entry.all {
      number = entry.in_plan(planning.plan)
      <label>
        {entry.label}
        <input
          inputmode="numeric"
          enterkeyhint="done"
          aria-invalid={@refused.has(entry)}
          value={@refused.get(entry) else "{number}"}
          on.change={enter(entry, value)}
        />
      </label>
      if @refused.has(entry) {
        <p class="danger" role="alert">
          "Enter a whole number from {entry.range}. The answer is still for {number.with_commas()}."
        </p>
      }
    }
    <small class="muted">"Press Enter or leave a field to see its answer."</small>
  </div>
  if can_recommend {
    (added, cut) = (planning.plan.added, planning.plan.cut)
    <h3>"To prevent all that can be judged"</h3>
    <p class="least">
      if planning.needed_capacity is some(least) {
        "Least added capacity, with use cut by {cut}%: "
        <button on.click={enter(:added, "{least}")}>"Add {words.exact_amp_hours(least)}"</button>
      } else {
        "With use cut by {cut}%, even adding {words.exact_amp_hours(most_added)} isn't enough."
      }
    </p>
    <p class="least">
      if planning.needed_cut is some(least) {
        "Least cut, with {words.exact_amp_hours(added)} added: "
        <button on.click={enter(:cut, "{least}")}>"Cut {least}%"</button>
      } else {
        "With {words.exact_amp_hours(added)} added, even a cut of {deepest_cut}% isn't enough."
      }
    </p>
  }
}
