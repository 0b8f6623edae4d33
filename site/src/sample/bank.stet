// A tired lead-acid bank, with its charger, its inverter and a gauge that believes the label.

const label_amp_hours = 400.0
const efficiency = 0.925

// `depth` is the number of amp-hours below full, and `capacity` is where the inverter cuts out.
pub type Bank {
  pub capacity: F64 = 300.0,
  pub readonly depth: F64 = 28.0,
  pub readonly gauge: F64 = 0.93,
  pub readonly is_dark: Bool = false,
  hours_tapered: F64 = 0.0,
}

pub data Terminals { volts: F64, amps: F64 }

pub fn Bank.new() -> Bank { Bank {} }
pub fn Bank.level(self) -> F64 { (1.0 - @depth / @capacity).clamp(0.0, 1.0) }

// Lets some hours pass, and returns what a logger would see.
pub fn Bank.run(edit self, supply: F64, load: F64, hours: F64) -> Terminals {
  if @level() > 0.06 { @is_dark = false }
  surplus = supply - if @is_dark { 0.15 } else { load }
  terminals = if surplus > 0.0 { @charge(surplus, hours) } else { @discharge(surplus) }
  kept = if terminals.amps > 0.0 { efficiency } else { 1.0 }
  @depth = max(@depth - terminals.amps * kept * hours, 0.0)
  @gauge = (@gauge + terminals.amps * hours / label_amp_hours).clamp(0.0, 1.0)
  if @depth > 8.0 { @hours_tapered = 0.0 }
  terminals
}

// The charger holds 14.4 V while the current tapers, and then drops to a float.
fn Bank.charge(edit self, surplus: F64, hours: F64) -> Terminals {
  if @hours_tapered > 1.2 {
    return Terminals { volts: 13.5, amps: min(surplus, 0.7 + @depth) }
  }

  accepted = 2.5 + 0.85 * @depth
  if surplus < accepted {
    volts = 12.15 + 0.85 * @level() + 0.008 * surplus + 0.85 * surplus / accepted
    return Terminals { volts: min(volts, 14.15), amps: surplus }
  }

  if accepted < 6.0 {
    @hours_tapered += hours
    @gauge = 1.0
  }

  Terminals { volts: 14.4, amps: accepted }
}

fn Bank.discharge(edit self, amps: F64) -> Terminals {
  if @is_dark { return Terminals { volts: 11.82, amps } }
  if @depth >= @capacity {
    @is_dark = true
    return Terminals { volts: 11.5, amps }
  }

  knee = 0.2 * (-@level() / 0.06).exp()
  Terminals { volts: max(12.0 + 0.78 * @level() + 0.011 * amps - knee, 11.66), amps }
}

// The gauge takes a spike for a sign that the battery is fuller than it thought.
pub fn Bank.fool_gauge(edit self) { @gauge += (1.0 - @gauge) * 0.2 }
