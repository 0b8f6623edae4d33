import ./battery { Efficiency }

// Usual values for a 12 V bank, in millivolts. The tail is in milliamps for each amp-hour on the
// label.
pub table Chemistry | label: Str          | full: Int | empty: Int | tail: Int | kept: Efficiency {
  lead_acid         | "Lead-acid"         | 14_200    | 11_600     | 15        | 94
  lithium           | "Lithium (LiFePO₄)" | 14_000    | 12_000     | 40        | 99
}
