// Stretches of readings that several of the page's tests put together, for `csv_of`.

pub type Stretches = List<(Int, F64, F64)>

// This has no readings, and only sets the clock to 09:00 on 5 January 2026.
pub const at_nine: Stretches = [(630, 0.0, 0.0)]
pub const float: Stretches = [(6, 13.6, 1.0)]
pub const full: Stretches = [(6, 14.4, 2.0)]

// The lights are out for 50 minutes, it charges, and they come back.
pub const ending: Stretches = [(5, 11.9, -0.1), (13, 13.0, 10.0), (1, 12.4, -10.0)]

const down: Stretches = [(48, 12.4, -10.0), (1, 11.5, -10.0)]

// It's empty after 81 Ah.
pub const evening: Stretches = down + ending
