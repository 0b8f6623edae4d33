// The whole log as a picture, with a column for each day and a row for each half hour.
import ../rules/logbook { day, full_level }
import ../rules/report { Report }
import ../rules/span { Span }

pub const rows = 48
const row_seconds = day / rows
pub const shades = 20

// A shade runs from 0, which is empty, to one less than `shades`.
pub type Tone = shade(Int) | uncertain | blackout

// All the cells of one tone, as the outline of a path.
pub data Layer { tone: Tone, outline: Text }

pub fn weave(report: Report, bounds: Span) -> List<Layer> {
  darks = report.blackouts.map(it => it.dark(report.history))
  var outlines = Map<Tone, Text>()
  for column, today in bounds.days() {
    if report.history.log.count_before(today.from) == report.history.log.count_before(today.to) {
      continue
    }

    darks_today = darks.filter(dark => dark.meets(today))
    tones =
      List.filled_by(rows, row => tone_at(report, darks_today, today.from + row * row_seconds))

    // Neighbors of one tone are drawn as one box.
    var top = 0
    for row in 1..=rows {
      if row < rows and tones[row] == tones[top] { continue }
      if tones[top] is some(tone) {
        outlines.get_or_insert(tone, "").add("M{column},{top}h1V{row}h-1Z")
      }

      top = row
    }
  }

  outlines.map((tone, outline) => Layer { tone, outline })
}

// Even the briefest blackout colors its cell. A cell with no reading has no tone.
fn tone_at(report: Report, darks: [Span], from: Int) -> Tone? {
  if darks.any(dark => dark.meets(Span { from, to: from + row_seconds - 1 })) { return :blackout }
  index = try report.history.reading_at(from + row_seconds / 2)
  if report.history.uncertain[index] { return :uncertain }
  :shade(report.history.estimates[index].level * shades / (full_level + 1))
}
