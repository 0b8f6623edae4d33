import ../rules/battery { Battery }
import ../rules/episodes { Episodes, StepSeconds, log_of_episodes }
import ../rules/helpers { gap, history_of, new_year }
import ../rules/history { History }

test "each half hour gets the tone of its charge, and a gap gets none" {
  // It's full from 00:30 on, half empty from 01:10, and dark from 02:00 to 02:10.
  // The readings resume at 03:20.
  stretches = [(6, 14.4, 0.0), (1, 12.0, -60.0), (4, 12.0, 0.0), (1, 12.0, -60.0), (2, 11.0, 0.0)]
  report = Report.of(history_of(stretches[..] + [gap, gap, (4, 12.0, 0.0)]))
  layers = weave(report, Span.between(new_year - day, new_year + day))
  expect layers.map(it => (it.tone, it.outline[..])) == [
    (:uncertain, "M1,0h1V1h-1ZM1,6h1V8h-1Z"),
    (:shade(19), "M1,1h1V2h-1Z"),
    (:shade(9), "M1,2h1V4h-1Z"),
    (:blackout, "M1,4h1V5h-1Z"),
  ]
}

// The tone of each cell, read back from boxes such as "M1,6h1V8h-1Z".
fn cells_of(layers: [Layer]) -> Map<Int, Tone> {
  var cells = Map<Int, Tone>()
  for layer in layers {
    for box in layer.outline.split('M').list()[1..] {
      numbers =
        box.replace("h1V", ",").replace("h-1Z", "").split(',').list().filter_map(it => it.to_int())
      [column, top, bottom] = numbers else panic("that isn't a box")
      for row in top..bottom { cells[column * 48 + row] = layer.tone }
    }
  }

  cells
}

test "a half hour is shaded only if the reading in its middle is certain" (
  step: StepSeconds,
  episodes: Episodes,
) {
  report = Report.of(History.of(log_of_episodes(step, episodes), Battery { gap_minutes: 15 }))
  (readings, indexes) =
    (report.history.log.readings, List.filled_by(report.history.log.size(), i => i))
  cells = cells_of(weave(report, Span.between(new_year, new_year + 3 * day)))
  for cell in 0..3 * 48 {
    from = new_year + cell * 1800
    nearest =
      indexes.min_by(i => (readings[i].at - from - 900).abs()) else panic("there are readings")
    is_dark = report.blackouts.any(
      it => readings[it.empty].at < from + 1800 and from <= readings[it.end].at
    )
    expected: Tone? = if is_dark {
      :blackout
    } else if (readings[nearest].at - from - 900).abs() > 450 {
      none
    } else if report.history.uncertain[nearest] {
      :uncertain
    } else {
      :shade(max(report.history.estimates[nearest].level - 1, 0) / 500)
    }

    expect cells.get(cell) == expected
  }
}
