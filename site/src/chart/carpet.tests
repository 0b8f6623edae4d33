import ../rules/helpers { gap, history_of, new_year }

test "each half hour gets the tone of its charge, and a gap gets none" {
  // It's full from 00:30 on, half empty from 01:10, and dark from 02:00 to 02:10.
  // The readings resume at 03:20.
  stretches = [(6, 14.4, 0.0), (1, 12.0, -60.0), (4, 12.0, 0.0), (1, 12.0, -60.0), (2, 11.0, 0.0)]
  report = Report.of(history_of(stretches[..] + [gap, gap, (4, 12.0, 0.0)]))
  layers = weave(report, Span.between(new_year - day, new_year + day))
  expect layers.map(it => (it.tone, it.outline[..])) == [
    (:uncertain, "M1,0h1V1h-1ZM1,6h1V8h-1Z"),
    (:shade(19), "M1,1h1V2h-1Z"),
    (:shade(9), "M1,2h1V4h-1Z"),
    (:blackout, "M1,4h1V5h-1Z"),
  ]
}
