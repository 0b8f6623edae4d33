// Shapes for a lane of the chart, which is 100 units each way.
import ../rules/span { Span }
import ./ticks { Axis, across }
import ./traces { Column, Trace }

pub data Frame { span: Span, axis: Axis }

pub fn Frame.point(self, at: Int, value: F64) -> Text {
  "{across(@span, at).to_fixed(2)},{@axis.down(value).to_fixed(1)}"
}

fn Frame.edge(self, columns: [Column], height: fn(Column) -> F64) -> Text {
  columns.map(column => @point(column.times.middle(), height(column))).join(" ")
}

// The step of no length at the end makes a lone reading show as a dot.
pub fn Frame.line(self, traces: [Trace], height: fn(Column) -> F64) -> Text {
  traces.map(trace => "M{@edge(trace.columns, height)}h0").join("")
}

pub fn Frame.area(
  self,
  traces: [Trace],
  top: fn(Column) -> F64,
  bottom: fn(Column) -> F64,
) -> Text {
  traces.map(it => "M{@edge(it.columns, top)} {@edge(it.columns.reversed(), bottom)}Z").join("")
}

// A dot for each time that's in sight, which a round stroke keeps round as the lane is stretched.
pub fn Frame.dots(self, points: [(Int, F64)]) -> Text {
  points.filter(it => @span.has(it.0)).map(it => "M{@point(it.0, it.1)}h0").join("")
}

// Percentages of the chart's width.
pub data Band { left: F64, width: F64 }

// Where these spans fall, given in order. Those too close to tell apart are joined.
pub fn bands(spans: [Span], shown: Span) -> List<Band> {
  var found = List<Band>()
  for span in spans {
    if not span.meets(shown) { continue }
    (left, right) =
      (across(shown, max(span.from, shown.from)), across(shown, min(span.to, shown.to)))
    if found.last() is some(last) and left - (last.left + last.width) < 0.15 {
      found[found.size - 1] = Band { left: last.left, width: right - last.left }
    } else {
      found.push(Band { left, width: right - left })
    }
  }

  found
}
