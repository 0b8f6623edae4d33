// Reads a pasted log. A line that can't be read is reported and left out, and never guessed at.
import ../rules/logbook { Level, Logbook, Milliamps, Millivolts, Reading, Time }
import ./autumn { LeftOutHour, hours_to_leave_out }
import ./cells {
  Stamp, has_two_readings, is_like_a_time, read_amount, read_stamp, without_thousands,
}
import ./layout { Headings, Layout, find_layout, split }

pub data Options {
  is_discharge_positive: Bool = false,
  is_month_first: Bool = false,
  // The clock to put the times on, as seconds ahead of UTC. If it's none, the text's first is used.
  offset: Int? = none,
}

pub table Problem | message: Str {
  above_header    | "it comes before the header"
  wrong_cells     | "it has too few cells or too many"
  bad_time        | "its date and time can't be read"
  bad_volts       | "its voltage isn't a number from 1 to 500"
  bad_amps        | "its current isn't a number from −2000 to 2000"
}

pub data Skipped { key line: Int, problem: Problem }

pub data Parsed {
  log: Logbook? = none,
  skipped: List<Skipped> = [],
  // The number of readings left out because an earlier line had the same time.
  repeats: Int = 0,
  // The log also has any that a download says were left out before.
  newly_left_out: List<LeftOutHour> = [],
  has_unclear_dates: Bool = false,
  headings: Headings? = none,
}

pub fn parse(text: Str, options: Options = Options {}) -> Parsed {
  lines = (text.strip_prefix("\u{feff}") else text).lines()
  layout = find_layout(lines)
  rows = read_rows(lines, layout, options)
  var log = Logbook.of(rows.readings, left_out: rows.left_out, offset: rows.offset)

  // It takes the log's paces to tell that the clock went back.
  newly_left_out = if log is some(it) and it.offset is none {
    hours_to_leave_out(rows.readings, it)
  } else {
    []
  }

  if not newly_left_out.is_empty() { log = log?.leaving_out(newly_left_out.map(it => it.from)) }
  repeats = rows.readings.size - newly_left_out.sum(it => it.lines) - (log?.size() else 0)
  Parsed {
    log,
    skipped: rows.skipped,
    repeats,
    newly_left_out,
    has_unclear_dates: rows.has_unclear_dates,
    headings: layout.headings,
  }
}

// A part that's to be added to a log whose clock has this offset. `part` is what the text gave by
// itself. One from after the clocks changed is read again, and one that gives no offset is taken to
// be on that clock already.
pub fn on_clock(offset: Int?, take part: Logbook, text: Str, options: Options) -> Logbook? {
  if offset is none or part.offset == offset { return part }
  if part.offset is none { return part.with_offset(offset) }
  parse(text, options: Options { ..options, offset }).log
}

// What the lines say, in the order that they were pasted.
data Rows {
  readings: List<Reading> = [],
  left_out: List<Time> = [],
  offset: Int?,
  skipped: List<Skipped> = [],
  has_unclear_dates: Bool = false,
}

fn read_rows(lines: [Str], layout: Layout, options: Options) -> Rows {
  var rows = Rows { offset: options.offset }
  for index, line in lines {
    if line.is_blank() { continue }
    row = split(line, layout.separator)
    if layout.header_line is some(header) and index <= header {
      if row.any(is_like_a_time) {
        rows.skipped.push(Skipped { line: index + 1, problem: :above_header })
      }

      continue
    }

    if row.get(layout.date) is some(date) and has_two_readings(date) {
      rows.has_unclear_dates = true
    }

    rows.add(row, layout, options) catch problem {
      rows.skipped.push(Skipped { line: index + 1, problem })
    }
  }

  rows
}

// Unless the clock is set already, the first row that gives its offset from UTC sets it.
fn Rows.add(edit self, row: [Text], layout: Layout, options: Options) {
  needed = max(max(layout.date, layout.clock else 0), max(layout.volts, layout.amps)) + 1
  if not (needed <= row.size <= layout.width) { fail Problem.wrong_cells }

  stamp = read_time(row, layout, options) else fail Problem.bad_time
  @offset = @offset else stamp.offset
  reading = Reading {
    at: stamp.on_clock(@offset) else fail Problem.bad_time,
    millivolts: read_volts(row, layout) else fail Problem.bad_volts,
    milliamps: read_amps(row, layout, options) else fail Problem.bad_amps,
    gauge: read_gauge(row, layout),
  }

  left_out = read_left_out(row, layout, @offset) else fail Problem.bad_time
  @readings.push(reading)
  @left_out.extend(left_out)
}

fn read_time(row: [Text], layout: Layout, options: Options) -> Stamp? {
  time = if layout.clock is some(clock) {
    "{row[layout.date]} {row[clock]}"
  } else {
    row[layout.date]
  }

  read_stamp(time, options.is_month_first)?.with_offset(cell_in(row, layout.offset))
}

// The hours that a download's row says were left out, on the clock that has this offset.
fn read_left_out(row: [Text], layout: Layout, offset: Int?) -> List<Time>? {
  var hours = List<Time>()
  for text in cell_in(row, layout.left_out).words() {
    from = try read_stamp(text, false)?.with_offset(cell_in(row, layout.offset))
    hours.push(try from.on_clock(offset))
  }

  hours
}

// A column that the header or the row doesn't have is blank.
fn cell_in(row: [Text], column: Size?) -> Str {
  if column is some(it) and it < row.size { row[it] } else { "" }
}

fn read_volts(row: [Text], layout: Layout) -> Millivolts? {
  Millivolts.of(try read_milli(row[layout.volts], "V", layout.has_millivolts))
}

fn read_amps(row: [Text], layout: Layout, options: Options) -> Milliamps? {
  sign = if options.is_discharge_positive { -1.0 } else { 1.0 }
  Milliamps.of(try read_milli(row[layout.amps], "A", layout.has_milliamps, sign: sign))
}

// The thousandths of a unit, from a column that may count in those already.
fn read_milli(cell: Str, unit: Str, is_milli: Bool, sign: F64 = 1.0) -> Int? {
  if is_milli { return read_amount(without_thousands(cell), unit, sign) }
  read_amount(cell, unit, 1000.0 * sign)
}

// The gauge is only for comparison, so a reading is still good without it.
fn read_gauge(row: [Text], layout: Layout) -> Level? {
  Level.of(try read_amount(try row.get(try layout.gauge), "%", 100.0))
}
