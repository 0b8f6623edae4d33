// Works out how a pasted log is laid out.
import csv
import ./cells { is_like_a_time, read_amount }

// Each number is a column's position. `clock` is for a time of day that's apart from its date.
pub data Layout {
  // It's none if the cells have only spaces between them.
  separator: Separator?,
  header_line: Size? = none,
  width: Size,
  date: Size,
  clock: Size?,
  volts: Size,
  amps: Size,
  gauge: Size?,
  offset: Size? = none,
  left_out: Size? = none,
  has_millivolts: Bool = false,
  has_milliamps: Bool = false,
  headings: Headings? = none,
}

// What the header calls the columns that are read, and whether either may be the wrong one.
pub data Headings { volts: Text, amps: Text, is_doubtful: Bool }

pub table Separator | mark: csv.Separator {
  tab               | '\t'
  semicolon         | ';'
  comma             | ','
}

// The page writes these columns for a log whose clock it knows, or that it left an hour out of.
pub const offset_heading = "utc_offset_seconds"
pub const left_out_heading = "left_out_hours"

// Loggers often put a few lines about themselves above the header.
const lines_to_search = 30

const volt_words = ["voltage", "volts", "volt", "v", "mv", "millivolts"]
const amp_words = ["current", "amps", "amp", "amperes", "a", "i", "ma", "milliamps"]
const battery_words = ["battery", "batt", "bat"]

// A column with one of these words is about something else, or only a part of the battery's flow.
const other_words = [
  "pv", "solar", "panel", "panels", "array", "load", "inverter", "ac", "grid", "generator",
  "starter", "aux", "cell", "min", "max", "charge", "discharge", "hour", "hours",
]

pub fn find_layout(lines: [Str]) -> Layout {
  top = lines[..min(lines.size, lines_to_search)]
  for index, line in top {
    if named_layout(line, index) is some(layout) { return layout }
  }

  first = top.find_where(starts_with_a_digit) else return plain_layout("")
  layout = plain_layout(top[first])
  headings = top[..first].filter_map(line => unknown_headings(line, top[first], layout))
  Layout { ..layout, headings: headings.last() }
}

fn starts_with_a_digit(line: Str) -> Bool {
  (line.trim().strip_prefix("\"") else line.trim()).bytes.first() is some('0'..='9')
}

// A line of names above the first reading is a header that wasn't recognized, so it may give the
// columns another order.
fn unknown_headings(line: Str, reading: Str, layout: Layout) -> Headings? {
  row = split(line, separator_of(line) else layout.separator)
  names = row.count(cell => not cell.is_empty() and read_amount(cell, "", 1.0) is none)
  if row.size < 3 or names < 2 or row.any(is_like_a_time) { return none }

  // The date and the time of day may have one name between them.
  is_short = layout.clock is not none and row.size < split(reading, layout.separator).size
  shift = if is_short { 1 } else { 0 }
  Headings {
    volts: try row.get(layout.volts - shift),
    amps: try row.get(layout.amps - shift),
    is_doubtful: true,
  }
}

// With no header that's recognized, the columns are the time, the volts, the amps and perhaps the
// gauge.
fn plain_layout(line: Str) -> Layout {
  separator = separator_of(line)
  has_clock = split(line, separator).get(1)?.has(':') else false
  volts = if has_clock { 2 } else { 1 }
  clock: Size? = if has_clock { 1 } else { none }
  Layout { separator, width: volts + 3, date: 0, clock, volts, amps: volts + 1, gauge: volts + 2 }
}

fn named_layout(line: Str, index: Size) -> Layout? {
  separator = try separator_of(line)
  row = split(line, separator)

  // A reading's units would pass for the names of columns.
  if row.any(is_like_a_time) { return none }
  names = row.map(words_of)
  volts = try battery_column(names, volt_words)
  amps = try battery_column(names, amp_words)
  if volts.column == amps.column { return none }
  clock = column(names, ["time", "timestamp", "datetime"])
  date = column(names, ["date", "day"]) else clock else 0
  Layout {
    separator,
    header_line: index,
    width: names.size,
    date,
    clock: if clock == date { none } else { clock },
    volts: volts.column,
    amps: amps.column,
    gauge: battery_column(names, ["gauge", "soc"]).map(it => it.column)
      else names.find_where(it => it.has("state") and it.has("of")),
    offset: row.find(offset_heading),
    left_out: row.find(left_out_heading),
    has_millivolts: has_any(names[volts.column], ["mv", "millivolts"]),
    has_milliamps: has_any(names[amps.column], ["ma", "milliamps"]),
    headings: Headings {
      volts: row[volts.column],
      amps: row[amps.column],
      is_doubtful: volts.is_doubtful or amps.is_doubtful,
    },
  }
}

// The first column that has one of these words.
fn column(names: [List<Text>], words: [Str]) -> Size? {
  names.find_where(name => has_any(name, words))
}

// What a column's name says that it's about, from the likeliest to be the battery's own to the
// least.
type Subject = battery | unsaid | battery_and_other | other

table subject(names_battery: Bool, names_other: Bool) -> Subject {
  true  | false => :battery
  false | false => :unsaid
  true  | true  => :battery_and_other
  false | true  => :other
}

fn subject_of(name: [Text]) -> Subject {
  subject(has_any(name, battery_words), has_any(name, other_words))
}

data Choice { column: Size, is_doubtful: Bool }

// A charger's log has its panels' voltage too, so this is the likeliest column with one of these
// words. It's doubtful if it names something else, ties with another, or passes over all that name
// the battery.
fn battery_column(names: [List<Text>], words: [Str]) -> Choice? {
  subjects = names.map(name => if has_any(name, words) { some(subject_of(name)) } else { none })
  best = try Subject.all.first_where(it => subjects.has(it))
  is_doubtful = best is :battery_and_other | :other
    or subjects.count(it => it == best) > 1
    or best == :unsaid and subjects.has(:battery_and_other)
  Choice { column: try subjects.find(best), is_doubtful }
}

fn has_any(name: [Text], words: [Str]) -> Bool { name.any(word => words.any(it => it == word)) }

fn words_of(name: Str) -> List<Text> {
  spaced = name.lower_ascii().bytes.map(byte => if byte is 'a'..='z' { byte } else { ' ' })
  spaced.words().list().map(word => word.utf8_lossy())
}

fn separator_of(line: Str) -> Separator? { Separator.all.first_where(it => line.has(it.mark)) }

// A line whose quotes don't match has no cells.
pub fn split(line: Str, separator: Separator?) -> List<Text> {
  known = separator else return line.words().list().map(word => Text(word))
  rows = csv.rows(line, known.mark) catch _ { return [] }
  rows.flat_map(row => row.map(cell => Text(cell.trim())))
}
