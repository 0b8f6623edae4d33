// Reads one cell of a pasted log.
import zone
import ../rules/logbook { Time, day }

// `offset` is the seconds ahead of UTC, if the text said.
pub data Stamp { seconds: Int, offset: Int? = none }

const clocks = ["%H:%M", "%H:%M:%S", "%I:%M %p", "%I:%M:%S %p"]

pub fn read_stamp(text: Str, is_month_first: Bool) -> Stamp? {
  if text.size is 10 | 13 and text.parse_digits(10) is some(count) {
    return Stamp { seconds: if text.size == 13 { count / 1000 } else { count }, offset: 0 }
  }

  // A date with no time of day would put all of its readings at midnight.
  if not text.has(':') { return none }
  parsed = try (zone.parse_iso8601(text) else read_spreadsheet_time(text, is_month_first))
  local = parsed.local_time()
  seconds = local.date.day_number() * day + local.time.ms_since_midnight() / 1000
  Stamp { seconds, offset: parsed.offset }
}

fn read_spreadsheet_time(text: Str, is_month_first: Bool) -> zone.ParsedTime? {
  slashed = if is_month_first { "%m/%d/%Y" } else { "%d/%m/%Y" }
  for date in [slashed, "%d.%m.%Y", "%Y/%m/%d", "%Y-%m-%d"] {
    for clock in clocks {
      if zone.parse("{date} {clock}", text) is some(parsed) { return parsed }
    }
  }

  none
}

// Whether this begins like a time, even one that can't be read.
pub fn is_like_a_time(text: Str) -> Bool {
  text.bytes.first() is some('0'..='9') and (text.has(':') or read_stamp(text, false) is not none)
}

// Whether this is a date such as 3/4/2026, which people read in two ways.
pub fn has_two_readings(text: Str) -> Bool { text.find('/') is some(1 | 2) }

// A download gives the offset in a cell of its own, which may be blank.
pub fn Stamp.with_offset(self, cell: Str) -> Stamp? {
  if cell.is_empty() or @offset is not none { return self }
  offset = try cell.to_int()
  if -day < offset < day { Stamp { ..self, offset } } else { none }
}

// The time on a clock that's `offset` ahead of UTC. Keeping to one clock all year means that summer
// time makes neither a gap nor an hour that happens twice.
pub fn Stamp.on_clock(self, offset: Int?) -> Time? {
  if @offset is some(own) and offset is some(wanted) { return Time.of(@seconds - own + wanted) }
  Time.of(@seconds)
}

// Reads a number that may have a decimal comma or its unit, and counts it in `parts` of one.
pub fn read_amount(text: Str, unit: Str, parts: F64) -> Int? {
  digits = text.strip_suffix(unit) else text
  (try digits.trim().replace(",", ".").replace("−", "-").to_float() * parts).round().to_int()
}

const digit = ascii_set("0123456789")

// For a cell in millivolts or milliamps, where a comma before exactly three digits marks thousands.
// One that comes after the decimal mark stays, so that the cell is refused.
pub fn without_thousands(text: Str) -> Text {
  var plain = ""
  for index, part in text.split(',').list() {
    is_whole = not plain.has('.') and not plain.has(',')
    if index > 0 and not (is_whole and part.bytes.skip(0, digit) == 3) { plain.push(',') }
    plain.add(part)
  }

  plain
}

expect ["-1,234,567", "12,400.5", "3,25", "1.234,567"].map(without_thousands)
  == ["-1234567", "12400.5", "3,25", "1.234,567"]
