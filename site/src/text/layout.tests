// Drawn readings are written in drawn layouts, and have to be read back as they were.
import ../rules/helpers { new_year }
import ../rules/logbook { Level, Milliamps, Millivolts, Reading }
import ../words
import ./parse { parse }

type Thousandths = Decimal(3)
type Hundredths = Decimal(2)
type Clock = joined | apart | unix

data Line { millivolts: Millivolts, milliamps: Milliamps, gauge: Level, has_units: Bool }
type Lines = List<Line> where 1 <= it.size <= 5

fn reading_of(line: Line, index: Int) -> Reading {
  Reading {
    at: new_year + 600 * index,
    millivolts: line.millivolts,
    milliamps: line.milliamps,
    gauge: line.gauge,
  }
}

fn time_cells(at: Int, clock: Clock) -> List<Text> {
  match clock {
    :joined => [words.written("%F %R", at)]
    :apart => [words.written("%F", at), words.written("%R", at)]
    :unix => ["{at}"]
  }
}

fn amount_cells(line: Line) -> List<Text> {
  (volts, amps) = (Thousandths.units(line.millivolts), Thousandths.units(line.milliamps))
  gauge = Hundredths.units(line.gauge)
  if line.has_units { return ["{volts} V", "{amps}A", "{gauge}%"] }
  ["{volts}", "{amps}", "{gauge}"]
}

fn joined(rows: [List<Text>], separator: Separator) -> Text {
  rows.map(row => row.join("{Char(separator.mark)}")).join("\n")
}

test "each line is read as it was written, or else reported if it's above the header" (
  lines: Lines,
  separator: Separator,
  clock: Clock,
  header_at: u8?,
) {
  readings = List.filled_by(lines.size, i => reading_of(lines[i], i))
  var rows =
    List.filled_by(lines.size, i => time_cells(readings[i].at, clock) + amount_cells(lines[i]))
  above = header_at.map(it => Int(it) % lines.size) else 0
  if header_at is not none {
    times: List<Text> = if clock == :apart { ["date", "time"] } else { ["time"] }
    rows.insert(above, times + ["volts", "amps", "gauge"])
  }

  parsed = parse(joined(rows, separator))
  expect (parsed.log?.readings else []) == readings[above..]
  expect parsed.skipped.map(it => it.line) == List.filled_by(above, i => i + 1)
}

// What chargers and monitors log beside the battery's own voltage and current.
table Other     | title: Str {
  panel_volts   | "PV Voltage (V)"
  panel_amps    | "Solar current"
  array_amps    | "Array Current (A)"
  load_amps     | "Load current"
  charge_amps   | "Battery charge current"
  starter_volts | "Starter battery voltage"
  aux_volts     | "Aux V"
  lowest_volts  | "Battery voltage min"
  cell_volts    | "Cell 1 mV"
  mains_volts   | "AC out voltage"
  amp_hours     | "Battery amp hours"
  time_to_go    | "Battery time to go"
  temperature   | "Battery temperature"
}

table Naming | volts: Str            | amps: Str             | is_milli: Bool {
  short      | "V"                   | "I"                   | false
  plain      | "Voltage"             | "Current"             | false
  full       | "Battery voltage (V)" | "Battery current (A)" | false
  shunt      | "Shunt volts"         | "Shunt amps"          | false
  milli      | "Batt mV"             | "Batt mA"             | true
  spelled    | "millivolts"          | "milliamps"           | true
}

type Others = List<(Other, u8)> where it.size <= 5

test "the battery's columns are found, in either order and whatever others there are" (
  line: Line,
  naming: Naming,
  is_current_first: Bool,
  others: Others,
) {
  amounts = if naming.is_milli {
    ["{line.millivolts}", "{line.milliamps}"]
  } else {
    amount_cells(line)
  }

  var columns: List<(Text, Text)> = [(naming.volts, amounts[0]), (naming.amps, amounts[1])]
  if is_current_first { columns.reverse() }
  for (other, place) in others {
    columns.insert(Int(place) % (columns.size + 1), (other.title, "7"))
  }

  columns.insert(0, ("Timestamp", "{new_year}"))
  parsed = parse(joined([columns.map(it => it.0), columns.map(it => it.1)], :comma))
  expect parsed.log?.readings == [Reading { ..reading_of(line, 0), gauge: none }]
}

type Fraction = absent | point | one_place | two_places | four_places

// A whole number of millivolts or milliamps, as a spreadsheet may show it.
fn in_milli(amount: Int, is_grouped: Bool, fraction: Fraction) -> Text {
  whole = if is_grouped { amount.with_commas() } else { "{amount}" }
  match fraction {
    :absent => whole
    :point => "{whole}.250"
    :one_place => "{whole},2"
    :two_places => "{whole},25"
    :four_places => "{whole},2500"
  }
}

test "millivolts and milliamps are read back, with or without thousands and a fraction" (
  line: Line,
  separator: Separator,
  is_grouped: Bool,
  fraction: Fraction,
) {
  amounts =
    [Int(line.millivolts), line.milliamps].map(it => "\"{in_milli(it, is_grouped, fraction)}\"")
  parsed = parse(joined([["time", "mV", "mA"], ["{new_year}", amounts[0], amounts[1]]], separator))
  expect parsed.log?.readings == [Reading { ..reading_of(line, 0), gauge: none }]
}

table Language | time: Str | volts: Str | amps: Str {
  english      | "time"    | "volts"    | "amps"
  german       | "Zeit"    | "Spannung" | "Strom"
  french       | "Heure"   | "Tension"  | "Courant (A)"
  ukrainian    | "Час"     | "Напруга"  | "Струм"
  channels     | "t"       | "ch1"      | "ch2"
}

// Either amount would pass for the other. With no separator, there are spaces between the cells.
test "under any header, the right columns are read or she's warned, and with none she isn't" (
  language: Language?,
  is_current_first: Bool,
  separator: Separator?,
  clock: Clock,
  is_quoted: Bool,
) {
  var amounts: List<Text> = ["13.2", "6"], rows = List<List<Text>>()
  var names: List<Text> = [language?.volts else "", language?.amps else ""]
  if is_current_first {
    amounts.reverse()
    names.reverse()
  }

  if language is some(it) {
    times: List<Text> = if clock == :apart { ["date", it.time] } else { [it.time] }
    rows.push((times + names).map(name => if is_quoted { "\"{name}\"" } else { name }))
  }

  rows.push(time_cells(new_year, clock) + amounts)
  parsed =
    parse(separator.map(it => joined(rows, it)) else rows.map(row => row.join(" ")).join("\n"))
  first = (parsed.log else panic("nothing was read")).readings[0]
  if parsed.headings?.is_doubtful == true {
    expect language is not none and first.millivolts == if is_current_first { 6000 } else { 13_200 }
  } else {
    expect first.millivolts == if is_current_first and language is none { 6000 } else { 13_200 }
  }
}
