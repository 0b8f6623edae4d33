// Writes logs as CSV that `parse` reads back.
import ../rules/history { History }
import ../rules/logbook { Logbook, Reading }
import ../words
import ./layout { left_out_heading, offset_heading }

type Thousandths = Decimal(3)
type Hundredths = Decimal(2)

const header = "time,volts,amps,gauge"

pub fn write_log(log: Logbook) -> Text {
  write_lines(log, header, index => cells(log.readings[index]))
}

// The readings, each with what was made of it. It's her backup, so it has their clock's offset too.
pub fn write_history(history: History) -> Text {
  clock_heading = history.log.offset.map(_ => ",{offset_heading}") else ""
  clock = history.log.offset.map(seconds => ",{seconds}") else ""
  write_lines(history.log, "{header},true_percent,uncertain,point{clock_heading}", index => {
    level = Hundredths.units(history.estimates[index].level)
    point = if history.marks[index] is :full | :empty { history.marks[index].name } else { "" }
    "{cells(history.log.readings[index])},{level},{history.uncertain[index]},{point}{clock}"
  })
}

// If any hours were left out, a last column has each on the line of its nearest reading.
fn write_lines(log: Logbook, headings: Str, line_at: fn(Size) -> Text) -> Text {
  var lines = List.filled_by(log.size(), index => line_at(index))
  if log.left_out.is_empty() { return "{headings}\n{lines.join("\n")}\n" }

  var hours = List.filled(log.size(), List<Text>())
  for from in log.left_out { hours[log.nearest(from)].push(words.written("%FT%T", from)) }
  for index, edit line in lines { line.add(",{hours[index].join(" ")}") }
  "{headings},{left_out_heading}\n{lines.join("\n")}\n"
}

fn cells(reading: Reading) -> Text {
  (volts, amps) = (Thousandths.units(reading.millivolts), Thousandths.units(reading.milliamps))
  gauge = reading.gauge.map(level => "{Hundredths.units(level)}") else ""
  "{words.written("%F %T", reading.at)},{volts},{amps},{gauge}"
}
