// Writes logs as CSV that `parse` reads back.
import ../rules/history { History }
import ../rules/logbook { Logbook, Reading }
import ../words

type Thousandths = Decimal(3)
type Hundredths = Decimal(2)

const header = "time,volts,amps,gauge"

pub fn write_log(log: Logbook) -> Text { "{header}\n{log.readings.map(cells).join("\n")}\n" }

// The readings, each with what was made of it.
pub fn write_history(history: History) -> Text {
  var text = "{header},true_percent,uncertain,point\n"
  for index, reading in history.log.readings {
    level = Hundredths.units(history.estimates[index].level)
    point = if history.marks[index] is :full | :empty { history.marks[index].name } else { "" }
    text.add("{cells(reading)},{level},{history.uncertain[index]},{point}\n")
  }

  text
}

fn cells(reading: Reading) -> Text {
  (volts, amps) = (Thousandths.units(reading.millivolts), Thousandths.units(reading.milliamps))
  gauge = reading.gauge.map(level => "{Hundredths.units(level)}") else ""
  "{words.written("%F %T", reading.at)},{volts},{amps},{gauge}"
}
