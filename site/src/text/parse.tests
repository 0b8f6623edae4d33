import ../rules/helpers { new_year, reading }

// Two readings, which each layout below has to give.
const expected = [reading(18 * 60, 12.6, -3.25), reading(18 * 60 + 10, 12.55, 4.0)]

fn readings(text: Str, options: Options = Options {}) -> List<Reading> {
  parsed = parse(text, options: options)
  expect parsed.skipped.is_empty()
  parsed.log?.readings else []
}

test "the usual layouts are read" {
  text = each(
    "2026-01-01 18:00,12.6,-3.25\n2026-01-01 18:10,12.55,4",
    "\n2026-01-01 18:10  12.55  +4\n\n2026-01-01 18:00  12.6  −3.25\n",
    "\u{feff}time,volts,amps\r\n2026-01-01T18:00:00,12.6 V,-3.25 A\r\n2026-01-01T18:10:00,12.55V,4A\r\n",
    "Date;Time;Current (A);Voltage (V)\n1.1.2026;18:00;-3,25;12,6\n1.1.2026;18:10;4;12,55",
    "Logger 7\nTimestamp\tPV voltage\tBattery mV\tBattery mA\n1767290400\t0\t12600\t-3250\n1767291000000\t19\t12550\t4000",
    "\"time\",\"V\",\"A\"\n\"1/1/2026 6:00 PM\",\"12,6\",-3.25\n\"2026/01/01 18:10:00\",12.55,4",
  )
  expect readings(text) == expected
}

test "a comma marks thousands in millivolts and milliamps, and decimals in volts and amps" {
  text = each(
    "time,mV,mA\n2026-01-05 18:00,\"12,400\",\"-3,250\"",
    "time;volts;mA\n2026-01-05 18:00;12,400;-3,250",
    "time;volts;amps\n2026-01-05 18:00;12,400;-3,250",
  )
  expect readings(text) == [reading(4 * 1440 + 18 * 60, 12.4, -3.25)]
}

test "a reading that has its units isn't taken for the header" {
  text = "2026-01-01 18:00, 12.6 V, -3.25 A, 71%\n2026-01-01 18:10, 12.55 V, 4 A, 70%"
  expect readings(text)
    == [Reading { ..expected[0], gauge: 7100 }, Reading { ..expected[1], gauge: 7000 }]
}

test "a reading that comes before the header is reported" {
  parsed = parse("Logger 7\n2026-01-01 17:50,12.6,1\ntime,volts,amps\n2026-01-01 18:00,12.6,-3.25")
  expect parsed.log?.readings == [expected[0]] and parsed.skipped.map(it => it.line) == [2]
}

test "the battery's own voltage and current are read, among other columns like them" {
  text = each(
    "time,Voltage,Current,Starter battery voltage\n{new_year + 18 * 3600},12.6,-3.25,12.9",
    "time,PV voltage,PV current,Voltage,Current\n{new_year + 18 * 3600},19.5,4,12.6,-3.25",
    "time,Volts,Amp hours,Amps\n{new_year + 18 * 3600},12.6,-130,-3.25",
    "time,Volts,Current (milliamps)\n{new_year + 18 * 3600},12.6,-3250",
    "time,Volts,Amps,Battery time to go\n{new_year + 18 * 3600},12.6,-3.25,40",
  )
  expect readings(text) == [expected[0]]
}

test "the gauge is read if it's there, and a bad one costs only itself" {
  header = each("", "time,v,a,SOC %\n", "time,v,a,State of charge\n")
  text = "{header}2026-01-01 18:00,12,1,54.5%\n2026-01-01 18:10,12,1,--\n2026-01-01 18:20,12,1"
  expect readings(text).map(it => it.gauge else -1) == [5450, -1, -1]
}

test "the options turn the current round, and put the month first" {
  options = Options { is_discharge_positive: true, is_month_first: true }
  expect readings("1/2/2026 0:00,12,3", options: options) == [reading(1440, 12.0, -3.0)]
  expect readings("1/2/2026 0:00,12,3") == [reading(31 * 1440, 12.0, 3.0)]
  expect parse("1/2/2026 0:00,12,3").has_unclear_dates
  expect not parse("2026/1/2 0:00,12,3").has_unclear_dates
}

test "a change of the clocks makes no gap, if the times give their offsets" {
  text = "2026-01-01T18:00+01:00,12.6,-3.25\n2026-01-01T19:10+02:00,12.55,4"
  expect readings(text) == expected
}

test "the first time with an offset sets the clock, though the rest of its line can't be read" {
  text = "2026-01-01T17:50+01:00,low,0\n2026-01-01T17:00Z,12.6,-3.25"
  expect parse(text).log?.readings == [expected[0]]
}

test "each bad line is reported by its number, and the rest are kept" {
  parsed = parse("""
    time,volts,amps
    2026-01-01 18:00,12.6,-3.25
    2026-01-01,12.6,1
    2026-02-30 18:00,12.6,1
    2026-01-01 18:01,0,0
    2026-01-01 18:02,NaN,1
    2026-01-01 18:03,12.6,1e99
    2026-01-01 18:04,12,6,-3,25
    2026-01-01 18:05,12.6
    2026-01-01 18:06,"12.6,1
    2026-01-01 18:00,13,1
    """)
  expect parsed.skipped.map(it => "{it.line} {it.problem.name}").join(", ")
    == "3 bad_time, 4 bad_time, 5 bad_volts, 6 bad_volts, 7 bad_amps, 8 wrong_cells, 9 wrong_cells, 10 wrong_cells"
  expect parsed.log?.readings == [expected[0]] and parsed.repeats == 1
}

test "a download's line is reported if its offset or its hours can't be read" {
  cells = each("east,", "86400,", "-9223372036854775808,", "3600,last night")
  parsed =
    parse("time,volts,amps,utc_offset_seconds,left_out_hours\n2026-01-01 18:00,12.6,-3.25,{cells}")
  expect parsed.log is none and parsed.skipped == [Skipped { line: 2, problem: :bad_time }]
}

test "any text is read or refused, without a panic" (text: Text) {
  parsed = parse(text)
  expect (parsed.log?.size() else 0) + parsed.skipped.size + parsed.repeats <= text.lines().size
}
