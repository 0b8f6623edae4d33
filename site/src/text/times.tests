import ../rules/helpers { new_year }

test "times are put in order, without blank lines, repeats or the spaces around them" {
  text = "2026-01-01 09:50\r\n\n \t\n 2026-01-01 09:20\u{a0}\n2026-01-01 09:50\n"
  expect read_times(text) == [new_year + 33_600, new_year + 35_400]
  expect read_times("").is_empty()
}

test "any other line is refused by its number" {
  text = each(
    "yesterday",
    "2026-02-30 09:00",
    "2026-01-05 24:00",
    "2026-01-05 09:60",
    "2026-01-05 09:5",
    "2026-01-05",
    "09:50",
    "05/01/2026 09:50",
    "2026-01-05 09:50+02:00",
    "2026-01-05 09:50:30",
    "1767606600",
    "2026-01-05 09:50, 2026-01-05 10:50",
  )
  expect read_times("2026-01-05 09:20\n\n{text}\nnor this") fails NotATime { line: 3, text }
}

test "a real time is taken, though no log could have it" {
  text = "0000-01-01 00:00\n1969-12-31 23:59\n2028-02-29 12:00\n9999-12-31 23:59"
  expect write_times(read_times(text)) == text
}

table Blank | text: Str {
  space     | " "
  tab       | "\t"
  no_break  | "\u{a0}"
  narrow    | "\u{202f}"
}

fn blanks(kinds: [Blank]) -> Text { kinds.map(kind => kind.text).join("") }

test "a line is read however it's spaced, so long as its date and time are apart" (
  drawn: ClockTime,
  before: List<Blank>,
  between: List<Blank>,
  after: List<Blank>,
) {
  time = ClockTime(drawn - drawn.floor_mod(60))
  (date, clock) = (words.written("%F", time), words.written("%R", time))
  line = "{blanks(before)}{date}{blanks(between)}{clock}{blanks(after)}"
  if between.is_empty() {
    expect read_times(line) fails NotATime { line: 1, .. }
  } else {
    expect read_times(line) == [time]
  }
}

test "what's written is read back" (times: List<ClockTime>) {
  whole = times.map(time => ClockTime(time - time.floor_mod(60)))
  read = read_times(write_times(whole))
  expect read.all(time => whole.has(time)) and whole.all(time => read.count(it => it == time) == 1)
  expect read == read.sorted()
}
