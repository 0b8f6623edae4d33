import ../rules/battery { Battery }
import ./parse { parse }

test "what's written reads back the same" (log: Logbook) {
  expect parse(write_log(log)).log == log
  expect parse(write_history(History.of(log, Battery {}))).log == log
}
