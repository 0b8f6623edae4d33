// The readings that are open, and what's made of them.
import ../rules/battery { Battery }
import ../rules/history { History }
import ../rules/logbook { Logbook }
import ../rules/report { Report }
import ../sample/sample { sample_year }

pub var report = Report.of(History.of(sample_year(), Battery {}))

pub fn analyze(log: Logbook, battery: Battery) { @report = Report.of(History.of(log, battery)) }

pub fn reconsider(battery: Battery) {
  @report = Report.of(History.of(@report.history.log, battery))
}
