// Each estimate of usable capacity, and the blackouts that gave none.
import fields
import extra/data_table
import ../rules/capacity { Run }
import ../rules/report { Report }
import ../state/looking
import ../words

data Row { empty: Moment, seconds: Int, charge: Int, percent: Int, position: Size? }
Row is fields.Fields

const columns = [
  data_table.column("empty", "Ran empty"),
  data_table.column("seconds", "Since full"),
  data_table.column("charge", "Usable"),
  data_table.column("percent", "Of label"),
]

fn row_of(report: Report, run: Run) -> Row {
  (full, empty) = (report.time_of(run.full), report.time_of(run.empty))
  Row {
    empty: Moment.from_ms(empty * 1000),
    seconds: empty - full,
    charge: run.charge,
    percent: run.percent_of_label(report.history.battery),
    position: report.blackouts.find_where(blackout => blackout.empty == run.empty),
  }
}

pub view Runs(report: Report) {
  live rows = report.history.runs.map(run => row_of(report, run))
  live table = data_table.table(@rows, row => "{row.empty}", columns, default_sort: "empty")

  <section class="panel runs" aria-label="Usable capacity">
    <h2>"Usable capacity"</h2>
    <p class="muted">
      "What the battery gave on each unbroken run from full to empty, less what it got back on the way."
    </p>
    <data_table.Table
      table={@table}
      label="Runs from full to empty"
      empty="There's no such run in these readings yet."
      cards={false}
    >
      view cell(row, field) { <Cell row={row} field={field}/> }
    </data_table.Table>
    if @table.page_count > 1 { <data_table.Footer table={@table}/> }
    if left_out(report) is some(text) { <p class="muted left-out">{text}</p> }
  </section>
}

view Cell(row: Row, field: Str) {
  match field {
    "empty" => <button class="link" on.click={show_run(row)}>
      {words.date(row.empty.ms() / 1000)}
    </button>
    "seconds" => "{words.duration(row.seconds)}"
    "charge" => <b>{words.rounded_amp_hours(row.charge)}</b>
    else => <span class="share">
      <i style.--share="{min(row.percent, 100)}%"></i>"{row.percent}%"
    </span>
  }
}

fn show_run(row: Row) {
  looking.choose(row.position else return)
  Window.scroll_into_view("timeline")
}

fn left_out(report: Report) -> Text? {
  without = report.blackouts.filter(blackout => blackout.run(report.history) is none)
  if without.is_empty() { return none }
  broken = without.count(blackout => blackout.origin != :full_point)
  var reasons = List<Text>()
  if broken > 0 {
    reasons.push("{broken} had no unbroken record back to a full charge")
  }

  if broken < without.size {
    reasons.push("{without.size - broken} didn't run down from full")
  }

  "{without.size.with_noun("blackout", "blackouts")} gave no estimate: {reasons.join(", and ")}."
}
