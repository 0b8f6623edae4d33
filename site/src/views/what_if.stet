// What more battery, less use or the generator would have done about each blackout.
import fields
import extra/data_table
import ../advice
import ../rules/report { Report }
import ../rules/verdicts { Tally }
import ../state/looking
import ../state/planning
import ../state/shelf
import ../words
import ./plan { PlanControls }

pub view WhatIf(report: Report) {
  live tally = Tally.of(planning.verdicts)

  <section class="panel what-if" aria-label="What if">
    <div>
      <h2>"What if"</h2>
      <p class="lead" role="status">
        <b>"{advice.headline(@tally)} "</b>
        {advice.remarks(@tally, planning.plan, report.history.battery)}
      </p>
      <PlanControls key={shelf.is_sample} can_recommend={@tally.judged > 0}/>
      <p class="muted">"These are estimates, so allow a margin."</p>
    </div>
    if not report.blackouts.is_empty() { <Verdicts report={report}/> }
  </section>
}

data Row { empty: Moment, verdict: Text, detail: Text?, is_prevented: Bool, position: Size }
Row is fields.Fields

const columns = [
  data_table.column("empty", "Blackout"),
  data_table.column("verdict", "Verdict", sortable: false),
]

view Verdicts(report: Report) {
  live rows = List.filled_by(report.blackouts.size, position => {
    verdict = planning.verdicts[position]
    Row {
      empty: Moment.from_ms(report.time_of(report.blackouts[position].empty) * 1000),
      verdict: advice.title(verdict),
      detail: advice.detail(verdict, planning.plan, report.history.battery),
      is_prevented: verdict == :prevented,
      position,
    }
  })

  live table = data_table.table(@rows, row => "{row.empty}", columns, default_sort: "empty")

  <div>
    <data_table.Table table={@table} label="Verdicts" cards={false}>
      view cell(row, field) {
        if field == "empty" {
          <button class="link" on.click={open_story(row.position)}>
            {words.moment(row.empty.ms() / 1000)}
          </button>
        } else {
          <span class="verdict">
            <b class.success={row.is_prevented}>{row.verdict}</b>
            if row.detail is some(detail) { ", {detail}" }
          </span>
        }
      }
    </data_table.Table>
    if @table.page_count > 1 { <data_table.Footer table={@table}/> }
  </div>
}

fn open_story(position: Size) {
  looking.choose(position)
  Window.focus("blackouts")
  Window.scroll_into_view("blackouts")
}
