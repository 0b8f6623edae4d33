// What became of each time at which she says that the battery was full.
import fields
import extra/data_table
import ../rules/battery { ClockTime }
import ../rules/full_times { Ruling, judge_time, reach_minutes }
import ../rules/history { History }
import ../rules/logbook { Logbook }
import ../words

data Row { time: Moment, is_used: Bool, detail: Text }
Row is fields.Fields

const columns = [
  data_table.column("time", "You said"),
  data_table.column("detail", "Result", sortable: false),
]

fn row_of(history: History, time: ClockTime) -> Row {
  ruling = judge_time(history.log, history.battery, time)
  Row {
    time: Moment.from_ms(time * 1000),
    is_used: ruling is :used(_),
    detail: detail(history.log, ruling),
  }
}

fn detail(log: Logbook, ruling: Ruling) -> Text {
  match ruling {
    :used(index) => "for the reading of {when(log, index)}"
    :too_far => "since no reading is within {words.minutes(reach_minutes)}"
    :too_low(index) =>
      "since the nearest reading, of {when(log, index)}, is at or below the empty voltage"
    :in_spike(index) =>
      "since the nearest reading, of {when(log, index)}, is in a brief spike. Try a time after it"
  }
}

fn when(log: Logbook, index: Size) -> Text { words.short_moment(log.readings[index].at) }

pub view FullTimes(history: History) {
  live rows = history.battery.full_times.map(time => row_of(history, time))
  live table = data_table.table(@rows, row => "{row.time}", columns, default_sort: "time")

  <div class="full-times">
    <p>
      <b>"Known to be full: "</b>
      "each time that's used makes its nearest reading a full point. "
      "{@rows.count(row => row.is_used).with_commas()} of {@rows.size.with_commas()} used."
    </p>
    <data_table.Table table={@table} label="Your times" cards={false}>
      view cell(row, field) {
        if field == "time" {
          <span>{words.moment(row.time.ms() / 1000)}</span>
        } else if row.is_used {
          <span><b class="success">"Used"</b>" {row.detail}."</span>
        } else {
          <span><b class="warning">"Not used"</b>", {row.detail}."</span>
        }
      }
    </data_table.Table>
    if @table.page_count > 1 { <data_table.Footer table={@table}/> }
  </div>
}
