import widgets/dialog
import widgets/toasts
import widgets/tooltips
import ./rules/changes { Changes }
import ./rules/logbook { day, has_every_time }
import ./rules/report { Report }
import ./state/cabin
import ./state/own
import ./state/store
import ./views/bar { Bar }
import ./views/blackouts { Blackouts }
import ./views/method { Method }
import ./views/overview { Overview }
import ./views/runs { Runs }
import ./views/summary { Summary }
import ./views/timeline { Timeline }
import ./views/what_if { WhatIf }

// Unless she has said yes, what's saved has every time that the file has just been found to have.
claim before store.save(log, _) {
  dialog.confirm returned true or any store.read_file returned stored {
    stored is :missing
      or stored is :found(earlier) and log is some(whole) and has_every_time(whole, earlier)
  }
}

// A tab that was frozen may have old settings, so it catches up before it saves or changes them.
claim before store.save(_, _) { store.catch_up called }
claim before Changes.applied_to(_, _) { store.catch_up called }

// Nothing goes around `save`. The browser's locks count as storage too, and `in_turn` only takes
// one.
claim never uses Storage.set_file except [store.save, store.in_turn]

view Page() {
  <div class="page">
    if own.is_loading {
      <p class="empty" role="status">"Opening your readings…"</p>
    } else {
      <Findings report={cabin.report}/>
    }
    <dialog.ConfirmDialog/>
    <toasts.ToastList/>
    <tooltips.Tooltips/>
  </div>
}

view Findings(report: Report) {
  <div class="night dark">
    <Bar/>
    <Summary report={report}/>
    if report.history.log.end() - report.history.log.start() > 2 * day {
      <Overview report={report}/>
    }
  </div>
  <main>
    <Timeline report={report}/>
    <Blackouts report={report}/>
    <WhatIf report={report}/>
    <Runs report={report}/>
    <Method history={report.history}/>
  </main>
}
