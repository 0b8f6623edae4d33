import ./state/cabin
import ./views/summary { Summary }
import ./views/timeline { Timeline }

view Page() {
  <div class="page">
    <div class="night dark">
      <header class="bar">
        <span class="wordmark"><img src="/cabin.svg" alt=""/>"Cabin Battery Year"</span>
      </header>
      <Summary report={cabin.report}/>
    </div>
    <main>
      <Timeline report={cabin.report}/>
    </main>
  </div>
}
