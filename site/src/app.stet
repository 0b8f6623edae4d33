import ./state/cabin
import ./views/summary { Summary }

view Page() {
  <div class="night dark">
    <header class="bar">
      <span class="wordmark"><img src="/cabin.svg" alt=""/>"Cabin Battery Year"</span>
    </header>
    <Summary report={cabin.report}/>
  </div>
}
