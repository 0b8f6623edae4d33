import ./state/cabin
import ./views/bar { Bar }
import ./views/summary { Summary }
import ./views/timeline { Timeline }

view Page() {
  <div class="page">
    <div class="night dark">
      <Bar/>
      <Summary report={cabin.report}/>
    </div>
    <main>
      <Timeline report={cabin.report}/>
    </main>
  </div>
}
