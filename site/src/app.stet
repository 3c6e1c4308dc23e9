// The page: a map, with a panel on each side of it.
import widgets/toasts
import widgets/tooltips
import ./views/map { FlywayMap }
import ./views/toolbox { Toolbox }
import ./advice { advise }
import ./exhibit
import ./views/marsh_card { MarshCard }
import ./views/scoreboard { Scoreboard }

view Page() {
  <main class="dark">
    <FlywayMap/>
    if exhibit.report is some(report) {
      <section class="controls">
        <h1>"Stepping Stones South"</h1>
        <p class="muted">"A bird flies only as far as its last meal allows."</p>
        <p class="advice" role="status">{advise(report)}</p>
        <Toolbox protections_left={report.flyway.protections_left()}/>
      </section>
      <section class="board">
        <header><h2>{report.date.text()}</h2></header>
        <Scoreboard report={report}/>
        if exhibit.pointed_at is some(:marsh(id)) and report.marshes.get(id) is some(marsh) {
          <MarshCard report={marsh} flyway={report.flyway}/>
        }
      </section>
    }
    <toasts.ToastList/>
    <tooltips.Tooltips/>
  </main>
}
