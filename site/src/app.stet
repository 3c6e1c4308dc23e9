// The page: a map, with a panel on each side of it.
import widgets/toasts
import ./views/map { FlywayMap }
import ./views/toolbox { Toolbox }
import ./exhibit
import ./views/scoreboard { Scoreboard }

view Page() {
  <main class="dark">
    <FlywayMap/>
    if exhibit.report is some(report) {
      <section class="controls">
        <h1>"Stepping Stones South"</h1>
        <p class="muted">"A bird can only fly as far as its last meal will carry it."</p>
        <Toolbox protections_left={report.flyway.protections_left()}/>
      </section>
      <section class="board">
        <header><h2>{report.date.text()}</h2></header>
        <Scoreboard report={report}/>
      </section>
    }
    <toasts.ToastList/>
  </main>
}
