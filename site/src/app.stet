// The page: a map, with a panel on each side of it.
import widgets/shortcuts
import widgets/toasts
import widgets/tooltips
import ./advice { advise }
import ./exhibit
import ./report { Report }
import ./views/commands { CommandButtons, obey }
import ./views/help { Help, Legend }
import ./views/map { FlywayMap }
import ./views/marsh_card { MarshCard }
import ./views/scoreboard { Scoreboard }
import ./views/season_report { SeasonReport }
import ./views/toolbox { Toolbox }

view Page() {
  var keys = shortcuts.Listener()

  <main
    class="dark"
    class.zoomed={exhibit.lens.zoom.scale > 1.0}
    on.keydown={if @keys.press(event, commands.shortcut_keys) is some(order) { obey(order) }}
  >
    <FlywayMap/>
    if exhibit.report is some(report) {
      <div class="west">
        <Controls report={report}/>
        <SeasonReport outcome={exhibit.outcome} on.close={exhibit.close_outcome()}/>
      </div>
      <Board report={report}/>
    }
    if commands.shows_help { <Help on.close={obey(:help)}/> }
    <toasts.ToastList/>
    <tooltips.Tooltips/>
  </main>
}

view Controls(report: Report) {
  <section class="controls">
    <h1>"Stepping Stones South"</h1>
    <p class="muted">"A bird flies only as far as its last meal allows."</p>
    <p class="advice" role="status">{advise(report)}</p>
    <Toolbox protections_left={report.flyway.protections_left()}/>
  </section>
}

view Board(report: Report) {
  <section class="board">
    <header><h2>{report.date.text()}</h2><CommandButtons/></header>
    <Scoreboard report={report}/>
    <Legend/>
    if exhibit.pointed_at is some(:marsh(id)) and report.marshes.get(id) is some(marsh) {
      <MarshCard
        report={marsh}
        flyway={report.flyway}
        is_any_cut_off={not report.cut_off().is_empty()}
      />
    }
  </section>
}
