// The page: a map, with a panel on each side of it.
import widgets/shortcuts
import widgets/toasts
import widgets/tooltips
import ./advice { advise }
import ./snapshot { Snapshot }
import ./state/choices
import ./state/shown
import ./state/touches
import ./views/commands { CommandButtons, obey }
import ./views/help { Help, Legend }
import ./views/map { FlywayMap }
import ./views/marsh_card { MarshCard }
import ./views/report_panel { ReportPanel }
import ./views/scoreboard { Scoreboard }
import ./views/toolbox { Toolbox }

view Page() {
  var keys = shortcuts.Listener()

  <main
    class="dark"
    class.zoomed={choices.lens.zoom.scale > 1.0}
    on.keydown={if @keys.press(event, commands.shortcut_keys) is some(order) { obey(order) }}
  >
    <FlywayMap/>
    if shown.snapshot is some(snapshot) {
      <div class="west">
        <Controls snapshot={snapshot}/>
        <ReportPanel report={shown.report} on.close={shown.close_report()}/>
      </div>
      <Board snapshot={snapshot}/>
    }
    if commands.shows_help { <Help on.close={obey(:help)}/> }
    <toasts.ToastList/>
    <tooltips.Tooltips/>
  </main>
}

view Controls(snapshot: Snapshot) {
  <section class="controls">
    <h1>"Stepping Stones South"</h1>
    <p class="muted">"A bird flies only as far as its last meal allows."</p>
    <p class="advice" role="status">{advise(snapshot)}</p>
    <Toolbox protections_left={snapshot.flyway.protections_left()}/>
  </section>
}

view Board(snapshot: Snapshot) {
  <section class="board">
    <header><h2>{snapshot.date.text()}</h2><CommandButtons/></header>
    <Scoreboard snapshot={snapshot}/>
    <Legend/>
    if touches.pointed_at is some(:marsh(id)) and snapshot.marshes.get(id) is some(marsh) {
      <MarshCard
        snapshot={marsh}
        flyway={snapshot.flyway}
        is_any_cut_off={not snapshot.cut_off().is_empty()}
      />
    }
  </section>
}
