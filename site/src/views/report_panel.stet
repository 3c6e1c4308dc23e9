// The panel that shows the report when a season turns.
import fields
import icons { Icon }
import extra/data_table
import ../advice { sum_up }
import ../rules/report { Score, SeasonReport }
import ../rules/species { Species }

pub view ReportPanel(report: SeasonReport?, on.close) {
  // A screen reader only announces changes to a region that was already there. The season's name
  // makes it a change even if the sentence is the same as last time.
  <p class="sr-only announcement" role="status">
    if report is some(latest) { "{latest.date.season_text()}. {sum_up(latest)}" }
  </p>
  if report is some(latest) {
    <section class="season-report" aria-label="The season's report">
      <header>
        <h2>{latest.date.season_text()}</h2>
        <button class="ghost icon small" aria-label="Close the report" on.click={on.close()}>
          <Icon name={icons.x}/>
        </button>
      </header>
      <p>{sum_up(latest)}</p>
      <ScoreTable report={latest}/>
    </section>
  }
}

// The row for all birds has no species.
data Row { species: Species?, arrived: Int, untouched: Int, difference: Int, stranded: Int }
Row is fields.Fields

fn Row.of(species: Species?, score: Score) -> Row {
  Row {
    species,
    arrived: score.arrived,
    untouched: score.untouched,
    difference: score.difference(),
    stranded: score.stranded,
  }
}

view ScoreTable(report: SeasonReport) {
  live columns = [
    data_table.column("species", "Species", sortable: false),
    data_table.column("arrived", "Arrived", sortable: false, numeric: true),
    data_table.column("untouched", "Untouched", sortable: false, numeric: true),
    data_table.column("difference", "Difference", sortable: false, numeric: true),
    data_table.column("stranded", "Stranded", sortable: false, numeric: true),
  ]
  live rows =
    Species.all.map(species => Row.of(species, report.score(species))) + [Row.of(none, report.all)]
  live table = data_table.table(@rows, row => row.species?.name else "all", @columns)
  live longest = report.by_species.map(score => max(score.arrived, score.untouched)).max() else 0

  <data_table.Table table={@table} label="Arrivals" cards={false} class="scores">
    view cell(row, field) {
      match field {
        "species" => if row.species is some(species) {
          <span class="species {species.name}">{species.title}</span>
          <span class="bars" aria-hidden="true">
            <span class="arrived" style.width="{percent(row.arrived, @longest)}%"></span>
            <span class="untouched" style.width="{percent(row.untouched, @longest)}%"></span>
          </span>
        } else {
          "All birds"
        }
        "arrived" => "{row.arrived.with_commas()}"
        "untouched" => "{row.untouched.with_commas()}"
        "difference" => "{with_sign(row.difference)}"
        else => <span class.alarm={row.stranded > 0}>{row.stranded.with_commas()}</span>
      }
    }
  </data_table.Table>
}

fn percent(birds: Int, longest: Int) -> F64 {
  if birds == 0 { 0.0 } else { 100.0 * F64(birds) / F64(longest) }
}

fn with_sign(birds: Int) -> Text {
  sign = if birds > 0 { "+" } else if birds < 0 { "−" } else { "" }
  "{sign}{birds.abs().with_commas()}"
}
