// The counts of birds, in all and for each species.
import fields
import extra/data_table
import ../rules/census { Tally }
import ../rules/species { Species }
import ../snapshot { Snapshot, SpeciesSnapshot }
import ../state/choices

pub view Scoreboard(snapshot: Snapshot) {
  <Counts birds={snapshot.birds}/>
  <SpeciesTable snapshots={snapshot.species}/>
  <p class="ledger">
    "{kilograms(snapshot.food_eaten)} of food eaten, {kilograms(snapshot.fat_gained)} of fat gained"
  </p>
}

fn kilograms(milligrams: Int) -> Text { "{(milligrams / 1_000_000).with_commas()} kg" }

view Counts(birds: Tally) {
  <dl class="counts">
    <Count label="Arrived" birds={birds.arrived}/>
    <Count label="Waiting" birds={birds.waiting}/>
    <Count label="Flying" birds={birds.flying}/>
    <Count label="Queuing" birds={birds.queuing}/>
    <Count label="Feeding" birds={birds.feeding}/>
    <Count label="Stranded" birds={birds.stranded} class.alarm={birds.stranded > 0}/>
  </dl>
}

view Count(label: Str, birds: Int, ...div) {
  <div ...><dt>{label}</dt><dd>{birds.with_commas()}</dd></div>
}

data Row { species: Species, range: Text, forecast: Text, stranded: Text, is_cut_off: Bool }
Row is fields.Fields

fn Row.of(snapshot: SpeciesSnapshot) -> Row {
  Row {
    species: snapshot.species,
    range: "{Int(snapshot.species.range).with_commas()} km",
    forecast: snapshot.forecast_hours.map(hours => hours.ceil_div(24).with_noun("day", "days"))
      else "No route",
    stranded: snapshot.birds.stranded.with_commas(),
    is_cut_off: snapshot.forecast_hours is none,
  }
}

view SpeciesTable(snapshots: List<SpeciesSnapshot>) {
  live columns = [
    data_table.column("species", "Species", sortable: false),
    data_table.column("range", "Range", sortable: false, numeric: true),
    data_table.column("forecast", "Forecast", sortable: false, numeric: true),
    data_table.column("stranded", "Stranded", sortable: false, numeric: true),
  ]
  live table =
    data_table.table(snapshots.map(snapshot => Row.of(snapshot)), row => row.species.name, @columns)

  <data_table.Table table={@table} label="Species" cards={false} class="species-table">
    view cell(row, field) {
      match field {
        "species" => <FollowButton species={row.species}/>
        "range" => "{row.range}"
        else => <span class.alarm={row.is_cut_off}>{@table.cell_text(row, field)}</span>
      }
    }
  </data_table.Table>
}

view FollowButton(species: Species) {
  <button
    class="plain species {species.name}"
    aria-pressed={choices.followed == species}
    data-tip="Follow the {species.plural}"
    data-tip-side="left"
    on.click={choices.toggle_following(species)}
  >
    {species.title}
  </button>
}
