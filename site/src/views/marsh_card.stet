// What there is to know about the marsh that's being pointed at.
import ../advice { list_species }
import ../report { MarshReport }
import ../rules/flyway { Flyway }
import ../rules/species { Species }

pub view MarshCard(report: MarshReport, flyway: Flyway) {
  (marsh, birds) = (report.marsh, report.birds)

  <article class="marsh-card">
    <h2>{marsh.name}</h2>
    <p class="role" class.essential={not report.dependents.is_empty()}>
      if marsh.status == :protected { <span class="protected">"Protected. "</span> }
      "{role_of(report, flyway)}"
    </p>
    if marsh.is_wet() {
      <label>
        "Food"
        <meter min="0" max="100" value={report.food_percent}></meter>
        "{report.food_percent}%"
      </label>
      <p class="visitors">
        "{birds.feeding.with_commas()} of {Int(marsh.places).with_commas()} feeding places are taken. "
        if birds.queuing > 0 { "The queue has {birds.queuing.with_commas()} more." }
      </p>
    }
  </article>
}

fn role_of(report: MarshReport, flyway: Flyway) -> Text {
  for species in Species.all {
    grounds = flyway.grounds(species)
    if grounds.breeding == report.id { return "The breeding ground of the {species.plural}." }
    if grounds.wintering == report.id { return "The wintering ground of the {species.plural}." }
  }

  if not report.marsh.is_wet() { return "Drained. There's nothing to eat here." }
  if report.dependents.is_empty() { return "Losing this one alone would cut off no species." }
  "Essential: without it, {list_species(report.dependents)} have no route."
}
