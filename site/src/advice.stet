// A sentence or two on how the flyway is doing, and what to try next.
import ./rules/report { SeasonReport }
import ./rules/species { Species }
import ./snapshot { Snapshot }
import ./tools { can_dig_again }

pub fn advise(snapshot: Snapshot) -> Text {
  if snapshot.drought.weather is :looming(id) and snapshot.flyway.marshes[id].status == :open {
    return "A drought is coming to {snapshot.flyway.marshes[id].name}. Protect it to keep it wet."
  }

  cut_off = snapshot.cut_off()
  if not cut_off.is_empty() {
    return "The gap is too wide for {list_species(cut_off)}. Choose Add, and bridge it."
  }

  if snapshot.marshes.max_by(row => row.needing_help) is some(worst) and worst.needing_help > 0 {
    if not worst.marsh.is_on_map() {
      remedy = if can_dig_again(worst.marsh.spot, snapshot.flyway) {
        "Choose Add, and touch their count."
      } else {
        "There's no room to dig there."
      }

      return "Birds are stranded where a marsh was removed. {remedy}"
    }

    remedy = if worst.marsh.is_wet() {
      "Add a marsh within their range."
    } else {
      "Refill it to feed them."
    }

    return "Birds are stranded at {worst.marsh.name}. {remedy}"
  }

  at_risk =
    snapshot.marshes.filter(row => row.marsh.status == :open and not row.dependents.is_empty())
  smallest = at_risk.min_by(row => row.marsh.places)
    else return "Well done. There's no one marsh whose draining could cut a species off."

  "All the {list_species(smallest.dependents)} depend on {smallest.marsh.name}. What if it were drained?"
}

// The sentence that leads a season's report.
pub fn sum_up(report: SeasonReport) -> Text {
  if not report.is_touched { return "You left the flyway as it was." }
  shifts = report.notable().map(species => {
    birds = report.score(species).difference()
    "{birds.abs().with_commas()} {if birds < 0 { "fewer" } else { "more" }} {species.plural}"
  })

  if shifts.is_empty() {
    return "Your changes made little difference to how many birds arrived."
  }

  "With your changes, {list_of(shifts)} arrived."
}

// Such as "soras, teal and red knots".
pub fn list_species(all: [Species]) -> Text { list_of(all.map(species => Text(species.plural))) }

fn list_of(names: [Text]) -> Text {
  if names.size <= 1 { return names.join("") }
  "{names[..names.size - 1].join(", ")} and {names[names.size - 1]}"
}
