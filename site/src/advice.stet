// A sentence or two on how the flyway is doing, and what to try next.
import ./digging { can_dig_again }
import ./rules/flyway { Flyway }
import ./rules/marsh { Marsh }
import ./rules/report { SeasonReport }
import ./rules/species { Species }
import ./snapshot { Snapshot }

// The most urgent comes first.
pub fn advise(snapshot: Snapshot) -> Text {
  on_drought(snapshot)
    else on_gap(snapshot)
    else on_stranded(snapshot)
    else on_weakest_link(snapshot)
    else "Well done. There's no one marsh whose draining could cut a species off."
}

fn on_drought(snapshot: Snapshot) -> Text? {
  marsh = snapshot.flyway.marshes[try snapshot.threatened()]
  "A drought is coming to {marsh.name}. Protect it to keep it wet."
}

fn on_gap(snapshot: Snapshot) -> Text? {
  cut_off = snapshot.cut_off()
  if cut_off.is_empty() { return none }
  "The gap is too wide for {list_species(cut_off)}. Choose Add, and bridge it."
}

fn on_stranded(snapshot: Snapshot) -> Text? {
  worst = try snapshot.marshes.max_by(row => row.needing_help)
  if worst.needing_help == 0 { return none }
  place = if worst.marsh.is_on_map() {
    "at {worst.marsh.name}"
  } else {
    "where a marsh was removed"
  }

  "Birds are stranded {place}. {remedy_at(worst.marsh, snapshot.flyway)}"
}

fn remedy_at(marsh: Marsh, flyway: Flyway) -> Str {
  match marsh.history {
    :removed if can_dig_again(marsh.spot, flyway) => "Choose Add, and touch their count."
    :removed => "There's no room to dig there."
    _ if marsh.is_wet() => "Add a marsh within their range."
    else => "Refill it to feed them."
  }
}

// That's the smallest essential marsh that isn't protected.
fn on_weakest_link(snapshot: Snapshot) -> Text? {
  at_risk =
    snapshot.marshes.filter(row => row.marsh.status == :open and not row.dependents.is_empty())
  smallest = try at_risk.min_by(row => row.marsh.places)
  "All the {list_species(smallest.dependents)} depend on {smallest.marsh.name}. What if it were drained?"
}

// The sentence that leads a season's report.
pub fn sum_up(report: SeasonReport) -> Text {
  if not report.is_touched { return "You left the flyway as it was." }
  shifts = report.notable().map(species => {
    birds = report.score(species).difference()
    "{birds.abs().with_commas()} {if birds < 0 { "fewer" } else { "more" }} {species.plural}"
  })

  if shifts.is_empty() {
    return "Your changes made little difference to how many birds arrived."
  }

  "With your changes, {list_of(shifts)} arrived."
}

// Such as "soras, teal and red knots".
pub fn list_species(all: [Species]) -> Text { list_of(all.map(species => Text(species.plural))) }

fn list_of(names: [Text]) -> Text {
  if names.size <= 1 { return names.join("") }
  "{names[..names.size - 1].join(", ")} and {names[names.size - 1]}"
}
