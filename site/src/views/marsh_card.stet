// What there is to know about the marsh that's being pointed at.
import ../advice { list_species }
import ../rules/flyway { Flyway }
import ../rules/marsh { MarshId }
import ../rules/needs { still_needs }
import ../rules/species { Species }
import ../snapshot { MarshSnapshot, Snapshot }
import ../world { World }

pub view MarshCard(snapshot: MarshSnapshot, flyway: Flyway, is_any_cut_off: Bool) {
  (marsh, birds) = (snapshot.marsh, snapshot.birds)

  <article class="marsh-card">
    <h2>{marsh.name}</h2>
    <p class="role" class.essential={not snapshot.dependents.is_empty()}>
      if marsh.status == :protected { <span class="protected">"Protected. "</span> }
      "{role_of(snapshot, flyway, is_any_cut_off)}"
    </p>
    if marsh.is_wet() {
      <label>
        "Food"
        <meter min="0" max="100" value={snapshot.food_percent}></meter>
        "{snapshot.food_percent}%"
      </label>
      <p class="visitors">
        "{birds.feeding.with_commas()} of {Int(marsh.places).with_commas()} feeding places are taken. "
        if birds.queuing > 0 { "The queue has {birds.queuing.with_commas()} more." }
      </p>
    }
  </article>
}

fn role_of(snapshot: MarshSnapshot, flyway: Flyway, is_any_cut_off: Bool) -> Text {
  claim if result.starts_with("Losing this one alone") {
    every birds in snapshot.still_needing { birds == 0 }
  }

  for species in Species.all {
    grounds = flyway.grounds(species)
    if grounds.breeding == snapshot.id { return "The breeding ground of the {species.plural}." }
    if grounds.wintering == snapshot.id { return "The wintering ground of the {species.plural}." }
  }

  if not snapshot.marsh.is_wet() { return "Drained. There's nothing to eat here." }
  if snapshot.dependents.is_empty() and snapshot.still_needing.all(birds => birds == 0) {
    if is_any_cut_off {
      return "Losing this one alone would cut off no more species."
    }

    return "Losing this one alone would cut off no species."
  }

  var sentences = List<Text>()
  if not snapshot.dependents.is_empty() {
    sentences.push("Essential: without it, {list_species(snapshot.dependents)} have no route.")
  }

  for species in Species.all {
    birds = snapshot.still_needing[Int(species)]
    if birds > 0 { sentences.push(need_of(species, birds)) }
  }

  sentences.join(" ")
}

fn need_of(species: Species, birds: Int) -> Text {
  name = species.plural.first_bytes(1).upper_ascii() + species.plural[1..]
  (are, need) = if birds == 1 { ("is", "needs") } else { ("are", "need") }
  "{name} are already cut off, but {birds.with_commas()} of them {are} past the gap "
    + "and still {need} this marsh."
}

// Once the hour's count has been taken, no card calls a marsh safe to lose while a bird needs it.
pub proof fn no_needed_marsh_is_called_safe(world: World, id: MarshId, is_any_cut_off: Bool) {
  require world.counted_at == world.migration.hours and id < world.migration.flyway.marshes.size
  claim if Snapshot.of(world) returns snapshot {
    if role_of(snapshot.marshes[id], snapshot.flyway, is_any_cut_off) returns role {
      if role.starts_with("Losing this one alone") {
        every bird in world.migration.birds { not still_needs(bird, id, world.migration.flyway) }
      }
    }
  }

  prove every bird in world.migration.birds {
    if still_needs(bird, id, world.migration.flyway) {
      world.migration.birds.count(
        other => other.species == bird.species and still_needs(other, id, world.migration.flyway)
      ) > 0
    }
  }
}
