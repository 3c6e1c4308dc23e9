import random
import test_tabs { BrowserTab, css }
import ../atlas/geography { project, spot_at }
import ../atlas/wetlands { Wetland }
import ../rules/flyway { Change, Heading }
import ../visits { hover, open_exhibit, open_paused, place_of, touch }

test "the card describes the marsh under the pointer" with test_tabs {
  set_time_limit(5m)
  tab = open_exhibit()
  hover(tab, place_of(:platte))
  expect tab.texts(css(".marsh-card :is(h2, .role)"))
    == ["Platte River", "Essential: without it, soras have no route."]
  expect tab.has_text(css(".visitors"), "of 330 feeding places")
    and tab.has_text(css(".visitors"), "The queue has")

  hover(tab, place_of(:bigi_pan))
  expect tab.texts(css(".role")) == ["The wintering ground of the red knots."]
  hover(tab, place_of(:mingan))
  expect tab.texts(css(".marsh-card :is(label, .visitors)"))
    == ["Food 100%", "0 of 700 feeding places are taken."]
  touch(tab, place_of(:mingan))
  expect tab.texts(css(".marsh-card")) == ["Mingan Islands Drained. There's nothing to eat here."]
  expect tab.has_text(css(".advice"), "All the soras depend on Platte River.")
}

fn role_shown(tab: BrowserTab, wetland: Wetland) -> Text {
  hover(tab, place_of(wetland))
  tab.texts(css(".role"))[0]
}

test "with the Platte drained, the cards count the soras that are past the gap" with test_tabs {
  set_time_limit(5m)
  tab = open_paused()
  touch(tab, place_of(:platte))
  expect role_shown(tab, :aransas)
    == "Soras are already cut off, but 1,273 of them are past the gap and still need this marsh."
  expect role_shown(tab, :tamiahua)
    == "Soras are already cut off, but 2,437 of them are past the gap and still need this marsh."
  expect role_shown(tab, :devils_lake) == "Losing this one alone would cut off no more species."
  expect role_shown(tab, :fonseca) == "Essential: without it, teal have no route."
  expect tab.texts(css(".tag.essential")) == ["Gulf of Fonseca", "Orinoco Delta"]
}

fn role_in(report: Report, id: MarshId) -> Text { role_of(report.marshes[id], report.flyway) }

// The wet marshes that are linked to this one, found by flooding outward. `lost` counts as dry.
fn linked(end: MarshId, species: Species, flyway: Flyway, lost: MarshId? = none) -> List<MarshId> {
  var found: List<MarshId> = [end], done = 0
  while done < found.size {
    for id, marsh in flyway.marshes {
      if marsh.status == :drained or lost == id or found.has(id) { continue }
      if flyway.km_between(found[done], id) <= species.range { found.push(id) }
    }

    done += 1
  }

  found
}

// What the card of a wet marsh that's no refuge should say, found by taking that marsh away.
fn model_role(id: MarshId, world: World) -> Text {
  flyway = world.migration.flyway
  var dependents = List<Species>(), sentences = List<Text>(), is_any_cut_off = false
  for at, species in Species.all {
    grounds = flyway.grounds(species)
    if linked(grounds.wintering, species, flyway).has(grounds.breeding) {
      if not linked(grounds.wintering, species, flyway, lost: id).has(grounds.breeding) {
        dependents.push(species)
      }

      continue
    }

    is_any_cut_off = true
    var count = 0
    for (heading, goal) in [(Heading.south, grounds.wintering), (Heading.north, grounds.breeding)] {
      (before, after) = (linked(goal, species, flyway), linked(goal, species, flyway, lost: id))
      count += world.migration.birds.count(
        bird => bird.species == species
          and bird.heading == heading
          and bird.marsh != id
          and before.has(bird.marsh)
          and not after.has(bird.marsh)
      )
    }

    name = ["Soras", "Teal", "Sandpipers", "Red knots", "Snow geese"][at]
    (verb, need) = if count == 1 { ("is", "needs") } else { ("are", "need") }
    if count > 0 {
      sentences.push(
        "{name} are already cut off, but {count} of them {verb} past the gap and still {need} this marsh."
      )
    }
  }

  if not dependents.is_empty() {
    sentences.insert(0, "Essential: without it, {list_species(dependents)} have no route.")
  }

  if not sentences.is_empty() { return sentences.join(" ") }
  "Losing this one alone would cut off no {if is_any_cut_off { "more " } else { "" }}species."
}

test "every card agrees with a plain model, whatever has been done and in either season" (
  seed: u32,
) {
  set_time_limit(5m)
  var world = World(bird_count: 200), dice = random.new(seed)
  world.has_droughts = true
  world.advance(F64(dice.below(1152)))
  for _ in 0..4 {
    for _ in 0..8 {
      id = MarshId(dice.below(world.migration.flyway.marshes.size))
      spot = spot_at(project(F32(10 + dice.below(50)), F32(70 + dice.below(50))))
      changes: List<Change> = [:drain(id), :drain(id), :refill(id), :protect(id), :dig(spot, "New")]

      // A change that's refused does nothing.
      world.apply(changes[dice.below(changes.size)]) catch _ {}
    }

    world.advance([0.0, 0.0, 20.0, 400.0][dice.below(4)])
    report = Report.of(world)
    for id, marsh in report.flyway.marshes {
      if marsh.status is :open | :protected { expect role_in(report, id) == model_role(id, world) }
    }
  }
}
