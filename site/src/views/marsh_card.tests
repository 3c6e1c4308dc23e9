import random
import test_tabs { BrowserTab, css, wait }
import ../atlas/geography { project, spot_at }
import ../atlas/wetlands { Wetland }
import ../rules/flyway { Change, Heading }
import ../visits { card, hover, marker, open_exhibit, place_of, touch }

test "the card describes the marsh under the pointer" with test_tabs {
  set_time_limit(5m)
  tab = open_exhibit(is_running: true)
  hover(tab, place_of(:platte))
  expect tab.texts(css(".marsh-card :is(h2, .role)"))
    == ["Platte River", "Essential: without it, soras have no route."]
  expect tab.has_text(css(".visitors"), "of 330 feeding places")
    and tab.has_text(css(".visitors"), "The queue has")

  hover(tab, place_of(:bigi_pan))
  expect tab.texts(css(".role")) == ["The wintering ground of the red knots."]
  hover(tab, place_of(:mingan))
  expect tab.texts(css(".marsh-card :is(label, .visitors)"))
    == ["Food 100%", "0 of 700 feeding places are taken."]
  touch(tab, place_of(:mingan))
  expect tab.texts(css(".marsh-card")) == ["Mingan Islands Drained. There's nothing to eat here."]
  expect tab.has_text(css(".advice"), "All the soras depend on Platte River.")
}

fn role_shown(tab: BrowserTab, wetland: Wetland) -> Text {
  hover(tab, place_of(wetland))
  tab.texts(css(".role"))[0]
}

test "with the Platte drained, the cards count the soras that are past the gap" with test_tabs {
  set_time_limit(5m)
  tab = open_exhibit()
  touch(tab, place_of(:platte))
  expect role_shown(tab, :aransas)
    == "Soras are already cut off, but 1,273 of them are past the gap and still need this marsh."
  expect role_shown(tab, :tamiahua)
    == "Soras are already cut off, but 2,437 of them are past the gap and still need this marsh."
  expect role_shown(tab, :devils_lake) == "Losing this one alone would cut off no more species."
  expect role_shown(tab, :fonseca) == "Essential: without it, teal have no route."
  expect tab.texts(css(".tag.essential")) == ["Gulf of Fonseca", "Orinoco Delta"]
}

test "the cards follow a refill at once, in a pause" with test_tabs {
  set_time_limit(5m)
  tab = open_exhibit()
  touch(tab, place_of(:platte))
  expect role_shown(tab, :mingan) == "Losing this one alone would cut off no more species."
  touch(tab, place_of(:platte))
  expect role_shown(tab, :aransas) == "Essential: without it, soras have no route."
  expect role_shown(tab, :mingan) == "Losing this one alone would cut off no species."
}

test "in spring the cards count the soras that are on their way home, protected or not"
    with test_tabs {
  set_time_limit(10m)
  tab = open_exhibit()

  // From hour 270, these frames come to just after hour 846.
  tab.click("Fast forward")
  wait(27s)
  tab.click("Fast forward")
  wait(1250ms)
  tab.set_frame_rate(20)
  wait(50ms)
  tab.click("Pause")
  expect tab.texts(css(".board header h2")) == ["Spring of year 1, day 12"]

  touch(tab, place_of(:aransas))
  devils_lake =
    "Soras are already cut off, but 11,033 of them are past the gap and still need this marsh."
  expect role_shown(tab, :devils_lake) == devils_lake
  expect role_shown(tab, :platte)
    == "Soras are already cut off, but 5,886 of them are past the gap and still need this marsh."
  touch(tab, place_of(:devils_lake), tool: "Protect")
  expect role_shown(tab, :devils_lake) == "Protected. {devils_lake}"
  expect role_shown(tab, :aransas) == "Drained. There's nothing to eat here."
}

test "a marsh can be touched through its own card, which covers it in a short window"
    with test_tabs {
  set_time_limit(5m)
  tab = open_exhibit()
  tab.resize(1100, 600)
  wait(250ms)
  hover(tab, place_of(:cabo_rojo))
  expect tab.bounding_box(css(".marsh-card")).overlaps(tab.bounding_box(marker("Cabo Rojo")))
  touch(tab, place_of(:cabo_rojo))
  expect tab.texts(css(".marsh-card")) == ["Cabo Rojo Drained. There's nothing to eat here."]
}

test "every marsh's card stays while it's pointed at, in any window" with test_tabs {
  set_time_limit(10m)
  tab = open_exhibit(gpu: :idle, is_running: true)
  tab.click("Pause")
  for (width, height) in [(1280, 800), (1280, 650), (1100, 600)] {
    tab.resize(width, height)
    wait(250ms)
    for wetland in Wetland.all {
      hover(tab, place_of(wetland))
      expect card(tab) == wetland.title
    }
  }
}

test "each species that still needs a marsh has a sentence, in the table's order" {
  snapshot = Snapshot.of(World(bird_count: 0))
  row = MarshSnapshot {
    ..snapshot.marshes[Wetland.platte.id()],
    still_needing: [0, 2, 20_000, 0, 1],
  }

  expect role_of(row, snapshot.flyway, true)
    == [
      "Essential: without it, soras have no route.",
      "Teal are already cut off, but 2 of them are past the gap and still need this marsh.",
      "Sandpipers are already cut off, but 20,000 of them are past the gap and still need this marsh.",
      "Snow geese are already cut off, but 1 of them is past the gap and still needs this marsh.",
    ].join(" ")
}

fn role_in(snapshot: Snapshot, id: MarshId) -> Text {
  role_of(snapshot.marshes[id], snapshot.flyway, not snapshot.cut_off().is_empty())
}

test "a marsh is no longer needed once the birds that were past the gap have gone by" {
  set_time_limit(5m)
  var world = World()
  world.apply(:drain(Wetland.platte.id()))
  world.advance(300)
  for wetland in [Wetland.aransas, :tamiahua] {
    expect role_in(Snapshot.of(world), wetland.id())
      == "Losing this one alone would cut off no more species."
  }
}

test "a marsh can be essential to one species, and still needed by another that's cut off" {
  set_time_limit(5m)
  var world = World()
  world.advance(846 - 270)
  world.apply(:drain(Wetland.orinoco.id()))
  world.apply(:drain(Wetland.fonseca.id()))
  expect world.dependents(Wetland.cauto.id()) == [:sandpiper]
  expect role_in(Snapshot.of(world), Wetland.cauto.id())
    == "Essential: without it, sandpipers have no route. Red knots are already cut off, "
      + "but 2,326 of them are past the gap and still need this marsh."
}

// The wet marshes that are linked to this one, found by flooding outward. `lost` counts as dry.
fn linked(end: MarshId, species: Species, flyway: Flyway, lost: MarshId? = none) -> List<MarshId> {
  var found: List<MarshId> = [end], done = 0
  while done < found.size {
    for id, marsh in flyway.marshes {
      if marsh.status == :drained or lost == id or found.has(id) { continue }
      if flyway.km_between(found[done], id) <= species.range { found.push(id) }
    }

    done += 1
  }

  found
}

// What the card of a wet marsh that's no refuge should say, found by taking that marsh away.
fn model_role(id: MarshId, world: World) -> Text {
  flyway = world.migration.flyway
  var dependents = List<Species>(), sentences = List<Text>(), is_any_cut_off = false
  for at, species in Species.all {
    grounds = flyway.grounds(species)
    if linked(grounds.wintering, species, flyway).has(grounds.breeding) {
      if not linked(grounds.wintering, species, flyway, lost: id).has(grounds.breeding) {
        dependents.push(species)
      }

      continue
    }

    is_any_cut_off = true
    var count = 0
    for (heading, goal) in [(Heading.south, grounds.wintering), (Heading.north, grounds.breeding)] {
      (before, after) = (linked(goal, species, flyway), linked(goal, species, flyway, lost: id))
      count += world.migration.birds.count(
        bird => bird.species == species
          and bird.heading == heading
          and bird.marsh != id
          and before.has(bird.marsh)
          and not after.has(bird.marsh)
      )
    }

    name = ["Soras", "Teal", "Sandpipers", "Red knots", "Snow geese"][at]
    (verb, need) = if count == 1 { ("is", "needs") } else { ("are", "need") }
    if count > 0 {
      sentences.push(
        "{name} are already cut off, but {count} of them {verb} past the gap and still {need} this marsh."
      )
    }
  }

  if not dependents.is_empty() {
    sentences.insert(0, "Essential: without it, {list_species(dependents)} have no route.")
  }

  if not sentences.is_empty() { return sentences.join(" ") }
  "Losing this one alone would cut off no {if is_any_cut_off { "more " } else { "" }}species."
}

test "every card agrees with a plain model, whatever has been done and in either season" (
  seed: u32,
) {
  set_time_limit(10m)
  var world = World(bird_count: 200), dice = random.new(seed)
  world.has_droughts = true
  world.advance(F64(dice.below(1152)))
  for _ in 0..4 {
    for _ in 0..8 {
      id = MarshId(dice.below(world.migration.flyway.marshes.size))
      spot = spot_at(project(F32(10 + dice.below(50)), F32(70 + dice.below(50))))
      changes: List<Change> = [
        :drain(id),
        :drain(id),
        :refill(id),
        :protect(id),
        :dig(spot, "New"),
        :remove(world.migration.flyway.marshes.size - 1),
      ]

      // A change that's refused does nothing.
      world.apply(changes[dice.below(changes.size)]) catch _ {}
    }

    world.advance([0.0, 0.0, 20.0, 400.0][dice.below(4)])
    snapshot = Snapshot.of(world)
    for id, marsh in snapshot.flyway.marshes {
      if marsh.status is :open | :protected {
        expect role_in(snapshot, id) == model_role(id, world)
      }
    }
  }
}
