import ../rules/calendar { season_hours }
import ../rules/census { Census }
import ../rules/essential { essential_marshes }
import ../rules/migration { Migration }
import ./geography { is_land, point_of }

test "every wetland is on land, and the seas and lakes aren't" {
  expect starting_flyway().marshes.all(marsh => is_land(point_of(marsh.spot)))
  (pacific, hudson_bay, superior) = (project(30, 135), project(59, 86), project(47.6, 87))
  expect not is_land(each(pacific, hudson_bay, superior))
}

test "the map's distances are near the globe's" {
  km = starting_flyway().km_between(Wetland.san_francisco.id(), Wetland.delaware.id())
  expect (Int(km) - 4035).abs() < 40
}

test "the first wetlands are as far apart as new ones have to be" {
  flyway = starting_flyway()
  for to in 0..flyway.marshes.size {
    for from in 0..to { expect flyway.km_between(from, to) >= 200 }
  }
}

test "each species winters far south of where it breeds, and only those grounds are refuges" {
  flyway = starting_flyway()
  (breeding, wintering) = homes(Species.all[each(0..Species.all.size)])
  expect breeding.north > 55 and wintering.north < 25
  expect flyway.marshes.count(marsh => marsh.status != :open) == 2 * Species.all.size
}

test "at the start, three species each depend on some marsh" {
  flyway = starting_flyway()
  stones = Species.all.map(species => {
    marshes = essential_marshes(flyway, species).map(id => flyway.marshes[id])
    marshes.filter(marsh => marsh.status != :refuge).map(marsh => marsh.name).join(", ")
  })

  expect stones == [
    "Devils Lake, Platte River, Aransas, Tamiahua Lagoon",
    "Gulf of Fonseca",
    "",
    "Orinoco Delta",
    "",
  ]
}

test "no bird is stranded in a year on the untouched flyway" {
  var migration = Migration(starting_flyway(), 2000)
  for _ in 0..2 * season_hours {
    migration.pass_hour()
    expect Census.of(migration).all.stranded == 0
  }

  expect migration.birds.all(bird => bird.heading == :north and bird.burned > 0)
}
