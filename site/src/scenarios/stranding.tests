// When birds are stranded, and when they go on.
import ../atlas/wetlands { Wetland }
import ../rules/marsh { MarshId }
import ../rules/species { Species }
import ../world { World }

test "birds that are cut off while they queue are counted as stranded within the hour" {
  set_time_limit(2m)
  var world = World()
  platte = Wetland.platte.id()

  // Thousands of soras are queuing at the Platte, and these are their only ways on.
  world.apply(:drain(Wetland.salt_plains.id()))
  world.apply(:drain(Wetland.playas.id()))
  stuck = world.migration.birds.count(
    bird => bird.species == :sora and bird.marsh == platte and bird.activity is not :flying(_)
  )

  world.advance(1)
  expect stuck > 3000 and world.census.by_marsh[platte].stranded == stuck
}

test "a pile of stranded birds outlasts the season, and goes on south when it's helped" {
  var world = World(bird_count: 500)
  (salt_lake, platte) = (Wetland.salt_lake.id(), Wetland.platte.id())
  world.apply(:drain(platte))
  world.advance(300)

  // That's as near to their wintering ground as the soras can get.
  pile = world.census.by_marsh[salt_lake].stranded
  world.advance(500)
  expect world.migration.date().heading == :north
  expect pile > 0 and world.census.by_marsh[salt_lake].stranded == pile

  world.apply(:refill(platte))
  world.advance(2)
  expect world.census.all.stranded == 0
    and world.census.party_size(:sora, :south, salt_lake) == pile
}

test "soras with the fat to reach the Platte don't turn back when Devils Lake is drained" {
  set_time_limit(2m)
  var world = World()
  (devils_lake, platte) = (Wetland.devils_lake.id(), Wetland.platte.id())
  world.apply(:drain(devils_lake))
  needed = Species.sora.fat_for(world.migration.flyway.km_between(devils_lake, platte))
  before = copy world.migration.birds
  world.advance(1)

  var bound_for = List<MarshId>()
  for number, bird in before {
    if bird.species != :sora or bird.marsh != devils_lake or bird.activity != :feeding { continue }
    if bird.fat >= needed { bound_for.push(world.migration.birds[number].marsh) }
  }

  expect bound_for.size > 50 and bound_for.count(id => id != platte) == 0
}
