import ./atlas/geography { project, spot_at }
import ./atlas/wetlands { Wetland }

test "a second marsh beside an essential one takes away its mark" {
  var world = World(bird_count: 50)
  expect world.dependents(Wetland.platte.id()) == [:sora]
  expect world.dependents(Wetland.centla.id()).is_empty()
  world.apply(:dig(spot_at(project(42, 102)), "Spare"))
  expect world.dependents(Wetland.platte.id()).is_empty()
}

test "parts of an hour add up" {
  var world = World(bird_count: 50)
  for _ in 0..3 { world.advance(0.75) }
  expect world.migration.hours == opening_hour + 2 and world.part_hour == 0.25
}

test "the birds are counted once an hour, on the half hour" {
  var world = World(bird_count: 50)
  expect List.filled_by(4, _ => world.advance(0.4)) == [false, true, false, true]
  expect world.census == Census.of(world.migration.birds)
}

test "turning droughts off brings the rain at once" {
  var world = World(bird_count: 50)
  world.has_droughts = true
  while world.drought.weather is not :parched(_) { world.advance(1) }
  expect world.migration.flyway != starting_flyway()
  world.has_droughts = false
  world.advance(1)
  expect world.migration.flyway == starting_flyway()
}
