import ./atlas/geography { project, spot_at }
import ./atlas/wetlands { Wetland }

test "a second marsh beside an essential one takes away its mark" {
  var world = World(bird_count: 50)
  expect world.dependents(Wetland.platte.id()) == [:sora]
  expect world.dependents(Wetland.centla.id()).is_empty()
  world.apply(:dig(spot_at(project(42, 102)), "Spare"))
  expect world.dependents(Wetland.platte.id()).is_empty()
}

test "parts of an hour add up" {
  var world = World(bird_count: 50)
  for _ in 0..3 { world.advance(0.75) }
  expect world.migration.hours == opening_hour + 2 and world.part_hour == 0.25
}

test "the birds are counted once an hour, on the half hour" {
  var world = World(bird_count: 50)
  expect List.filled_by(4, _ => world.advance(0.4)) == [false, true, false, true]
  expect world.census == Census.of(world.migration.birds)
}

test "turning droughts off brings the rain at once" {
  var world = World(bird_count: 50)
  world.has_droughts = true
  while world.drought.weather is not :parched(_) { world.advance(1) }
  expect world.migration.flyway != starting_flyway()
  world.has_droughts = false
  world.advance(1)
  expect world.migration.flyway == starting_flyway()
}

test "the marks follow the map into a drought and out of it" {
  var world = World(bird_count: 50)
  (platte, aransas) = (Wetland.platte.id(), Wetland.aransas.id())
  world.has_droughts = true
  world.drought = Drought { weather: :looming(platte), hours_left: 1 }
  world.advance(1)

  // The soras are now cut off, and so have nothing left to lose.
  expect world.dependents(platte).is_empty() and world.dependents(aransas).is_empty()
  world.advance(7 * 24)
  expect world.dependents(platte) == [:sora] and world.dependents(aransas) == [:sora]
}
