import ./atlas/geography { project, spot_at }
import ./atlas/wetlands { Wetland }

// This is here since only World's own tests can set its weather.
pub fn parch(edit world: World, id: MarshId) {
  world.has_droughts = true
  world.drought = Drought { weather: :looming(id), hours_left: 1 }
  world.advance(1)
}

test "a second marsh beside an essential one takes away its mark" {
  var world = World(bird_count: 50)
  expect world.dependents(Wetland.platte.id()) == [:sora]
  expect world.dependents(Wetland.centla.id()).is_empty()
  world.apply(:dig(spot_at(project(42, 102)), "Second"))
  expect world.dependents(Wetland.platte.id()).is_empty()
}

test "parts of an hour add up" {
  var world = World(bird_count: 50)
  for _ in 0..3 { world.advance(0.75) }
  expect world.migration.hours == opening_hour + 2 and world.part_hour == 0.25
}

test "the birds are counted once an hour, on the half hour" {
  var world = World(bird_count: 50)

  // The opening hour has been counted already.
  expect world.census == Census.of(world.migration)
  expect List.filled_by(7, _ => world.advance(0.4))
    == [false, false, false, true, false, false, true]
  expect world.census == Census.of(world.migration)
}

test "birds that were stranded just before a pause are counted during it" {
  var world = World(bird_count: 500)
  world.apply(:drain(Wetland.platte.id()))
  for _ in 0..13 { world.advance(0.1) }
  stranded = world.migration.birds.count(bird => bird.activity is :stranded)
  is_recounted = world.advance(0)
  expect stranded > 0 and world.census.all.stranded == stranded
  expect is_recounted and not world.advance(0)
}
