import random
import ./advice { sum_up }
import ./atlas/geography { project, spot_at }
import ./atlas/wetlands { Wetland }
import ./rules/drought { Weather }

test "a second marsh beside an essential one takes away its mark" {
  var world = World(bird_count: 50)
  expect world.dependents(Wetland.platte.id()) == [:sora]
  expect world.dependents(Wetland.centla.id()).is_empty()
  world.apply(:dig(spot_at(project(42, 102)), "Spare"))
  expect world.dependents(Wetland.platte.id()).is_empty()
}

test "parts of an hour add up" {
  var world = World(bird_count: 50)
  for _ in 0..3 { world.advance(0.75) }
  expect world.migration.hours == opening_hour + 2 and world.part_hour == 0.25
}

test "the birds are counted once an hour, on the half hour" {
  var world = World(bird_count: 50)

  // The opening hour has been counted already.
  expect world.census == Census.of(world.migration)
  expect List.filled_by(7, _ => world.advance(0.4))
    == [false, false, false, true, false, false, true]
  expect world.census == Census.of(world.migration)
}

test "turning droughts off brings the rain at once" {
  var world = World(bird_count: 50)
  world.has_droughts = true
  while world.drought.weather is not :parched(_) { world.advance(1) }
  expect world.migration.flyway != starting_flyway()
  world.has_droughts = false
  world.advance(1)
  expect world.migration.flyway == starting_flyway()
}

fn World.parch(edit self, id: MarshId) {
  @has_droughts = true
  @drought = Drought { weather: :looming(id), hours_left: 1 }
  @advance(1)
}

test "the marks follow the map into a drought and out of it" {
  var world = World(bird_count: 50)
  (platte, aransas) = (Wetland.platte.id(), Wetland.aransas.id())
  world.parch(platte)

  // The soras are now cut off, and so have nothing left to lose.
  expect world.dependents(platte).is_empty() and world.dependents(aransas).is_empty()
  world.advance(7 * 24)
  expect world.dependents(platte) == [:sora] and world.dependents(aransas) == [:sora]
}

test "birds that were stranded just before a pause are counted during it" {
  var world = World(bird_count: 500)
  world.apply(:drain(Wetland.platte.id()))
  for _ in 0..13 { world.advance(0.1) }
  stranded = world.migration.birds.count(bird => bird.activity is :stranded)
  is_recounted = world.advance(0)
  expect stranded > 0 and world.census.all.stranded == stranded
  expect is_recounted and not world.advance(0)
}

test "the rain leaves a marsh that a visitor refilled and drained again, even within the hour" {
  var world = World(bird_count: 50)
  platte = Wetland.platte.id()
  world.parch(platte)
  world.apply(:refill(platte))
  world.apply(:drain(platte))
  world.advance(8 * 24)
  expect not world.migration.flyway.marshes[platte].is_wet()
}

test "birds that are cut off while they queue are counted as stranded within the hour" {
  set_time_limit(2m)
  var world = World()
  platte = Wetland.platte.id()

  // Thousands of soras are queuing at the Platte, and these are their only ways on.
  world.apply(:drain(Wetland.salt_plains.id()))
  world.apply(:drain(Wetland.playas.id()))
  stuck = world.migration.birds.count(
    bird => bird.species == :sora and bird.marsh == platte and bird.activity is not :flying(_)
  )

  world.advance(1)
  expect stuck > 3000 and world.census.by_marsh[platte].stranded == stuck
}

test "a pile of stranded birds outlasts the season, and goes on south when it's helped" {
  var world = World(bird_count: 500)
  (salt_lake, platte) = (Wetland.salt_lake.id(), Wetland.platte.id())
  world.apply(:drain(platte))
  world.advance(300)

  // That's as near to their wintering ground as the soras can get.
  pile = world.census.by_marsh[salt_lake].stranded
  world.advance(500)
  expect world.migration.date().heading == :north
  expect pile > 0 and world.census.by_marsh[salt_lake].stranded == pile

  world.apply(:refill(platte))
  world.advance(2)
  expect world.census.all.stranded == 0
    and world.census.party_size(:sora, :south, salt_lake) == pile
}

test "soras with the fat to reach the Platte don't turn back when Devils Lake is drained" {
  set_time_limit(2m)
  var world = World()
  (devils_lake, platte) = (Wetland.devils_lake.id(), Wetland.platte.id())
  world.apply(:drain(devils_lake))
  needed = Species.sora.fat_for(world.migration.flyway.km_between(devils_lake, platte))
  before = copy world.migration.birds
  world.advance(1)

  var bound_for = List<MarshId>()
  for number, bird in before {
    if bird.species != :sora or bird.marsh != devils_lake or bird.activity != :feeding { continue }
    if bird.fat >= needed { bound_for.push(world.migration.birds[number].marsh) }
  }

  expect bound_for.size > 50 and bound_for.count(id => id != platte) == 0
}

fn World.advance_to(edit self, hour: Int) { @advance(F64(hour - @migration.hours)) }

// Whether the marsh has water on the visitor's flyway, and on the untouched one.
fn World.waters(self, id: MarshId) -> (Bool, Bool) {
  (@migration.flyway.marshes[id].is_wet(), @untouched().flyway.marshes[id].is_wet())
}

test "a drought runs its course on the untouched flyway, whatever the visitor does to their marsh" {
  var world = World(bird_count: 50)
  world.has_droughts = true
  while world.drought.weather == :calm { world.advance(1) }
  :looming(id) = world.drought.weather else panic("a drought begins with a warning")
  announced = world.migration.hours
  (delay, change): (Int, Change) =
    each((0, :protect(id)), (95, :protect(id)), (40, :drain(id)), (96, :refill(id)))
  world.advance_to(announced + delay)
  world.apply(change)
  for (hours, is_wet) in [(96, false), (263, false), (264, true)] {
    world.advance_to(announced + hours)
    expect world.waters(id) == (change != :drain(id), is_wet)
  }
}

test "a drought at a dug marsh passes the untouched flyway by" {
  var world = World(bird_count: 50)
  world.has_droughts = true
  world.apply(:drain(Wetland.platte.id()))
  world.apply(:dig(spot_at(project(41.5, 96)), "Bridge"))
  while world.drought.weather != :parched(49) { world.advance(1) }
  expect world.untouched().flyway == starting_flyway()
}

test "a drought or a warning ends with its marsh, and no other marsh's does" {
  var world = World(bird_count: 50)
  world.has_droughts = true
  world.apply(:drain(Wetland.platte.id()))
  world.apply(:dig(spot_at(project(41.5, 96)), "Bridge"))
  world.apply(:dig(spot_at(project(55, 70)), "Far off"))
  weather = each(Weather.looming(49), Weather.parched(49))
  while world.drought.weather != weather { world.advance(1) }
  world.apply(:remove(50))
  expect world.drought.weather == weather
  world.apply(:remove(49))
  expect world.drought == Drought {}

  // A marsh that's dug there within the hour has the same id, and none of its weather.
  world.apply(:dig(spot_at(project(41.5, 96)), "Bridge"))
  world.advance(F64(warning_hours))
  expect world.migration.flyway.marshes[49].is_wet()
}

test "the untouched birds move late in the hour, or at once in a pause, and never miss an hour" {
  var world = World(bird_count: 50)
  world.apply(:drain(Wetland.platte.id()))
  lags = [0.6, 0.6, 0.6, 0.1, 0.2, 0.95, 0.0].map(hours => {
    world.advance(hours)
    world.migration.hours - world.untouched().hours
  })

  expect lags == [0, 1, 1, 0, 1, 1, 0]
  var left_alone = World(bird_count: 50)
  left_alone.advance(3)
  expect world.untouched().birds == left_alone.migration.birds
}

// The untouched flyway as the ticket words it. It runs from the first hour, and goes by the clock.
data Model { migration: Migration, spells: List<(MarshId, Int)> = [] }

fn Model.pass_hour(edit self, has_droughts: Bool) {
  @migration.pass_hour()
  if not has_droughts { @spells.clear() }
  for id in 0..49 {
    is_dry = @spells.any(((at, hour)) => at == id and 96 <= @migration.hours - hour < 96 + 168)
    if is_dry == @migration.flyway.marshes[id].is_wet() {
      @migration.apply(if is_dry { :drain(id) } else { :refill(id) })
    }
  }
}

test "the untouched flyway agrees with a plain model, whatever the visitor does" {
  set_time_limit(5m)
  var world = World(bird_count: 100), dice = random.new(u64(each(0..100)))
  var model = Model { migration: Migration(starting_flyway(), 100) }
  for _ in 0..270 { model.pass_hour(false) }

  // Until some hour, this visitor only protects.
  (bold_from, hours) = (dice.below(1500), 1500)
  var has_parted = false
  for hour in 0..hours {
    while dice.below(if world.drought.weather == :calm { 200 } else { 60 }) == 0 {
      id = match world.drought.weather {
        :looming(at) | :parched(at) if dice.below(2) == 0 => at
        else => MarshId(dice.below(world.migration.flyway.marshes.size))
      }

      spot = spot_at(project(F32(10 + dice.below(50)), F32(70 + dice.below(50))))
      changes: List<Change> = [
        :protect(id),
        :unprotect(id),
        :drain(id),
        :refill(id),
        :dig(spot, "New"),
        :remove(if id < 49 { world.migration.flyway.marshes.size - 1 } else { id }),
      ]
      choice = dice.below(if hour < bold_from { 2 } else { 6 })
      world.apply(changes[choice]) catch _ { continue }
      has_parted = has_parted or choice >= 2
    }

    world.has_droughts = dice.below(1000) > 0
    before = world.drought.weather
    if before is :looming(id) and world.migration.flyway.marshes[id].status == :protected {
      has_parted = true
    }

    world.advance(1)
    model.pass_hour(world.has_droughts)
    if world.drought.weather is :looming(id) and before == :calm {
      model.spells.push((id, world.migration.hours))
    }

    expect world.untouched().birds == model.migration.birds
    expect world.untouched().larders == model.migration.larders
    expect has_parted or world.migration.birds == model.migration.birds
  }
}

fn World.outcome(self) -> Outcome { @last_season else panic("no season has ended") }

fn World.arrived(self) -> List<Int> { @outcome().by_species.map(score => score.arrived) }

fn World.arrived_untouched(self) -> List<Int> {
  @outcome().by_species.map(score => score.untouched)
}

fn World.stranded(self) -> List<Int> { @outcome().by_species.map(score => score.stranded) }

const plain_autumn: List<Int> = [11_915, 5624, 19_537, 16_513, 13_873]
const plain_spring: List<Int> = [11_084, 3900, 16_464, 10_165, 15_494]

test "a season's outcome is for its last hour, however the frames fall" {
  set_time_limit(5m)
  var world = World()
  expect world.last_season is none
  world.advance_to(573)
  (frames, hours) = each((1, 5.0), (15, 0.35), (43, 7.0 / 60.0))
  for _ in 0..frames { world.advance(hours) }
  expect world.migration.hours == 578 and world.outcome().date == date_at(575)
  expect world.arrived() == plain_autumn and world.arrived_untouched() == plain_autumn
  expect world.outcome().all.arrived == 67_462 and world.outcome().all.untouched == 67_462
  expect sum_up(world.outcome()) == "You left the flyway as it was."
}

test "the arrivals become birds that are waiting when the season turns" {
  set_time_limit(5m)
  var world = World()
  for (hour, arrived, waiting) in [(270, 2007, 15_411), (575, 67_462, 0), (576, 0, 67_676)] {
    world.advance_to(hour)
    expect (world.census.all.arrived, world.census.all.waiting) == (arrived, waiting)
    expect (world.last_season is none) == (hour < 576)
  }
}

test "protecting the Platte for a while is a change, but shifts no figure" {
  set_time_limit(5m)
  var world = World()
  world.apply(:protect(Wetland.platte.id()))
  world.advance_to(400)
  world.apply(:unprotect(Wetland.platte.id()))
  world.advance_to(576)
  expect world.arrived() == plain_autumn and world.arrived_untouched() == plain_autumn
  expect sum_up(world.outcome()) == "Your changes made little difference to how many birds arrived."
}

test "draining the Platte costs the soras an autumn and a spring, in frames of any length" {
  set_time_limit(5m)
  var world = World()
  world.apply(:drain(Wetland.platte.id()))
  hours = each(0.35, 5.25)
  while world.migration.hours < 576 { world.advance(hours) }
  expect world.arrived() == [5109, 5566, 19_595, 16_490, 15_540]
  expect world.arrived_untouched() == plain_autumn and world.stranded() == [14_891, 0, 0, 0, 0]
  while world.migration.hours < 1152 { world.advance(hours) }
  expect world.arrived() == [0, 5079, 17_184, 9909, 16_781]
  expect world.arrived_untouched() == plain_spring
  expect sum_up(world.outcome())
    == "With your changes, 11,084 fewer soras, 1,287 more snow geese and 1,179 more teal arrived."
}

test "draining Great Salt Lake costs sandpipers, and refilling it later alters no outcome" {
  set_time_limit(5m)
  var world = World()
  world.apply(:drain(Wetland.salt_lake.id()))
  world.advance_to(600)
  autumn = world.outcome()
  expect world.arrived() == [12_145, 5021, 17_360, 18_061, 13_625]
  expect world.stranded() == [0, 391, 2055, 0, 0]
  expect sum_up(autumn)
    == "With your changes, 2,177 fewer sandpipers and 1,548 more red knots arrived."
  world.apply(:refill(Wetland.salt_lake.id()))
  world.advance(10)
  expect world.outcome() == autumn
}

fn world_with_orinoco_threatened() -> World {
  var world = World()
  world.has_droughts = true
  world.advance_to(606)
  expect world.drought.weather == :calm
  world.advance_to(607)
  expect world.drought.weather == :looming(Wetland.orinoco.id())
  world
}

// Each step has an hour, and what `waters` should give then.
fn World.expect_waters(edit self, wetland: Wetland, steps: [(Int, Bool, Bool)]) {
  for (hour, is_wet, is_wet_untouched) in steps {
    @advance_to(hour)
    expect @waters(wetland.id()) == (is_wet, is_wet_untouched)
  }
}

test "a drought that nobody keeps off makes no difference between the flyways" {
  set_time_limit(5m)
  var world = world_with_orinoco_threatened()
  world.expect_waters(:orinoco, [
    (702, true, true), (703, false, false), (870, false, false), (871, true, true),
  ])
  world.advance_to(1152)
  expect world.arrived() == [11_119, 3768, 18_613, 5431, 15_071]
  expect world.arrived_untouched() == world.arrived()
}

test "keeping a drought off the Orinoco saves red knots, and the next one dries both flyways" {
  set_time_limit(5m)
  var world = world_with_orinoco_threatened()
  world.advance_to(650)
  world.apply(:protect(Wetland.orinoco.id()))
  world.expect_waters(:orinoco, [
    (702, true, true), (703, true, false), (870, true, false), (871, true, true),
  ])
  world.advance_to(987)
  expect world.drought.weather == :calm
  world.advance_to(988)
  expect world.drought.weather == :looming(Wetland.cauto.id())
  world.expect_waters(:cauto, [(1083, true, true), (1084, false, false)])
  world.advance_to(1152)
  expect world.arrived() == [11_083, 3900, 16_464, 10_165, 15_494]
  expect world.arrived_untouched() == [11_103, 3768, 18_613, 5431, 15_071]
  expect world.stranded() == [0, 0, 0, 5945, 0]
  expect sum_up(world.outcome())
    == "With your changes, 4,734 more red knots and 2,149 fewer sandpipers arrived."
}

test "turning droughts off brings rain to the untouched flyway at the next hour" {
  set_time_limit(5m)
  var world = world_with_orinoco_threatened()
  world.advance_to(650)
  world.apply(:protect(Wetland.orinoco.id()))
  world.advance_to(800)
  world.has_droughts = false
  world.expect_waters(:orinoco, [(800, true, false), (801, true, true)])
  world.advance_to(1152)
  expect world.arrived() == plain_spring
  expect world.arrived_untouched() == [11_128, 3785, 18_442, 8157, 15_120]
  expect sum_up(world.outcome())
    == "With your changes, 2,008 more red knots and 1,978 fewer sandpipers arrived."
}
