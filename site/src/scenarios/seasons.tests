// How whole seasons turn out for all 100,000 birds, with the visitor and without.
import ../advice { sum_up }
import ../atlas/wetlands { Wetland }
import ../fixtures { advance_to, waters }
import ../rules/calendar { date_at }
import ../rules/report { SeasonReport }
import ../world { World }

fn World.report(self) -> SeasonReport { @last_report else panic("no season has ended") }

fn World.arrived(self) -> List<Int> { @report().by_species.map(score => score.arrived) }

fn World.arrived_untouched(self) -> List<Int> { @report().by_species.map(score => score.untouched) }

fn World.stranded(self) -> List<Int> { @report().by_species.map(score => score.stranded) }

const plain_autumn: List<Int> = [11_915, 5624, 19_537, 16_513, 13_873]
const plain_spring: List<Int> = [11_084, 3900, 16_464, 10_165, 15_494]

test "a season's report is for its last hour, however the frames fall" {
  set_time_limit(5m)
  var world = World()
  expect world.last_report is none
  advance_to(edit world, 573)
  (frames, hours) = each((1, 5.0), (15, 0.35), (43, 7.0 / 60.0))
  for _ in 0..frames { world.advance(hours) }
  expect world.migration.hours == 578 and world.report().date == date_at(575)
  expect world.arrived() == plain_autumn and world.arrived_untouched() == plain_autumn
  expect world.report().all.arrived == 67_462 and world.report().all.untouched == 67_462
  expect sum_up(world.report()) == "You left the flyway as it was."
}

test "the arrivals become birds that are waiting when the season turns" {
  set_time_limit(5m)
  var world = World()
  for (hour, arrived, waiting) in [(270, 2007, 15_411), (575, 67_462, 0), (576, 0, 67_676)] {
    advance_to(edit world, hour)
    expect (world.census.all.arrived, world.census.all.waiting) == (arrived, waiting)
    expect (world.last_report is none) == (hour < 576)
  }
}

test "protecting the Platte for a while is a change, but shifts no figure" {
  set_time_limit(5m)
  var world = World()
  world.apply(:protect(Wetland.platte.id()))
  advance_to(edit world, 400)
  world.apply(:unprotect(Wetland.platte.id()))
  advance_to(edit world, 576)
  expect world.arrived() == plain_autumn and world.arrived_untouched() == plain_autumn
  expect sum_up(world.report()) == "Your changes made little difference to how many birds arrived."
}

test "draining the Platte costs the soras an autumn and a spring, in frames of any length" {
  set_time_limit(5m)
  var world = World()
  world.apply(:drain(Wetland.platte.id()))
  hours = each(0.35, 5.25)
  while world.migration.hours < 576 { world.advance(hours) }
  expect world.arrived() == [5109, 5566, 19_595, 16_490, 15_540]
  expect world.arrived_untouched() == plain_autumn and world.stranded() == [14_891, 0, 0, 0, 0]
  while world.migration.hours < 1152 { world.advance(hours) }
  expect world.arrived() == [0, 5079, 17_184, 9909, 16_781]
  expect world.arrived_untouched() == plain_spring
  expect sum_up(world.report())
    == "With your changes, 11,084 fewer soras, 1,287 more snow geese and 1,179 more teal arrived."
}

test "draining Great Salt Lake costs sandpipers, and refilling it later alters no report" {
  set_time_limit(5m)
  var world = World()
  world.apply(:drain(Wetland.salt_lake.id()))
  advance_to(edit world, 600)
  autumn = world.report()
  expect world.arrived() == [12_145, 5021, 17_360, 18_061, 13_625]
  expect world.stranded() == [0, 391, 2055, 0, 0]
  expect sum_up(autumn)
    == "With your changes, 2,177 fewer sandpipers and 1,548 more red knots arrived."
  world.apply(:refill(Wetland.salt_lake.id()))
  world.advance(10)
  expect world.report() == autumn
}

fn world_with_orinoco_threatened() -> World {
  var world = World()
  world.has_droughts = true
  advance_to(edit world, 606)
  expect world.drought.weather == :calm
  advance_to(edit world, 607)
  expect world.drought.weather == :looming(Wetland.orinoco.id())
  world
}

// Each step has an hour, and what `waters` should give then.
fn World.expect_waters(edit self, wetland: Wetland, steps: [(Int, Bool, Bool)]) {
  for (hour, is_wet, is_wet_untouched) in steps {
    advance_to(edit self, hour)
    expect waters(self, wetland.id()) == (is_wet, is_wet_untouched)
  }
}

test "a drought that nobody keeps off makes no difference between the flyways" {
  set_time_limit(5m)
  var world = world_with_orinoco_threatened()
  world.expect_waters(:orinoco, [
    (702, true, true), (703, false, false), (870, false, false), (871, true, true),
  ])
  advance_to(edit world, 1152)
  expect world.arrived() == [11_119, 3768, 18_613, 5431, 15_071]
  expect world.arrived_untouched() == world.arrived()
}

test "keeping a drought off the Orinoco saves red knots, and the next one dries both flyways" {
  set_time_limit(5m)
  var world = world_with_orinoco_threatened()
  advance_to(edit world, 650)
  world.apply(:protect(Wetland.orinoco.id()))
  world.expect_waters(:orinoco, [
    (702, true, true), (703, true, false), (870, true, false), (871, true, true),
  ])
  advance_to(edit world, 987)
  expect world.drought.weather == :calm
  advance_to(edit world, 988)
  expect world.drought.weather == :looming(Wetland.cauto.id())
  world.expect_waters(:cauto, [(1083, true, true), (1084, false, false)])
  advance_to(edit world, 1152)
  expect world.arrived() == [11_083, 3900, 16_464, 10_165, 15_494]
  expect world.arrived_untouched() == [11_103, 3768, 18_613, 5431, 15_071]
  expect world.stranded() == [0, 0, 0, 5945, 0]
  expect sum_up(world.report())
    == "With your changes, 4,734 more red knots and 2,149 fewer sandpipers arrived."
}

test "turning droughts off brings rain to the untouched flyway at the next hour" {
  set_time_limit(5m)
  var world = world_with_orinoco_threatened()
  advance_to(edit world, 650)
  world.apply(:protect(Wetland.orinoco.id()))
  advance_to(edit world, 800)
  world.has_droughts = false
  world.expect_waters(:orinoco, [(800, true, false), (801, true, true)])
  advance_to(edit world, 1152)
  expect world.arrived() == plain_spring
  expect world.arrived_untouched() == [11_128, 3785, 18_442, 8157, 15_120]
  expect sum_up(world.report())
    == "With your changes, 2,008 more red knots and 1,978 fewer sandpipers arrived."
}
