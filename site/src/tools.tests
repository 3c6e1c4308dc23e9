import random
import ./atlas/geography { project, spot_at }
import ./atlas/wetlands { starting_flyway }
import ./digging { NotOnLand }
import ./fixtures { use_tool }
import ./rules/marsh { most_marshes }
import ./rules/samples { chain }
import ./snapshot { Snapshot }
import ./world { World }

test "a second touch undoes a draining or a protection" {
  var flyway = chain([0, 500, 1000])
  tool = each(Tool.drain, Tool.protect)
  for is_undone in [false, true] {
    flyway.apply(tool.change(:marsh(1), flyway) else panic("nothing changed"))
    expect (flyway.marshes[1].status == :open) == is_undone
  }
}

test "only Add digs, and only on land" {
  (flyway, ohio) = (starting_flyway(), project(40, 83))
  expect Tool.add.change(:ground(ohio), flyway) == some(:dig(spot_at(ohio), "New Marsh 1"))
  expect Tool.drain.change(:ground(ohio), flyway) is none
  expect Tool.add.change(:ground(project(30, 135)), flyway) fails NotOnLand {}
}

test "after a day of careless visitors and droughts, refilling every marsh frees every bird" {
  set_time_limit(5m)
  var world = World(bird_count: 300), dice = random.new(7), most_stranded = 0
  world.has_droughts = true
  while world.migration.flyway.marshes.size < most_marshes {
    point = project(F32(10 + dice.below(60)), F32(70 + dice.below(60)))
    tool = [Tool.drain, :drain, :add, :protect][dice.below(4)]

    // On so small a map, a fingertip reaches 900 km. A touch that's refused changes nothing.
    use_tool(edit world, tool, point, pixel_km: 900.0 / 22.0) catch _ {}
    world.advance(2)
    most_stranded = max(most_stranded, Snapshot.of(world).birds.stranded)
  }

  world.has_droughts = false
  for id in 0..most_marshes { world.apply(:refill(id)) }
  world.advance(2)
  expect most_stranded > 100 and world.census.all.stranded == 0
}
