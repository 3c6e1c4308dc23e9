import shading { vec2 }
import ./atlas/geography { project }
import ./atlas/wetlands { starting_flyway }
import ./rules/samples { chain }

test "a touch goes to the nearest marsh that's in reach" {
  flyway = chain([0, 300, 1000])
  expect target_at(vec2(0, 140), 200, flyway) == :marsh(0)
  expect target_at(vec2(0, 160), 200, flyway) == :marsh(1)
  expect target_at(vec2(0, 600), 200, flyway) == :ground(vec2(0, 600))
}

test "a second touch undoes a draining or a protection" {
  var flyway = chain([0, 500, 1000])
  tool = each(Tool.drain, Tool.protect)
  for is_undone in [false, true] {
    flyway.apply(tool.change(:marsh(1), flyway) else panic("nothing changed"))
    expect (flyway.marshes[1].status == :open) == is_undone
  }
}

test "only Add digs, and only on land" {
  (flyway, ohio) = (starting_flyway(), project(40, 83))
  expect Tool.add.change(:ground(ohio), flyway) == some(:dig(spot_at(ohio), "New Marsh 1"))
  expect Tool.drain.change(:ground(ohio), flyway) is none
  expect Tool.add.change(:ground(project(30, 135)), flyway) fails NotOnLand {}
}
