import random
import shading { vec2 }
import extra/gestures { Motion }
import ./atlas/geography { point_of, project, spot_at }
import ./atlas/wetlands { Wetland }
import ./digging { TooFar }
import ./fixtures { Side, use_tool }
import ./rules/flyway { Change, Refusal }
import ./rules/marsh { MarshId }
import ./scene/pools { radius_of }
import ./snapshot { MarshSnapshot }
import ./world { World }

// How many kilometers out a marsh is drawn, with its bank or its ring.
fn drawn_km(row: MarshSnapshot) -> F32 {
  radius = radius_of(row.marsh)
  if not row.dependents.is_empty() { return radius + 52 }
  match row.marsh.status {
    :refuge => radius + 30
    :protected => radius + 20
    :open | :drained => radius * 1.2
  }
}

type Doublings = Int where 0 <= it <= 3

test "a touch is for the nearest marsh that it's on, or within 22 pixels of, and else for none" (
  size: (Side, Side),
  doublings: Doublings,
  seed: u64,
) {
  set_time_limit(2m)
  var world = World(bird_count: 0), dice = random.new(seed)
  for west in [F32(92.5), 95.2, 83] { world.apply(:dig(spot_at(project(41.5, west)), "Dug")) }
  for change in [
    Change.remove(49), :protect(51), :protect(Wetland.aransas.id()), :drain(Wetland.caddo.id()),
  ] {
    world.apply(change)
  }

  snapshot = Snapshot.of(world)
  var lens = Lens { width: F64(size.0), height: F64(size.1) }
  lens.follow(Motion { x: 0.0, y: 0.0, scale: F64(2.pow(doublings)) })
  scale = F64(lens.km_per_pixel())
  for aimed in snapshot.marshes {
    (middle_x, middle_y) = lens.pixel_of(point_of(aimed.marsh.spot))
    spread = max(70.0, 500.0 / scale)
    (x, y) = (middle_x + (dice.float() - 0.5) * spread, middle_y + (dice.float() - 0.5) * spread)
    var nearest: (F64, MarshId)? = none, is_borderline = false
    for row in snapshot.marshes.filter(row => row.marsh.is_on_map()) {
      (other_x, other_y) = lens.pixel_of(point_of(row.marsh.spot))
      (away, drawn) =
        (((other_x - x).powi(2) + (other_y - y).powi(2)).sqrt(), F64(drawn_km(row)) / scale)

      // A ring's line is a few pixels wide.
      if drawn <= away <= drawn + 3.0 or (away - 22.0).abs() < 0.01 { is_borderline = true }
      if away <= max(drawn, 22.0) and away < (nearest?.0 else 1e9) { nearest = (away, row.id) }
    }

    if is_borderline { continue }
    for tool in [Tool.look, :drain, :protect, :remove] {
      found: MarshId? = if target_under(x, y, tool, lens, [], snapshot) is :marsh(id) {
        id
      } else {
        none
      }

      expect found == nearest?.1
    }
  }
}

test "a touch goes to the nearest marsh that's in reach" {
  var world = World(bird_count: 0)
  upper = point_of(spot_at(project(56, 73)))
  for km in [F32(0), 300] { world.apply(:dig(spot_at(upper + vec2(0, km)), "Dug")) }
  tool = each(Tool.add, Tool.drain)
  found =
    [F32(140), 160, 600].map(km => target_at(upper + vec2(0, km), tool, 9, Snapshot.of(world)))
  expect found == [:marsh(49), :marsh(50), :ground(upper + vec2(0, 600))]
}

test "Add reaches a marsh or a dry bed from under 200 km at any zoom, and never a removed one" {
  var world = World(bird_count: 0)
  middle = point_of(spot_at(project(56, 73)))
  world.apply(:dig(spot_at(middle), "Dug"))
  (near, far, pixel_km) = (middle + vec2(0, 199.9), middle + vec2(0, 200), each(F32(1), F32(30)))
  for change in [Change.refill(49), :drain(49), :remove(49)] {
    world.apply(change)
    expect target_at(near, :add, pixel_km, Snapshot.of(world))
      == if change is :remove(_) { :ground(near) } else { :marsh(49) }
    expect target_at(far, :add, pixel_km, Snapshot.of(world)) == :ground(far)
  }
}

test "Add only refills a dry bed if that's the nearest marsh" {
  var world = World(bird_count: 0)
  bed = point_of(spot_at(project(56, 73)))
  for km in [F32(0), 300] { world.apply(:dig(spot_at(bed + vec2(0, km)), "Dug")) }
  world.apply(:drain(49))
  expect use_tool(edit world, :add, bed + vec2(0, 160)) fails Refusal.too_close
  use_tool(edit world, :add, bed + vec2(0, 140))
  expect world.migration.flyway.marshes[49].is_wet()
}

test "out of bounds, Add is for a dry bed that's near, but only at sea for a wet marsh" {
  var world = World(bird_count: 0)
  edge = [F32(9000), 11_500].map(x => vec2(x, 10_200))
  for point in edge { world.apply(:dig(spot_at(point), "Dug")) }
  (sea, land) = (edge[0] + vec2(0, 100), edge[1] + vec2(0, 100))
  expect use_tool(edit world, :add, sea) fails Refusal.too_close
  expect use_tool(edit world, :add, land) fails TooFar {}
  for id in 49..=50 { world.apply(:drain(id)) }
  for point in [sea, land] { use_tool(edit world, :add, point) }
  expect world.migration.flyway.marshes[49..].map(marsh => marsh.is_wet()) == [true, true]
}

const first = Touch { tool: :remove, x: 100.0, y: 100.0, time: 0.0, target: :marsh(49) }
const stray = Touch { ..first, x: 122.0, time: 500.0, target: :marsh(50) }

fn admitted(touches: [Touch]) -> List<Bool> {
  var recent = RecentTouches()
  touches.map(touch => recent.admit(touch))
}

test "a second touch is only ignored if it's quick, near, with the same tool, and on another marsh" {
  expect admitted([first, stray]) == [true, false]
  second = each(
    Touch { ..stray, time: 501.0 },
    Touch { ..stray, y: 101.0 },
    Touch { ..stray, tool: :drain },
    Touch { ..stray, target: :marsh(49) },
  )
  expect admitted([first, second]) == [true, true]
}

test "a third touch can't stray either, even after one somewhere else" {
  expect admitted([first, stray, Touch { ..stray, time: 900.0 }]) == [true, false, false]
  expect admitted([first, Touch { ..first, x: 400.0, target: :marsh(3) }, stray])
    == [true, true, false]
}

test "a miss can be put right at once, and Add can dig side by side" {
  expect admitted([Touch { ..first, target: :ground(project(40, 83)) }, stray]) == [true, true]
  expect admitted([Touch { ..first, tool: :add }, Touch { ..stray, tool: :add }]) == [true, true]
}
