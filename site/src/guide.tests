import shading { direction, vec2 }
import ./atlas/geography { is_land, project, spot_at }
import ./atlas/wetlands { Wetland, starting_flyway }
import ./fixtures { use_tool }
import ./rules/marsh { Spot, most_marshes }
import ./rules/samples { chain }
import ./scene/lens { Lens }
import ./world { World }

test "a guide has either a route, or the two sides of the gap" {
  migration = Migration(chain([0, 800, 1800]), 0)
  (sora, teal) = (Guide.of(:sora, migration), Guide.of(:teal, migration))
  expect teal.route.map(leg => leg.to.y) == [800, 1800] and teal.near_side.is_empty()
  expect sora.route.is_empty() and sora.hops.size == 1
  expect sora.near_side.map(point => point.y) == [0, 800]
    and sora.far_side.map(point => point.y) == [1800]
}

fn Guide.is_hatched(self, point: Vec2) -> Bool {
  km_beyond_sites(point, @near_side, @far_side, @taken, F32(@species.range)) < 0 and is_land(point)
}

// The first and last kilometer of each stretch of hatching along a line.
fn Guide.hatched_edges(self, start: Vec2, step: Vec2) -> List<Vec2> {
  var edges = List<Vec2>()
  for km in 0..1000 {
    (here, next) = (start + step * F32(km), start + step * F32(km + 1))
    if @is_hatched(here) != @is_hatched(next) {
      edges.push(if @is_hatched(here) { here } else { next })
    }
  }

  edges
}

test "adding a marsh anywhere that's hatched closes the gap" (others: [Wetland; 3], bearing: u8) {
  set_time_limit(2m)
  stone = each(Wetland.devils_lake, Wetland.platte, Wetland.aransas, Wetland.tamiahua)
  var world = World(bird_count: 0)
  world.apply(:drain(stone.id()))
  for wetland in others {
    if world.migration.flyway.marshes[wetland.id()].status == :open {
      world.apply(:drain(wetland.id()))
    }
  }

  gap = point_of(world.migration.flyway.marshes[stone.id()].spot)
  for point in Guide.of(:sora, world.migration).hatched_edges(gap, direction(F32(bearing))) {
    var bridged = copy world
    use_tool(edit bridged, :add, point)
    expect bridged.migration.forecast_hours(:sora) is not none
  }
}

test "a gap is hatched until the map has no room for another marsh" {
  var migration = Migration(starting_flyway(), 0)
  migration.apply(:drain(Wetland.platte.id()))
  gap = point_of(migration.flyway.marshes[Wetland.platte.id()].spot)
  for id in Wetland.all.size..most_marshes {
    expect not Guide.of(:sora, migration).hatched_edges(gap, direction(0)).is_empty()
    migration.apply(:dig(Spot { x: (most_marshes - id) * 200, y: 0 }, "Far off"))
  }

  expect Guide.of(:sora, migration).hatched_edges(gap, direction(0)).is_empty()
}

test "a removed marsh's place is hatched again, even on a map that was full" {
  var migration = Migration(starting_flyway(), 0)
  migration.apply(:drain(Wetland.platte.id()))
  site = project(41.5, 96)
  migration.apply(:dig(spot_at(site), "Bridge"))
  for id in 50..most_marshes {
    migration.apply(:dig(Spot { x: (id - 50) * 200, y: 0 }, "Far off"))
  }

  expect not Guide.of(:sora, migration).is_hatched(site)
  migration.apply(:remove(49))
  expect Guide.of(:sora, migration).is_hatched(site)
}

test "nothing is hatched that a wide window or a tall one wouldn't show" {
  set_time_limit(2m)

  // The two sides of this gap come near each other in the far north, the south and the east.
  guide = Guide {
    species: :goose,
    hops: [],
    near_side: [project(70, 45), project(-1, 70), project(2, 52)],
    far_side: [project(70, 75), project(0, 62)],
  }

  var hatched = 0
  for x in 0..16_000 by 70 {
    for y in 0..16_000 by 70 {
      point = vec2(F32(x), F32(y))
      if not guide.is_hatched(point) { continue }
      hatched += 1
      for lens in [Lens { width: 2000.0, height: 500.0 }, Lens { width: 500.0, height: 2000.0 }] {
        (across, down) = lens.pixel_of(point)
        expect 0.0 <= across <= lens.width and 0.0 <= down <= lens.height
      }
    }
  }

  expect hatched > 100
}
