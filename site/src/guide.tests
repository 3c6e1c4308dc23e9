import ./rules/samples { chain }

test "a guide has either a route, or the two sides of the gap" {
  migration = Migration(chain([0, 800, 1800]), 0)
  (sora, teal) = (Guide.of(:sora, migration), Guide.of(:teal, migration))
  expect teal.route.map(leg => leg.to.y) == [800, 1800] and teal.near_side.is_empty()
  expect sora.route.is_empty() and sora.hops.size == 1
  expect sora.near_side.map(point => point.y) == [0, 800]
    and sora.far_side.map(point => point.y) == [1800]
}
