import ./atlas/geography { project, spot_at }
import ./atlas/wetlands { Wetland }
import ./world { World }

expect list_species([:sora, :teal, :knot]) == "soras, teal and red knots"

test "the advice follows a marsh's loss and the flyway's repair" {
  var world = World(bird_count: 2000)
  expect advise(Report.of(world))
    == "All the soras depend on Platte River. What if it were drained?"
  world.apply(:drain(Wetland.platte.id()))
  expect advise(Report.of(world)) == "The gap is too wide for soras. Choose Add, and bridge it."

  world.advance(20)
  world.apply(:dig(spot_at(project(42, 94)), "Bridge"))
  world.advance(2)
  expect advise(Report.of(world)) == "Birds are stranded at Platte River. Refill it to feed them."

  world.apply(:refill(Wetland.platte.id()))
  world.advance(2)
  for row in Report.of(world).marshes {
    if not row.dependents.is_empty() { world.apply(:protect(row.id)) }
  }

  expect advise(Report.of(world)).starts_with("Well done.")
}
