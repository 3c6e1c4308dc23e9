import ./atlas/geography { project, spot_at }
import ./atlas/wetlands { Wetland }
import ./rules/calendar { date_at }
import ./rules/outcome { Score }
import ./world { World }

expect list_species([:sora, :teal, :knot]) == "soras, teal and red knots"

test "the advice follows a marsh's loss and the flyway's repair" {
  var world = World(bird_count: 2000)
  expect advise(Report.of(world))
    == "All the soras depend on Platte River. What if it were drained?"
  world.apply(:drain(Wetland.platte.id()))
  expect advise(Report.of(world)) == "The gap is too wide for soras. Choose Add, and bridge it."

  world.advance(20)
  world.apply(:dig(spot_at(project(42, 94)), "Bridge"))
  world.advance(2)
  expect advise(Report.of(world)) == "Birds are stranded at Platte River. Refill it to feed them."

  world.apply(:refill(Wetland.platte.id()))
  world.advance(2)
  for row in Report.of(world).marshes {
    if not row.dependents.is_empty() { world.apply(:protect(row.id)) }
  }

  expect advise(Report.of(world)).starts_with("Well done.")
}

fn sum_up_differences(differences: [Int]) -> Text {
  scores = differences.map(more => Score { arrived: 5000 + more, untouched: 5000, stranded: 0 })
  all = Score { arrived: 25_000 + differences.sum(), untouched: 25_000, stranded: 0 }
  sum_up(Outcome { date: date_at(575), all, by_species: scores, is_touched: true })
}

expect sum_up_differences([999, -999, 999, 999, 0])
  == "Your changes made little difference to how many birds arrived."

expect sum_up_differences([0, 0, 0, -1000, 999])
  == "With your changes, 1,000 fewer red knots arrived."

expect sum_up_differences([1000, -2000, 2000, -1000, 2001])
  == "With your changes, 2,001 more snow geese, 2,000 fewer teal, 2,000 more sandpipers, "
    + "1,000 more soras and 1,000 fewer red knots arrived."
