import ./marsh { Spot }
import ./samples { chain }

test "each bird is counted under what it's doing" {
  var migration = Migration(chain([0, 800, 1800], places: 8), 500)
  for _ in 0..250 { migration.pass_hour() }
  birds = migration.birds
  census = Census.of(migration)
  expect census.all.resting() == birds.count(bird => bird.activity is :resting)
  expect census.all.flying == birds.count(bird => bird.activity is :flying(_))
  expect census.all.feeding == birds.count(bird => bird.activity is :feeding)
  expect census.all.queuing > 0

  // Only the soras are stopped by the last gap.
  expect census.all.stranded > 0
  expect census.by_species[Int(Species.sora)].stranded == census.all.stranded
  expect census.by_marsh[1].stranded == census.all.stranded
}

test "a bird has only arrived if it rests where this season leads" {
  // The marshes are so small that many birds only get south in spring, and have to set off again.
  var migration = Migration(chain([0, 800], places: 3), 500)
  for (hour, goal) in [(200, 1), (575, 1), (576, 0), (700, 0), (1100, 0), (1152, 1)] {
    while migration.hours < hour { migration.pass_hour() }
    resting = migration.birds.filter(bird => bird.activity is :resting)
    birds = Census.of(migration).all
    expect birds.arrived == resting.count(bird => bird.marsh == goal)
    expect birds.waiting == resting.count(bird => bird.marsh != goal)
    expect not resting.is_empty()
  }
}

test "a marsh that was dug since the count has no birds in it" {
  var migration = Migration(chain([0, 800]), 50)
  census = Census.of(migration)
  migration.apply(:dig(Spot { x: 0, y: 400 }, "Late"))
  expect census.at(0).resting() == 50 and census.party_size(:sora, :north, 0) == 10
  expect census.at(2) == Tally {} and census.party_size(:sora, :north, 2) == 0
}
