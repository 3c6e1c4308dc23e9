import ./migration { Migration }
import ./samples { chain }

test "each bird is counted under what it's doing" {
  var migration = Migration(chain([0, 800, 1800], places: 8), 500)
  for _ in 0..250 { migration.pass_hour() }
  birds = migration.birds
  census = Census.of(birds)
  expect census.all.resting == birds.count(bird => bird.activity is :resting)
  expect census.all.flying == birds.count(bird => bird.activity is :flying(_))
  expect census.all.feeding == birds.count(bird => bird.activity is :feeding)
  expect census.all.queuing > 0

  // Only the soras are stopped by the last gap.
  expect census.all.stranded > 0
  expect census.by_species[Int(Species.sora)].stranded == census.all.stranded
  expect census.by_marsh[1].stranded == census.all.stranded
}
