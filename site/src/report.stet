// All that the page says in words. It's small, so that the views needn't hold the birds themselves.
import ./rules/calendar { Date }
import ./rules/census { Tally }
import ./rules/flyway { Flyway }
import ./rules/species { Species }
import ./world { World }

// `trip_hours` is for the quickest route as things stand, and is none if there's no route.
pub data SpeciesReport { key species: Species, birds: Tally, trip_hours: Int? }

// The marshes keep the total of food eaten, and the birds that of fat gained. Both are in
// milligrams.
pub data Report {
  date: Date,
  flyway: Flyway,
  birds: Tally,
  species: List<SpeciesReport>,
  food_eaten: Int,
  fat_gained: Int,
}

pub fn Report.of(world: World) -> Report {
  migration = world.migration
  Report {
    date: migration.date(),
    flyway: migration.flyway,
    birds: world.census.all,
    species: Species.all.map(species => SpeciesReport {
      species,
      birds: world.census.by_species[Int(species)],
      trip_hours: migration.trip_hours(species),
    }),
    food_eaten: migration.larders.sum(larder => larder.eaten),
    fat_gained: migration.birds.sum(bird => bird.fat + bird.burned),
  }
}
