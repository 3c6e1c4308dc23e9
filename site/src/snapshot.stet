// The world as it was at the latest count or touch, for the panels, the tags and the aim of a
// touch. It's small, so that they needn't hold the birds themselves.
import ./rules/calendar { Date }
import ./rules/census { Tally, has_arrived }
import ./rules/drought { Drought }
import ./rules/flyway { Flyway }
import ./rules/larder { capacity }
import ./rules/marsh { Marsh, MarshId }
import ./rules/report { SeasonReport }
import ./rules/routes { has_route }
import ./rules/species { Species }
import ./world { World, are_dependents, are_needy_counts }

// `forecast_hours` is the planner's guess at the journey, and is none if there's no route.
pub data SpeciesSnapshot { key species: Species, birds: Tally, forecast_hours: Int? }

// `dependents` are the species that would have no route without it. `still_needing` has, for each
// species, the number of its birds that are past a gap and still need it. `needing_help` leaves out
// the stranded birds that have been helped, and only wait for the next hour.
pub data MarshSnapshot {
  key id: MarshId,
  marsh: Marsh,
  birds: Tally,
  dependents: List<Species>,
  still_needing: List<Int>,
  needing_help: Int,
  food_percent: Int,
}

fn MarshSnapshot.of(world: World, id: MarshId, needing_help: Int) -> MarshSnapshot {
  marsh = world.migration.flyway.marshes[id]
  MarshSnapshot {
    id,
    marsh,
    birds: world.census.at(id),
    dependents: world.dependents(id),
    still_needing: world.still_needing(id),
    needing_help,
    food_percent: 100 * Int(world.migration.larders[id].food) / capacity(marsh),
  }
}

// The marshes keep the total of food eaten, and the birds that of fat gained. Both are in
// milligrams.
pub data Snapshot {
  date: Date,
  drought: Drought,
  flyway: Flyway,
  birds: Tally,
  species: List<SpeciesSnapshot>,
  marshes: List<MarshSnapshot>,
  food_eaten: Int,
  fat_gained: Int,
  last_report: SeasonReport?,
}

pub fn Snapshot.of(world: World) -> Snapshot {
  // Each marsh has a row, which names just the species that can't do without it.
  claim result.flyway == world.migration.flyway
  claim result.marshes.size == result.flyway.marshes.size
  claim every at, row in result.marshes {
    row.id == at
      and row.marsh == result.flyway.marshes[at]
      and are_dependents(row.dependents, row.id, world.migration.flyway)
  }

  // Each species has a row, which has a time just when the species has a route.
  claim result.species.size == Species.all.size
  claim every at, row in result.species {
    (grounds, heading) = (result.flyway.grounds(row.species), result.date.heading)
    Int(row.species) == at
      and (row.forecast_hours is not none) == has_route(
        world.migration.flyway.marshes,
        row.species,
        grounds.start(heading),
        grounds.goal(heading),
      )
  }

  // Once the hour's count has been taken, each figure for stranded birds is exact.
  spec birds = world.migration.birds
  claim if world.counted_at == world.migration.hours {
    result.birds.stranded == birds.count(bird => bird.activity is :stranded)
      and (every row in result.marshes {
        row.birds.stranded
          == birds.count(bird => bird.activity is :stranded and bird.marsh == row.id)
      })
      and every row in result.species {
        row.birds.stranded == birds.count(
          bird => bird.activity is :stranded and Int(bird.species) == Int(row.species)
        )
      }
  }

  // So are those of the birds that have arrived, and of the others that are resting.
  claim if world.counted_at == world.migration.hours {
    result.birds.arrived
        == birds.count(bird => has_arrived(bird, world.migration.flyway, result.date.heading))
      and result.birds.arrived + result.birds.waiting
        == birds.count(bird => bird.activity is :resting)
  }

  // So is each count of the birds that still need a marsh.
  claim if world.counted_at == world.migration.hours {
    every row in result.marshes { are_needy_counts(row.still_needing, row.id, world.migration) }
  }

  claim result.last_report == world.last_report

  // The ledger balances.
  claim result.food_eaten == result.fat_gained
  claim result.fat_gained == world.migration.birds.sum(bird => bird.fat + bird.burned)

  migration = world.migration

  // Most of the time no bird is stranded, and there's no need to look through them all.
  needing_help = if world.census.all.stranded > 0 {
    migration.needing_help()
  } else {
    List.filled(migration.flyway.marshes.size, 0)
  }

  Snapshot {
    date: migration.date(),
    drought: world.drought,
    flyway: migration.flyway,
    birds: world.census.all,
    species: Species.all.map(species => SpeciesSnapshot {
      species,
      birds: world.census.by_species[Int(species)],
      forecast_hours: migration.forecast_hours(species),
    }),
    marshes: List.filled_by(
      migration.flyway.marshes.size,
      id => MarshSnapshot.of(world, id, needing_help[id]),
    ),
    food_eaten: migration.larders.sum(larder => larder.eaten),
    fat_gained: migration.birds.sum(bird => bird.fat + bird.burned),
    last_report: world.last_report,
  }
}

pub fn Snapshot.cut_off(self) -> List<Species> {
  claim every species: Species {
    result.has(species)
      == any row in @species { row.species == species and row.forecast_hours is none }
  }

  @species.filter(row => row.forecast_hours is none).map(row => row.species)
}

// The marsh that a drought is coming to, unless somebody has protected or drained it.
pub fn Snapshot.threatened(self) -> MarshId? {
  if @drought.weather is :looming(id) and @flyway.marshes[id].status == :open { id } else { none }
}
