// The migration as it runs in the page, with what's been worked out about it for showing.
import ./atlas/wetlands { starting_flyway }
import ./rules/census { Census }
import ./rules/drought { Drought }
import ./rules/essential { essential_marshes }
import ./rules/flyway { Change, Flyway }
import ./rules/marsh { MarshId }
import ./rules/migration { BirdCount, Migration }
import ./rules/species { Species }

// The first picture is of a sky that's already full.
const opening_hour = 270

// `part_hour` is how much of the next hour has gone by, which keeps the picture smooth.
pub type World {
  pub readonly migration: Migration,
  pub readonly census: Census,
  pub readonly drought: Drought = Drought {},
  pub has_droughts: Bool = false,
  part_hour: F64 = 0.0,
  essentials: List<List<MarshId>>,
}

pub fn World.new(bird_count: BirdCount = 100_000) -> World {
  flyway = starting_flyway()
  var world = World {
    essentials: essentials_of(flyway),
    migration: Migration(flyway, bird_count),
    census: Census {},
  }

  world.advance(opening_hour)
  world
}

fn essentials_of(flyway: Flyway) -> List<List<MarshId>> {
  Species.all.map(species => essential_marshes(flyway, species))
}

// The birds move on the hour and are counted on the half hour, so that no frame has both jobs.
// Returns whether there's a new count.
pub fn World.advance(edit self, hours: F64) -> ignorable Bool {
  is_count_due = (@hours() + hours).round() != @hours().round()
  @part_hour += hours
  while @part_hour >= 1.0 {
    @part_hour -= 1.0
    @migration.pass_hour()
    @pass_weather()
  }

  if is_count_due { @census = Census.of(@migration.birds) }
  is_count_due
}

fn World.pass_weather(edit self) {
  change = (if @has_droughts { @drought.pass_hour(@migration) } else { @drought.end() }) else return
  @apply(change) catch _ {
    panic("the weather only makes changes that the flyway allows")
  }
}

pub fn World.apply(edit self, change: Change) {
  @migration.apply(change)
  @essentials = essentials_of(@migration.flyway)
}

// The species for which a marsh is marked essential. A refuge can't be lost, so it gets no mark.
pub fn World.dependents(self, id: MarshId) -> List<Species> {
  if @migration.flyway.marshes[id].status == :refuge { return [] }
  Species.all.filter(species => @essentials[Int(species)].has(id))
}

pub fn World.hours(self) -> F64 { F64(@migration.hours) + @part_hour }
