// The migration as it runs in the page, with what's been worked out about it for showing.
import ./atlas/wetlands { starting_flyway }
import ./rules/calendar { date_at }
import ./rules/census { Census }
import ./rules/drought { Drought, dry_hours, warning_hours }
import ./rules/essential { is_essential }
import ./rules/flyway { Change, Flyway, allows, is_changed_by }
import ./rules/marsh { Marsh, MarshId }
import ./rules/migration { BirdCount, Migration }
import ./rules/needs { counts_are_exact, still_needs }
import ./rules/reliance { Reliance, are_essentials, are_needs }
import ./rules/report { SeasonReport }
import ./rules/species { Species }
import ./rules/untouched { News, Untouched, are_all_original, is_dry_only_by }

// The first picture is of a sky that's already full.
const opening_hour = 270

// The untouched birds move this far through the hour. Even in fast forward, that's a frame after
// the count, and a frame before the picture next takes its sightings.
const untouched_turn = 0.85

// `part_hour` is how much of the next hour has gone by, which keeps the picture smooth.
// `counted_at` is the hour of the census. `parted` is the untouched flyway, once the visitor has
// done something that a bird could notice. Until then, one flyway serves for both.
pub type World {
  pub readonly migration: Migration,
  pub readonly census: Census,
  pub readonly drought: Drought = Drought {},
  pub has_droughts: Bool = false,
  part_hour: F64 = 0.0,
  pub readonly counted_at: Size = 0,
  reliance: Reliance,
  parted: Untouched? = none,
  is_touched: Bool = false,
  pub readonly last_report: SeasonReport? = none,
}
  // None of the first 49 marshes is ever removed.
  claim @migration.flyway.marshes.size >= 49
    and every id in 0..49 { @migration.flyway.marshes[id].history == :original }
  // No drought, or warning of one, outlasts its marsh.
  claim if @drought.weather is :looming(id) | :parched(id) {
    id < @migration.flyway.marshes.size and @migration.flyway.marshes[id].history != :removed
  }
  // The marks are always for the map as it is now, whoever or whatever has changed it.
  claim are_essentials(@reliance.essentials, @migration.flyway)
  // So are the marshes that cut-off birds still need.
  claim are_needs(@reliance.needs, @migration.flyway)
  // A drought is over once its marsh has water, so draining a wet marsh is never its doing.
  claim if @drought.weather is :parched(id) {
    id < @migration.flyway.marshes.size and @migration.flyway.marshes[id].status == :drained
  }
  // The two flyways keep the same time, and are only one while the visitor has drained and dug
  // nothing.
  claim match @parted {
    some(other) => other.hours() == @migration.hours
    none => is_dry_only_by(@drought.weather, @migration.flyway.marshes)
      and are_all_original(@migration.flyway.marshes)
  }
  // The untouched flyway's drought is over before the visitor's next is announced.
  claim @drought.hours_to_rain() <= warning_hours + dry_hours
  claim if @parted is some(other) {
    other.hours_to_rain() <= warning_hours + dry_hours
      and if @drought.weather == :calm { other.hours_to_rain() < max(@drought.hours_left, 1) }
  }
  // No season goes unreported, however the hours go by.
  claim match @last_report {
    some(report) =>
      @migration.hours >= 576 and report.date == date_at(@migration.hours / 576 * 576 - 1)
    none => @migration.hours < 576
  }
  // The census is of the birds as they are, unless they've moved since.
  claim if @counted_at == @migration.hours {
    @census.is_of(@migration.birds)
      and @census.has_arrivals_of(@migration.birds, @migration.flyway, @migration.date().heading)
  } else {
    @counted_at < @migration.hours
  }

pub fn World.new(bird_count: BirdCount = 100_000) -> World {
  migration = Migration(starting_flyway(), bird_count)
  var world = World {
    reliance: Reliance.of(migration.flyway),
    census: Census.of(migration),
    migration,
  }

  world.advance(opening_hour)
  world
}

// The birds move on the hour and are counted on the half hour, so that no frame has both jobs.
// Returns whether there's a new count.
pub fn World.advance(edit self, hours: F64) -> ignorable Bool {
  claim @migration.birds.size == old @migration.birds.size
  claim leaves_protected_alone(old @migration.flyway.marshes, @migration.flyway.marshes)
  claim is_fair_weather(old self, self)

  // Time only parts the flyways if the visitor is keeping off a drought, and isn't a change.
  claim if old @parted is none and not old @is_keeping_off_drought() { @parted is none }
  claim @is_touched == old @is_touched

  // The count only lags while the world is running, by one hour, and only until half past.
  claim if hours == 0.0 or @part_hour >= 0.5 { @counted_at == @migration.hours }
  claim @counted_at >= @migration.hours - 1
  claim result == (@counted_at != old @counted_at)
  claim result or @census == old @census

  @part_hour += hours
  while @part_hour >= 1.0 {
    @part_hour -= 1.0
    @catch_up_untouched()
    @pass_hour()
  }

  // In a pause, the rest of the hour would never come.
  is_running = 0.0 < hours < 1.0
  if not is_running or @part_hour >= untouched_turn { @catch_up_untouched() }
  can_wait = is_running and @part_hour < 0.5 and @counted_at + 1 == @migration.hours
  if can_wait or @counted_at == @migration.hours { return false }
  (@census, @counted_at) = (Census.of(@migration), @migration.hours)
  true
}

// However much time goes by, and whatever the weather, a protected marsh stays as it is, and no
// marsh is removed or comes back.
spec fn leaves_protected_alone(before: [Marsh], after: [Marsh]) -> Bool {
  after.size == before.size and every id, marsh in before {
    after[id].history == marsh.history
      and if marsh.status is :protected | :refuge { after[id] == marsh }
  }
}

// The rain never undoes a visitor's draining, and nothing dries while droughts are turned off.
spec fn is_fair_weather(before: World, after: World) -> Bool {
  every id: MarshId {
    (if before.is_drained_by_hand(id) { after.is_drained_by_hand(id) })
      and if after.is_dry(id) { before.has_droughts or before.is_dry(id) }
  }
}

spec fn World.is_dry(self, id: MarshId) -> Bool {
  id < @migration.flyway.marshes.size and @migration.flyway.marshes[id].status == :drained
}

spec fn World.is_drained_by_hand(self, id: MarshId) -> Bool {
  @is_dry(id) and @drought.weather != :parched(id)
}

// What would have happened without the visitor. While the world runs, it may be an hour behind.
pub fn World.untouched(self) -> read Migration {
  claim if @parted is none { identical(result, @migration) }

  if @parted is some(other) { other.migration } else { @migration }
}

fn World.is_keeping_off_drought(self) -> Bool {
  @has_droughts
    and @drought.weather is :looming(id)
    and @migration.flyway.marshes[id].status == :protected
}

fn World.part_ways(edit self) {
  if @parted is none { @parted = Untouched(@migration, @drought) }
}

fn World.catch_up_untouched(edit self) {
  if edit @parted is some(other) { other.catch_up() }
}

fn World.season_report(self) -> SeasonReport {
  proved require @untouched().hours == @migration.hours

  SeasonReport.of(@migration, @untouched(), @is_touched)
}

fn World.pass_hour(edit self) {
  proved require if @parted is some(other) { other.put_off is none }
  claim leaves_protected_alone(old @migration.flyway.marshes, @migration.flyway.marshes)
  claim is_fair_weather(old self, self)
  claim if old @parted is none and not old @is_keeping_off_drought() {
    @parted is none and not @is_keeping_off_drought()
  }

  // A report is of both flyways as they are in the season's last hour, and stays until the next.
  claim if old @migration.hours % 576 == 575 {
    @last_report is some(report)
      and report.is_of(old @migration, old @untouched())
      and report.is_touched == @is_touched
  } else {
    @last_report == old @last_report
  }

  if @is_keeping_off_drought() { @part_ways() }
  if @migration.date().ends_season() { @last_report = @season_report() }
  @migration.pass_hour()
  news = pass_weather(edit @drought, edit @migration, edit @reliance, @has_droughts)
  if edit @parted is some(other) { other.put_off_hour(news) }
}

// This and `change_map` are given just their fields, since the World's claims don't hold midway.
fn pass_weather(
  edit drought: Drought,
  edit migration: Migration,
  edit reliance: Reliance,
  has_droughts: Bool,
) -> News {
  before = drought.weather
  due = if has_droughts { drought.pass_hour(migration) } else { drought.end() }
  if due is some(change) {
    change_map(edit migration, edit reliance, change) catch _ {
      panic("the weather only makes changes that the flyway allows")
    }
  }

  News.of(has_droughts, before, drought.weather)
}

// Every change comes through here, whether it's a visitor's or the weather's.
fn change_map(edit migration: Migration, edit reliance: Reliance, change: Change) {
  migration.apply(change)
  reliance = Reliance.of(migration.flyway)
}

// Makes a visitor's change.
pub fn World.apply(edit self, change: Change) {
  claim identical(@migration.birds, old @migration.birds)
  claim succeeds == allows(old @migration.flyway.marshes, change)
  claim if fails {
    identical(self, old self)
  } else {
    is_changed_by(change, old @migration.flyway.marshes, @migration.flyway.marshes)
  }

  claim @drought == old @drought or @drought == Drought {}
  claim @is_touched == (old @is_touched or succeeds) and @last_report == old @last_report

  // Protecting doesn't part the flyways, and no change reaches the untouched one.
  claim if change is :protect(_) | :unprotect(_) { identical(@parted, old @parted) }
  claim if old @parted is not none { identical(@parted, old @parted) }
  claim identical(@untouched().birds, old @untouched().birds)
  claim @untouched().flyway.marshes.size == old @untouched().flyway.marshes.size

  // A change that's refused mustn't part the flyways.
  if @migration.flyway.refusal_of(change) is some(refusal) { fail refusal }
  if change.moves_water() { @part_ways() }
  change_map(edit @migration, edit @reliance, change)
  @drought.notice(change)
  @is_touched = true
}

// These are just the species that have a route, and none without this marsh. A refuge can't be
// lost, so it has none.
pub spec fn are_dependents(listed: [Species], id: MarshId, flyway: Flyway) -> Bool {
  every species: Species {
    listed.has(species)
      == (flyway.marshes[id].status != :refuge and is_essential(id, flyway, species))
  }
}

// The species for which a marsh is marked essential.
pub fn World.dependents(self, id: MarshId) -> List<Species> {
  claim are_dependents(result, id, @migration.flyway)

  if @migration.flyway.marshes[id].status == :refuge { return [] }
  Species.all.filter(species => @reliance.essentials[Int(species)].has(id))
}

// Each species has the exact number of its birds that still need this marsh.
pub spec fn are_needy_counts(counts: [Int], id: MarshId, migration: Migration) -> Bool {
  counts.size == Species.all.size and every species: Species {
    counts[Int(species)] == migration.birds.count(
      bird => bird.species == species and still_needs(bird, id, migration.flyway)
    )
  }
}

// This goes by the latest census, and the map as it is now.
pub fn World.still_needing(self, id: MarshId) -> List<Int> {
  require id < @migration.flyway.marshes.size
  claim if @counted_at == @migration.hours { are_needy_counts(result, id, @migration) }

  Species.all.map(species => {
    needs = @reliance.needs[Int(species)]
    if @counted_at == @migration.hours {
      proof counts_are_exact(needs, id, @census, @migration.birds, @migration.flyway, species)
    }

    needs.count(id, @census)
  })
}

pub fn World.hours(self) -> F64 { F64(@migration.hours) + @part_hour }
