// Whole journeys on generated maps, against a model that knows nothing of signposts or times.
import ./bird { Bird }
import ./flyway { Flyway }
import ./marsh { MarshId, Places, Spot }
import ./migration { Migration }
import ./samples { flyway_of }
import ./species { Species }

// Every marsh that a bird could get to from this one, found by flooding outward.
fn reachable(start: MarshId, species: Species, flyway: Flyway) -> List<MarshId> {
  var found: List<MarshId> = [start]
  for _ in flyway.marshes {
    for id, marsh in flyway.marshes {
      if marsh.status == :drained or found.has(id) { continue }
      if found.any(from => flyway.km_between(from, id) <= species.range) { found.push(id) }
    }
  }

  found
}

// Where a bird's journey may end: at its goal, or else as near to that as it can get.
fn fair_ends(bird: Bird, flyway: Flyway) -> List<MarshId> {
  goal = goal_for(bird)
  ids = reachable(bird.marsh, bird.species, flyway)
  ids.filter(id => ids.all(other => flyway.km_between(id, goal) <= flyway.km_between(other, goal)))
}

const marsh_count = 9

fn goal_for(bird: Bird) -> MarshId {
  if bird.heading == :south { marsh_count - 1 } else { 0 }
}

// Each marsh is some rows south of the last. The grid is coarse, so that distances often tie.
data Plot { column: Int where 0 <= it <= 4, rows: Int where 1 <= it <= 3, is_drained: Bool }

fn lay_out(plots: [Plot], places: Places = 10) -> Flyway {
  var spots = List<Spot>(), y = 0
  for plot in plots {
    y += plot.rows * 250
    spots.push(Spot { x: plot.column * 250, y })
  }

  flyway_of(spots, places: places)
}

fn drain(edit migration: Migration, plots: [Plot]) {
  for id in 1..marsh_count - 1 {
    if plots[id].is_drained { migration.apply(:drain(id)) }
  }
}

// Returns each bird as it was when it first came to rest or was stranded.
fn finish_journeys(take migration: Migration) -> List<Bird> {
  var ends: List<Bird?> = List.filled(migration.birds.size, none)
  for _ in 0..1000 {
    migration.pass_hour()
    for number, bird in migration.birds {
      if ends[number] is none and bird.activity is :resting | :stranded { ends[number] = bird }
    }

    if ends.all(end => end is not none) { return ends.filter_map(end => end) }
  }

  panic("a bird is still traveling, so it's neither home nor counted as stranded")
}

fn expect_fair_ends(migration: Migration) {
  ends = finish_journeys(migration)
  for number, bird in migration.birds {
    // The model has no fat, which decides what becomes of a bird on a dry bed. That's in laws.stet.
    if bird.activity is :resting or not migration.flyway.marshes[bird.marsh].is_wet() { continue }
    end = ends[number]
    expect fair_ends(bird, migration.flyway).has(end.marsh)
    expect (end.activity is :resting) == (end.marsh == goal_for(bird))
  }
}

test "every bird reaches its goal, or is stranded as near to it as it can get" (
  plots: [Plot; marsh_count],
  delay: u8,
) {
  set_time_limit(5m)
  var migration = Migration(lay_out(plots), 40)
  for _ in 0..150 + 3 * Int(delay) { migration.pass_hour() }
  drain(edit migration, plots)
  expect_fair_ends(migration)
  for species in Species.all {
    is_linked = reachable(0, species, migration.flyway).has(marsh_count - 1)
    expect (migration.forecast_hours(species) is not none) == is_linked
  }
}

test "a bird that can get no nearer is stranded within the hour, however long the queues are" (
  plots: [Plot; marsh_count],
  delay: u8,
) {
  set_time_limit(5m)
  var migration = Migration(lay_out(plots, places: 1), 40)
  for _ in 0..150 + Int(delay) { migration.pass_hour() }
  drain(edit migration, plots)
  before = copy migration.birds
  migration.pass_hour()
  for number, bird in before {
    if bird.activity is :flying(_) or bird.marsh == goal_for(bird) { continue }
    if migration.flyway.marshes[bird.marsh].is_wet()
        and fair_ends(bird, migration.flyway) == [bird.marsh] {
      expect migration.birds[number].activity == :stranded
    }
  }
}

fn sora_end(spots: [(Int, Int)]) -> Bird {
  var migration = Migration(flyway_of(spots.map(((x, y)) => Spot { x, y })), 1)
  while migration.birds[0].activity is :resting { migration.pass_hour() }
  finish_journeys(migration)[0]
}

test "a bird that's cut off will fly away from its goal, to end up nearer" {
  end = sora_end([(0, 1000), (800, 900), (1400, 1400), (1100, 2100), (0, 3000)])
  expect end.activity == :stranded and end.marsh == 3
}

test "a bird doesn't shuttle between two marshes that are equally near its goal" {
  end = sora_end([(300, 0), (0, 700), (600, 700), (300, 3000)])
  expect end.activity == :stranded and end.marsh == 1
}

test "a dead end near the goal doesn't tempt a bird off its route" {
  end = sora_end([(0, 0), (0, 800), (800, 0), (1200, 700), (800, 1450), (0, 1700)])
  expect end.activity == :resting and end.burned == (800 + 807 + 850 + 839) * 14
}
