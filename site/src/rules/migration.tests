import ./bird { Activity }
import ./calendar { season_hours }
import ./flyway { Grounds }
import ./marsh { Spot }
import ./samples { chain, flyway_of }

fn Migration.pass_hours(edit self, hours: Int) {
  for _ in 0..hours { @pass_hour() }
}

fn Migration.count_at(self, marsh: MarshId, activity: Activity) -> Int {
  @birds.count(bird => bird.marsh == marsh and bird.activity == activity)
}

test "every bird flies south in autumn, and home again in spring" {
  var migration = Migration(chain([0, 800, 1600, 2400], places: 50), 500)
  migration.pass_hours(season_hours - 1)
  expect migration.count_at(3, :resting) == 500
  migration.pass_hours(season_hours)
  expect migration.count_at(0, :resting) == 500
}

test "birds pile up at a gap, stay there, and go on once a new marsh bridges it" {
  var migration = Migration(chain([0, 800, 2000], places: 50), 500)
  migration.pass_hours(2 * season_hours - 1)
  expect migration.count_at(1, :stranded) == 200
  expect migration.birds.all(
    bird => (bird.activity == :stranded) == (bird.species is :sora | :teal)
  )

  migration.apply(:dig(Spot { x: 0, y: 1400 }, "Bridge"))
  migration.pass_hours(season_hours)
  expect migration.count_at(2, :resting) == 500
}

test "a small marsh holds birds up, and feeds them in the order that they came" {
  var migration = Migration(chain([0, 800, 1600], places: 2), 500)
  migration.pass_hours(400)
  tickets = migration.birds.filter_map(bird => {
    if bird.marsh == 0 and bird.activity is :queuing(ticket) { ticket } else { none }
  })

  queue = migration.queues[0]
  expect tickets.size > 100
  expect tickets.sorted() == List.filled_by(queue.waiting(), place => queue.called + place)
}

type Meddling { change: Int where 0 <= it < 6, marsh: u8, x: u8, y: u8, hours: u8 }

fn Meddling.on(self, flyway: Flyway) -> Change {
  id = MarshId(@marsh % flyway.marshes.size)
  match @change {
    0 | 1 => :drain(id)
    2 => :refill(id)
    3 => :remove(flyway.marshes.find_last_where(marsh => marsh.is_on_map()) else id)
    else => :dig(Spot { x: Int(@x) * 4, y: Int(@y) * 12 }, "Dug")
  }
}

test "whatever visitors do, the queues match the birds in them" (meddlings: [Meddling; 8]) {
  var migration = Migration(chain([0, 700, 1400, 2100, 2800], places: 3), 60)
  for meddling in meddlings {
    // A change that's refused leaves the map as it was, and is just a pause.
    migration.apply(meddling.on(migration.flyway)) catch _ {}
    migration.pass_hours(Int(meddling.hours) + 1)
    for id, marsh in migration.flyway.marshes {
      queue = migration.queues[id]
      expect queue.feeding() == migration.count_at(id, :feeding)
      expect queue.feeding() <= (if marsh.is_wet() { marsh.places } else { 0 })
      expect queue.waiting()
        == migration.birds.count(bird => bird.marsh == id and bird.activity is :queuing(_))
    }
  }
}

test "from the hour that a marsh is drained, no bird takes off for it" {
  var migration = Migration(chain([0, 800, 1600], places: 500), 5000)
  migration.pass_hours(200)
  migration.apply(:drain(1))
  bound_there = migration.birds.map(bird => bird.marsh == 1)
  expect migration.count_at(0, :feeding) > 100
  for _ in 0..20 {
    migration.pass_hour()
    for number, bird in migration.birds { expect bird.marsh != 1 or bound_there[number] }
  }
}

test "the food that leaves each marsh is the fat that's gained there" (meddlings: [Meddling; 4]) {
  var migration = Migration(chain([0, 700, 1400, 2100, 2800], places: 3), 60)
  var gained = List.filled(marsh.most_marshes, 0)
  for meddling in meddlings {
    migration.apply(meddling.on(migration.flyway)) catch _ {}
    for _ in 0..=meddling.hours {
      fat_before = migration.birds.map(bird => bird.fat)
      migration.pass_hour()
      for number, bird in migration.birds {
        gained[bird.marsh] += max(Int(bird.fat) - fat_before[number], 0)
      }
    }

    for id, larder in migration.larders { expect larder.eaten == gained[id] }
  }
}

test "a hop takes a real bird the time that was planned, and an hour to take off" (
  species: Species,
  short_by: u8,
) {
  km = species.range - short_by
  var migration = Migration(chain([0, km, 2 * km], places: 100), Species.all.size)
  planned =
    Chart { species, marshes: migration.flyway.marshes, stops: migration.stops() }.hop_hours(1, 2)
  expect migration.forecast_hours(species) == 2 * planned

  // It's the second hop that's timed, since a bird puts on its spare fat before the first.
  var landings = List<Int>()
  for hour in 0..season_hours - 1 {
    migration.pass_hour()
    if migration.birds[Int(species)].activity is :landed { landings.push(hour) }
  }

  [_set_off, first, second] = landings else panic("the bird didn't make two hops")
  expect second - first == planned + 1
}

test "the plan's wait at a marsh is a usual meal for each bird ahead, shared among its places" {
  var queue = Queue()
  for _ in 0..115 { _ = queue.join() }
  queue.call_next(5)
  marsh = chain([0, 800], places: 5).marshes[0]

  // Each place has 22 birds to come, who eat 20,000 mg each, at 2,200 mg in an hour.
  expect stop_at(marsh, Larder(marsh), queue) == Stop { wait: 200, ration: 2200 }
  for _ in 0..1000 { _ = queue.join() }
  expect stop_at(marsh, Larder(marsh), queue).wait == 1000
}

test "the plan knows which marsh is crowded and grazed" {
  var migration = Migration(chain([0, 800], places: 5), 500)
  migration.pass_hours(200)
  stops = migration.stops()
  expect stops[0].wait > 100 and stops[0].ration == migration.larders[0].ration < 1500
  expect stops[1] == Stop { wait: 0, ration: 2200 }
}

test "birds take the long way round only once a queue has built up on the short one" {
  (bird_count, is_crowded) = each((5, false), (1000, true))
  flyway = Flyway(
    [
      Marsh { name: "North", spot: Spot { x: 0, y: 0 }, places: 1000, status: :refuge },
      Marsh { name: "Small", spot: Spot { x: 0, y: 450 }, places: 1 },
      Marsh { name: "Far", spot: Spot { x: 700, y: 450 }, places: 1000 },
      Marsh { name: "South", spot: Spot { x: 0, y: 900 }, places: 1000, status: :refuge },
    ],
    List.filled(Species.all.size, Grounds { breeding: 0, wintering: 3 }),
  )
  var migration = Migration(flyway, bird_count)
  migration.pass_hours(400)
  expect migration.larders[1].eaten > 0
  expect (migration.larders[2].eaten > 0) == is_crowded
}

test "protecting marshes, and lifting that, disturbs no bird" (meddlings: [Meddling; 8]) {
  spots = [(0, 0), (0, 450), (300, 450), (600, 450), (0, 900)].map(((x, y)) => Spot { x, y })
  var migration = Migration(flyway_of(spots, places: 2), 300), left_alone = copy migration
  for meddling in meddlings {
    id = MarshId(1 + meddling.marsh % 3)
    migration.apply(if meddling.change < 2 { :protect(id) } else { :unprotect(id) })
    migration.pass_hours(meddling.hours)
    left_alone.pass_hours(meddling.hours)
    expect migration.birds == left_alone.birds
  }
}

// Some birds are at each stage of a hop through a dug marsh, whose id is 2, when it's removed.
fn with_bridge_removed() -> Migration {
  var migration = Migration(chain([0, 1680], places: 1000), 20_000)
  migration.apply(:dig(Spot { x: 0, y: 840 }, "Bridge"))
  migration.pass_hours(200)
  expect migration.count_at(2, :feeding) > 0
  migration.apply(:remove(2))
  migration
}

test "birds at a removed marsh, or flying to or from it, fare just as they would if it were drained" {
  var removed = with_bridge_removed(), drained = Migration(chain([0, 1680], places: 1000), 20_000)
  drained.apply(:dig(Spot { x: 0, y: 840 }, "Bridge"))
  drained.pass_hours(200)
  drained.apply(:drain(2))
  for _ in 0..40 {
    removed.pass_hour()
    drained.pass_hour()
    expect removed.birds == drained.birds
  }

  expect removed.count_at(2, :stranded) > 0
}

test "birds that are left on plain land are freed by a marsh that their fat can take them to" {
  var migration = with_bridge_removed()
  migration.pass_hours(40)
  pile = migration.count_at(2, :stranded)

  // A sora lands there with the fat for 10 km, and any other bird with enough for 260 or more.
  (km_away, is_freed) = each((0, true), (10, true), (11, false))
  migration.apply(:dig(Spot { x: 0, y: 840 + km_away }, "Relief"))
  migration.pass_hour()
  left = migration.birds.filter(bird => bird.marsh == 2 and bird.activity == :stranded)
  expect left.is_empty() == is_freed and left.size < pile
  expect left.all(bird => bird.species == :sora)
  expect migration.flyway.marshes.size == if km_away == 0 { 3 } else { 4 }
}

test "a removed marsh's id isn't used again until the last bird to leave it has landed" {
  var migration = Migration(chain([0, 1600]), 1)
  migration.apply(:dig(Spot { x: 0, y: 800 }, "Bridge"))
  while migration.birds[0].marsh != 1 { migration.pass_hour() }
  migration.apply(:remove(2))
  migration.apply(:dig(Spot { x: 5000, y: 0 }, "Early"))
  migration.pass_hours(20)
  eaten = migration.larders[2].eaten
  migration.apply(:dig(Spot { x: 6000, y: 0 }, "Late"))
  expect migration.flyway.marshes[2..].map(marsh => marsh.name) == ["Late", "Early"]

  // It's as lush as any new marsh, and the ledger still has what was eaten at the old one.
  expect migration.stops()[2] == migration.stops()[3]
  expect migration.larders[2].food == migration.larders[3].food
  expect eaten > 0 and migration.larders[2].eaten == eaten
}
