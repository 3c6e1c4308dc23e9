// What would have happened without the visitor.
import random
import ../atlas/geography { project, spot_at }
import ../atlas/wetlands { Wetland, starting_flyway }
import ../fixtures { advance_to, waters }
import ../rules/flyway { Change }
import ../rules/marsh { MarshId }
import ../rules/migration { Migration }
import ../world { World }

test "a drought runs its course on the untouched flyway, whatever the visitor does to their marsh" {
  var world = World(bird_count: 50)
  world.has_droughts = true
  while world.drought.weather == :calm { world.advance(1) }
  :looming(id) = world.drought.weather else panic("a drought begins with a warning")
  announced = world.migration.hours
  (delay, change): (Int, Change) =
    each((0, :protect(id)), (95, :protect(id)), (40, :drain(id)), (96, :refill(id)))
  advance_to(edit world, announced + delay)
  world.apply(change)
  for (hours, is_wet) in [(96, false), (263, false), (264, true)] {
    advance_to(edit world, announced + hours)
    expect waters(world, id) == (change != :drain(id), is_wet)
  }
}

test "a drought at a dug marsh passes the untouched flyway by" {
  var world = World(bird_count: 50)
  world.has_droughts = true
  world.apply(:drain(Wetland.platte.id()))
  world.apply(:dig(spot_at(project(41.5, 96)), "Bridge"))
  while world.drought.weather != :parched(49) { world.advance(1) }
  expect world.untouched().flyway == starting_flyway()
}

test "the untouched birds move late in the hour, or at once in a pause, and never miss an hour" {
  var world = World(bird_count: 50)
  world.apply(:drain(Wetland.platte.id()))
  lags = [0.6, 0.6, 0.6, 0.1, 0.2, 0.95, 0.0].map(hours => {
    world.advance(hours)
    world.migration.hours - world.untouched().hours
  })

  expect lags == [0, 1, 1, 0, 1, 1, 0]
  var left_alone = World(bird_count: 50)
  left_alone.advance(3)
  expect world.untouched().birds == left_alone.migration.birds
}

// The untouched flyway as README.md words it. It runs from the first hour, and goes by the clock.
data Model { migration: Migration, spells: List<(MarshId, Int)> = [] }

fn Model.pass_hour(edit self, has_droughts: Bool) {
  @migration.pass_hour()
  if not has_droughts { @spells.clear() }
  for id in 0..49 {
    is_dry = @spells.any(((at, hour)) => at == id and 96 <= @migration.hours - hour < 96 + 168)
    if is_dry == @migration.flyway.marshes[id].is_wet() {
      @migration.apply(if is_dry { :drain(id) } else { :refill(id) })
    }
  }
}

test "the untouched flyway agrees with a plain model, whatever the visitor does" {
  set_time_limit(5m)
  var world = World(bird_count: 100), dice = random.new(u64(each(0..100)))
  var model = Model { migration: Migration(starting_flyway(), 100) }
  for _ in 0..270 { model.pass_hour(false) }

  // Until some hour, this visitor only protects.
  (bold_from, hours) = (dice.below(1500), 1500)
  var has_parted = false
  for hour in 0..hours {
    while dice.below(if world.drought.weather == :calm { 200 } else { 60 }) == 0 {
      id = match world.drought.weather {
        :looming(at) | :parched(at) if dice.below(2) == 0 => at
        else => MarshId(dice.below(world.migration.flyway.marshes.size))
      }

      spot = spot_at(project(F32(10 + dice.below(50)), F32(70 + dice.below(50))))
      changes: List<Change> = [
        :protect(id),
        :unprotect(id),
        :drain(id),
        :refill(id),
        :dig(spot, "New"),
        :remove(if id < 49 { world.migration.flyway.marshes.size - 1 } else { id }),
      ]
      choice = dice.below(if hour < bold_from { 2 } else { 6 })
      world.apply(changes[choice]) catch _ { continue }
      has_parted = has_parted or choice >= 2
    }

    world.has_droughts = dice.below(1000) > 0
    before = world.drought.weather
    if before is :looming(id) and world.migration.flyway.marshes[id].status == :protected {
      has_parted = true
    }

    world.advance(1)
    model.pass_hour(world.has_droughts)
    if world.drought.weather is :looming(id) and before == :calm {
      model.spells.push((id, world.migration.hours))
    }

    expect world.untouched().birds == model.migration.birds
    expect world.untouched().larders == model.migration.larders
    expect has_parted or world.migration.birds == model.migration.birds
  }
}
