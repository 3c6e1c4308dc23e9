// What an hour may do to a bird. Migration.pass_hour is proved to keep these for every bird, and
// none of this runs.
import ./bird { Bird }
import ./flyway { Flyway }
import ./marsh { MarshId, distance }
import ./routes { has_route }

pub spec fn is_lawful_hour(before: Bird, after: Bird, flyway: Flyway) -> Bool {
  opaque

  before.marsh < flyway.marshes.size
    and after.marsh < flyway.marshes.size
    and is_fair_move(before, after)
    and pays_its_way(before, after)
    and heads_for_water(before, after, flyway)
    and escapes_to_a_route(before, after, flyway)
    and queues_to_eat(before, after, flyway)
    and keeps_its_heading(before, after)
    and is_stranded_only_if_stuck(after, flyway)
    and is_stranded_if_stuck(before, after, flyway)
}

pub spec fn goal_of(bird: Bird, flyway: Flyway) -> MarshId {
  grounds = flyway.grounds(bird.species)
  if bird.heading == :south { grounds.wintering } else { grounds.breeding }
}

// A bird only gets to another marsh by taking off with the fat to get there.
spec fn is_fair_move(before: Bird, after: Bird) -> Bool {
  after.marsh == before.marsh
    or (after.activity is :flying(flight)
      and flight.from == before.marsh
      and before.fat >= flight.length * before.species.burn)
}

// Every kilometer is paid for, and nothing else burns fat. A hop starts with all of it left to fly,
// and the bird holds its course at its own speed until there's none.
spec fn pays_its_way(before: Bird, after: Bird) -> Bool {
  after.species == before.species
    and if before.activity is :flying(flight) {
      flown = min(flight.left, before.species.speed)
      after.marsh == before.marsh
        and after.fat == before.fat - flown * before.species.burn
        and after.burned == before.burned + flown * before.species.burn
        and if flown == flight.left {
          after.activity is :landed
        } else {
          after.activity is :flying(rest)
            and rest.from == flight.from
            and rest.left == flight.left - flown
        }
    } else {
      after.fat >= before.fat
        and after.burned == before.burned
        and if after.activity is :flying(begun) {
          begun.from == before.marsh and begun.left == begun.length
        }
    }
}

// No bird takes off for a marsh that's already dry, or for the one that it's at.
spec fn heads_for_water(before: Bird, after: Bird, flyway: Flyway) -> Bool {
  if before.activity is not :flying(_) and after.activity is :flying(_) {
    after.marsh != before.marsh and flyway.marshes[after.marsh].status != :drained
  }
}

// If a bird on a dry bed has the fat to reach a marsh that has a route to its goal, it takes off
// for such a marsh, and not for a dead end.
spec fn escapes_to_a_route(before: Bird, after: Bird, flyway: Flyway) -> Bool {
  (here, goal) = (flyway.marshes[before.marsh], goal_of(before, flyway))
  if before.activity is :flying(_) or here.status != :drained { return true }
  every id: MarshId {
    if id < flyway.marshes.size
        and flyway.marshes[id].status != :drained
        and before.fat >= distance(here.spot, flyway.marshes[id].spot) * before.species.burn
        and has_route(flyway.marshes, before.species, id, goal) {
      after.activity is :flying(_) and has_route(flyway.marshes, before.species, after.marsh, goal)
    }
  }
}

// A bird only gains fat at a feeding place in a wet marsh, and only gets one by way of the queue.
spec fn queues_to_eat(before: Bird, after: Bird, flyway: Flyway) -> Bool {
  if after.activity is not :feeding { return after.fat <= before.fat }
  before.activity is :feeding | :queuing(_) and flyway.marshes[after.marsh].status != :drained
}

spec fn keeps_its_heading(before: Bird, after: Bird) -> Bool {
  before.activity is :resting or after.heading == before.heading
}

// Where there's food, a bird is only stranded if it has no route to its goal. Where there's none,
// it's only stranded if its fat won't take it to any water.
pub spec fn is_stranded_only_if_stuck(bird: Bird, flyway: Flyway) -> Bool {
  if bird.activity is not :stranded { return true }
  if flyway.marshes[bird.marsh].status == :drained { return is_too_lean_for_water(bird, flyway) }
  not has_route(flyway.marshes, bird.species, bird.marsh, goal_of(bird, flyway))
}

// A bird that has stopped short of its goal, and has no hop that it could make, is stranded within
// the hour.
spec fn is_stranded_if_stuck(before: Bird, after: Bird, flyway: Flyway) -> Bool {
  if before.activity is :flying(_) or before.marsh == goal_of(before, flyway) { return true }
  if flyway.marshes[before.marsh].status == :drained {
    if is_too_lean_for_water(before, flyway) { after.activity is :stranded }
  } else if is_marooned(before, flyway) {
    after.activity is :stranded
  }
}

pub spec fn is_too_lean_for_water(bird: Bird, flyway: Flyway) -> Bool {
  here = flyway.marshes[bird.marsh].spot
  every marsh in flyway.marshes {
    marsh.status == :drained or bird.fat < distance(here, marsh.spot) * bird.species.burn
  }
}

spec fn is_marooned(bird: Bird, flyway: Flyway) -> Bool {
  here = flyway.marshes[bird.marsh].spot
  every id, marsh in flyway.marshes {
    id == bird.marsh or marsh.status == :drained or distance(here, marsh.spot) > bird.species.range
  }
}
