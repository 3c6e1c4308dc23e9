// What an hour may do to a bird. Migration.pass_hour is proved to keep these for every bird, and
// none of this runs.
import ./bird { Bird }
import ./flyway { Flyway }

// A bird only gets to another marsh by taking off with the fat to get there.
pub spec fn is_fair_move(before: Bird, after: Bird) -> Bool {
  after.marsh == before.marsh
    or (after.activity is :flying(flight)
      and flight.from == before.marsh
      and before.fat >= flight.length * before.species.burn)
}

// Every kilometer is paid for, and nothing else burns fat. A hop starts with all of it left to fly,
// and the bird holds its course at its own speed until there's none.
pub spec fn pays_its_way(before: Bird, after: Bird) -> Bool {
  after.species == before.species
    and if before.activity is :flying(flight) {
      flown = min(flight.left, before.species.speed)
      after.marsh == before.marsh
        and after.fat == before.fat - flown * before.species.burn
        and after.burned == before.burned + flown * before.species.burn
        and if flown == flight.left {
          after.activity is :landed
        } else {
          after.activity is :flying(rest)
            and rest.from == flight.from
            and rest.left == flight.left - flown
        }
    } else {
      after.fat >= before.fat
        and after.burned == before.burned
        and if after.activity is :flying(begun) {
          begun.from == before.marsh and begun.left == begun.length
        }
    }
}

// No bird takes off for a marsh that's already dry, or for the one that it's at.
pub spec fn heads_for_water(before: Bird, after: Bird, flyway: Flyway) -> Bool {
  if before.activity is not :flying(_) and after.activity is :flying(_) {
    after.marsh != before.marsh and flyway.marshes[after.marsh].status != :drained
  }
}
