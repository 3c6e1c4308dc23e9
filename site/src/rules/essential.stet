// Which marshes a species can't do without.
import ./flyway { Flyway }
import ./marsh { Marsh, MarshId }
import ./routes { Chart, Stop, is_route }
import ./species { Species }

// Whether these stops take the species from its breeding ground to its wintering ground.
pub spec fn is_passage(route: [MarshId], flyway: Flyway, species: Species) -> Bool {
  grounds = flyway.grounds(species)
  is_route(route, flyway.marshes, species, grounds.breeding, grounds.wintering)
}

// The species has a route, and has none without this marsh.
pub spec fn is_essential(id: MarshId, flyway: Flyway, species: Species) -> Bool {
  (any route: List<MarshId> { is_passage(route, flyway, species) }) and every route: List<MarshId> {
    if is_passage(route, flyway, species) { route.has(id) }
  }
}

// These include its own two grounds. A species that's already cut off has nothing left to lose, and
// so has none.
pub fn essential_marshes(flyway: Flyway, species: Species) -> List<MarshId> {
  claim every id: MarshId { result.has(id) == is_essential(id, flyway, species) }

  // A marsh that's on every route is on this one, so no others need to be tried.
  route = find_route(flyway, flyway.marshes, species) else return []
  prove is_passage(route, flyway, species)
  route.filter(id => is_on_every_route(id, flyway, species))
}

fn is_on_every_route(id: MarshId, flyway: Flyway, species: Species) -> Bool {
  claim result == every route: List<MarshId> {
    if is_passage(route, flyway, species) { route.has(id) }
  }

  grounds = flyway.grounds(species)
  if id == grounds.breeding { return true }
  var without = copy flyway.marshes
  without[id].status = :drained

  // The routes that are left are just those that never stopped there.
  prove every route: List<MarshId> {
    is_route(route, without, species, grounds.breeding, grounds.wintering)
      == (is_passage(route, flyway, species) and not route.has(id))
  }

  find_route(flyway, without, species) is none
}

// Queues and rations make a route slower, but never close it, so any will do here.
fn find_route(flyway: Flyway, marshes: [Marsh], species: Species) -> List<MarshId>? {
  grounds = flyway.grounds(species)
  stops = List.filled(marshes.size, Stop { wait: 0, ration: 1000 })
  Chart { species, marshes, stops }.quickest_route(grounds.breeding, grounds.wintering)
}
