// Which marshes the birds of a cut-off species still need, if they're past the gap.
import ./bird { Bird }
import ./flyway { Flyway }
import ./laws { goal_of }
import ./marsh { Marsh, MarshId }
import ./routes { has_route, is_route }
import ./species { Species }

// The bird's species is cut off, but from the marsh that it's at or flying to, it has a route to
// its own goal, and none without this other marsh.
pub spec fn still_needs(bird: Bird, id: MarshId, flyway: Flyway) -> Bool {
  (marshes, grounds, goal) = (flyway.marshes, flyway.grounds(bird.species), goal_of(bird, flyway))
  not has_route(marshes, bird.species, grounds.breeding, grounds.wintering)
    and bird.marsh != id
    and bird.marsh < marshes.size
    and marshes[bird.marsh].status != :drained
    and has_route(marshes, bird.species, bird.marsh, goal)
    and not has_route_around(id, marshes, bird.species, bird.marsh, goal)
}

spec fn has_route_around(
  avoided: MarshId,
  marshes: [Marsh],
  species: Species,
  start: MarshId,
  goal: MarshId,
) -> Bool {
  opaque

  any route: List<MarshId> {
    is_route(route, marshes, species, start, goal) and not route.has(avoided)
  }
}
