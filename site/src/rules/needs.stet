// Which marshes the birds of a cut-off species still need, if they're past the gap.
import ./bird { Bird }
import ./census { Census }
import ./flyway { Flyway, Heading }
import ./laws { goal_of }
import ./marsh { MarshId }
import ./network { Network, has_route_around, is_ascending }
import ./routes { has_route }
import ./species { Species }

// The bird's species is cut off, but from the marsh that it's at or flying to, it has a route to
// its own goal, and none without this other marsh.
pub spec fn still_needs(bird: Bird, id: MarshId, flyway: Flyway) -> Bool {
  (marshes, grounds, goal) = (flyway.marshes, flyway.grounds(bird.species), goal_of(bird, flyway))
  not has_route(marshes, bird.species, grounds.breeding, grounds.wintering)
    and bird.marsh != id
    and bird.marsh < marshes.size
    and marshes[bird.marsh].status != :drained
    and has_route(marshes, bird.species, bird.marsh, goal)
    and not has_route_around(id, marshes, bird.species, bird.marsh, goal)
}

// What one species needs, going by the map alone, so that an hour has only to add up the census.
// `behind` has, for each heading and each marsh, the others whose birds still need that one.
pub type Needs { species: Species, behind: List<List<List<MarshId>>> }

pub spec fn Needs.is_of(self, flyway: Flyway, species: Species) -> Bool {
  opaque

  @species == species and @behind.size == Heading.all.size and every heading: Heading {
    lists = @behind[Int(heading)]
    lists.size == flyway.marshes.size and every id: MarshId {
      if id < lists.size {
        is_ascending(lists[id]) and every bird: Bird {
          if bird.species == species and bird.heading == heading {
            lists[id].has(bird.marsh) == still_needs(bird, id, flyway)
          }
        }
      }
    }
  }
}

pub fn Needs.of(flyway: Flyway, species: Species) -> Needs {
  claim result.is_of(flyway, species)

  (network, grounds) = (Network(flyway.marshes, species), flyway.grounds(species))
  is_cut_off = not network.links(grounds.breeding, grounds.wintering)
  behind = Heading.all.map(heading => if is_cut_off {
    network.marshes_behind(grounds.goal(heading))
  } else {
    List.filled(flyway.marshes.size, List<MarshId>())
  })

  Needs { species, behind }
}

// How many of the birds in this census still need the marsh.
pub fn Needs.count(self, id: MarshId, census: Census) -> Int {
  @behind[Int(Heading.south)][id].sum(from => census.party_size(@species, :south, from))
    + @behind[Int(Heading.north)][id].sum(from => census.party_size(@species, :north, from))
}

pub proof fn counts_are_exact(
  needs: Needs,
  id: MarshId,
  census: Census,
  birds: [Bird],
  flyway: Flyway,
  species: Species,
) {
  require needs.is_of(flyway, species) and census.has_parties_of(birds) and id < flyway.marshes.size
  claim if needs.count(id, census) returns count {
    count == birds.count(bird => bird.species == species and still_needs(bird, id, flyway))
  }

  (south, north) = (needs.behind[Int(Heading.south)][id], needs.behind[Int(Heading.north)][id])
  parties_add_up(census, birds, south, species, :south)
  parties_add_up(census, birds, north, species, :north)

  // Every bird has one heading or the other.
  prove birds.count(bird => bird.species == species and still_needs(bird, id, flyway))
    == birds.count(
      bird => bird.species == species and bird.heading == :south and south.has(bird.marsh)
    )
      + birds.count(
        bird => bird.species == species and bird.heading == :north and north.has(bird.marsh)
      )
}

proof fn parties_add_up(
  census: Census,
  birds: [Bird],
  ids: [MarshId],
  species: Species,
  heading: Heading,
) {
  require census.has_parties_of(birds) and is_ascending(ids)
  claim ids.sum(id => census.party_size(species, heading, id)) == birds.count(
    bird => bird.species == species and bird.heading == heading and ids.has(bird.marsh)
  )
  decreases ids.size

  if ids.size > 0 {
    parties_add_up(census, birds, ids[..ids.size - 1], species, heading)
  }
}
