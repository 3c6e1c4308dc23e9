// Counts the birds, for the page to show.
import ./bird { Activity, Bird }
import ./flyway { Heading }
import ./marsh { MarshId, most_marshes }
import ./species { Species }

// A bird that has only just landed counts as queuing.
pub data Tally {
  resting: Int = 0,
  flying: Int = 0,
  queuing: Int = 0,
  feeding: Int = 0,
  stranded: Int = 0,
}

spec fn Tally.total(self) -> Int { @resting + @flying + @queuing + @feeding + @stranded }

fn Tally.add(edit self, activity: Activity) {
  match activity {
    :resting => @resting += 1
    :flying(_) => @flying += 1
    :landed | :queuing(_) => @queuing += 1
    :feeding => @feeding += 1
    :stranded => @stranded += 1
  }
}

// Birds of one species, with one heading and at one marsh, are a party, and have the same routes.
const party_count = Species.all.size * Heading.all.size * most_marshes

fn party(species: Species, heading: Heading, marsh: MarshId) -> Size {
  (Int(species) * Heading.all.size + Int(heading)) * most_marshes + marsh
}

// A bird in flight is counted at the marsh that it's flying to.
pub data Census {
  all: Tally = Tally {},
  by_species: List<Tally> = List.filled(Species.all.size, Tally {}),
  by_marsh: List<Tally> = List.filled(most_marshes, Tally {}),
  by_party: List<Int> = List.filled(party_count, 0),
}
  where by_species.size == Species.all.size
    and by_marsh.size == most_marshes
    and by_party.size == party_count

pub fn Census.party_size(self, species: Species, heading: Heading, marsh: MarshId) -> Int {
  @by_party[party(species, heading, marsh)]
}

// Every bird is counted once, and in its party. Every stranded bird is counted as stranded, where
// it is.
pub spec fn Census.is_of(self, birds: [Bird]) -> Bool {
  @all.total() == birds.size
    and @all.stranded == birds.count(bird => bird.activity is :stranded)
    and (every kind in 0..Species.all.size {
      @by_species[kind].stranded
        == birds.count(bird => bird.activity is :stranded and Int(bird.species) == kind)
    })
    and (every id in 0..most_marshes {
      @by_marsh[id].stranded == birds.count(bird => bird.activity is :stranded and bird.marsh == id)
    })
    and @has_parties_of(birds)
}

pub spec fn Census.has_parties_of(self, birds: [Bird]) -> Bool {
  every species: Species {
    every heading: Heading {
      every id: MarshId {
        @party_size(species, heading, id) == birds.count(
          bird => bird.species == species and bird.heading == heading and bird.marsh == id
        )
      }
    }
  }
}

pub fn Census.of(birds: [Bird]) -> Census {
  claim result.is_of(birds)

  var census = Census {}
  for at, bird in birds {
    invariant census.is_of(birds[..at])

    census.all.add(bird.activity)
    census.by_species[Int(bird.species)].add(bird.activity)
    census.by_marsh[bird.marsh].add(bird.activity)
    census.by_party[party(bird.species, bird.heading, bird.marsh)] += 1
  }

  census
}
