// Counts the birds, for the page to show.
import ./bird { Activity, Bird }
import ./flyway { Flyway, Heading }
import ./marsh { MarshId }
import ./migration { Migration }
import ./species { Species }

// `waiting` is for the resting birds that haven't arrived. A bird that has only just landed counts
// as queuing.
pub data Tally {
  arrived: Int = 0,
  waiting: Int = 0,
  flying: Int = 0,
  queuing: Int = 0,
  feeding: Int = 0,
  stranded: Int = 0,
}

pub fn Tally.resting(self) -> Int { @arrived + @waiting }

spec fn Tally.total(self) -> Int {
  @arrived + @waiting + @flying + @queuing + @feeding + @stranded
}

// `is_there` is whether the bird's marsh is the ground that this season leads to.
fn Tally.add(edit self, activity: Activity, is_there: Bool) {
  match activity {
    :resting => if is_there { @arrived += 1 } else { @waiting += 1 }
    :flying(_) => @flying += 1
    :landed | :queuing(_) => @queuing += 1
    :feeding => @feeding += 1
    :stranded => @stranded += 1
  }
}

// Birds of one species, with one heading and at one marsh, are a party, and have the same routes.
const parties_a_marsh = Species.all.size * Heading.all.size

fn party(species: Species, heading: Heading, marsh: MarshId) -> Size {
  Int(marsh) * parties_a_marsh + Int(species) * Heading.all.size + Int(heading)
}

// A bird in flight is counted at the marsh that it's flying to.
pub data Census {
  all: Tally = Tally {},
  by_species: List<Tally> = List.filled(Species.all.size, Tally {}),
  by_marsh: List<Tally>,
  by_party: List<Int>,
} where by_species.size == Species.all.size and by_party.size == by_marsh.size * parties_a_marsh

// A marsh that has been dug since the count had no birds then.
pub fn Census.at(self, marsh: MarshId) -> Tally {
  if marsh < @by_marsh.size { @by_marsh[marsh] } else { Tally {} }
}

pub fn Census.party_size(self, species: Species, heading: Heading, marsh: MarshId) -> Int {
  if marsh < @by_marsh.size { @by_party[party(species, heading, marsh)] } else { 0 }
}

// Every bird is counted once, and in its party. Every stranded bird is counted as stranded, where
// it is.
pub spec fn Census.is_of(self, birds: [Bird]) -> Bool {
  @all.total() == birds.size
    and @all.stranded == birds.count(bird => bird.activity is :stranded)
    and (every index in 0..Species.all.size {
      @by_species[index].stranded
        == birds.count(bird => bird.activity is :stranded and Int(bird.species) == index)
    })
    and (every id: MarshId {
      @at(id).stranded == birds.count(bird => bird.activity is :stranded and bird.marsh == id)
    })
    and @has_parties_of(birds)
}

pub spec fn Census.has_parties_of(self, birds: [Bird]) -> Bool {
  every species: Species {
    every heading: Heading {
      every id: MarshId {
        @party_size(species, heading, id) == birds.count(
          bird => bird.species == species and bird.heading == heading and bird.marsh == id
        )
      }
    }
  }
}

// The bird is resting at the ground that this season leads to.
pub spec fn has_arrived(bird: Bird, flyway: Flyway, season: Heading) -> Bool {
  grounds = flyway.grounds(bird.species)
  bird.activity is :resting
    and bird.marsh == if season == :south { grounds.wintering } else { grounds.breeding }
}

pub spec fn Census.has_arrivals_of(self, birds: [Bird], flyway: Flyway, season: Heading) -> Bool {
  @all.arrived == birds.count(bird => has_arrived(bird, flyway, season))
    and @all.arrived + @all.waiting == birds.count(bird => bird.activity is :resting)
    and every index in 0..Species.all.size {
      @by_species[index].arrived
        == birds.count(bird => has_arrived(bird, flyway, season) and Int(bird.species) == index)
    }
}

pub fn Census.of(migration: Migration) -> Census {
  claim result.is_of(migration.birds)
  claim result.has_arrivals_of(migration.birds, migration.flyway, migration.date().heading)

  (birds, flyway, season) = (migration.birds, migration.flyway, migration.date().heading)
  var census = Census {
    by_marsh: List.filled(flyway.marshes.size, Tally {}),
    by_party: List.filled(flyway.marshes.size * parties_a_marsh, 0),
  }

  for at, bird in birds {
    invariant census.is_of(birds[..at]) and census.has_arrivals_of(birds[..at], flyway, season)

    is_there = bird.marsh == flyway.grounds(bird.species).goal(season)
    census.all.add(bird.activity, is_there)
    census.by_species[Int(bird.species)].add(bird.activity, is_there)
    census.by_marsh[bird.marsh].add(bird.activity, is_there)
    census.by_party[party(bird.species, bird.heading, bird.marsh)] += 1
  }

  census
}
