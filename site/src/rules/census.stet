// Counts the birds, for the page to show.
import ./bird { Activity, Bird }
import ./marsh { most_marshes }
import ./species { Species }

// A bird that has only just landed counts as queuing.
pub data Tally {
  resting: Int = 0,
  flying: Int = 0,
  queuing: Int = 0,
  feeding: Int = 0,
  stranded: Int = 0,
}

spec fn Tally.total(self) -> Int { @resting + @flying + @queuing + @feeding + @stranded }

fn Tally.add(edit self, activity: Activity) {
  match activity {
    :resting => @resting += 1
    :flying(_) => @flying += 1
    :landed | :queuing(_) => @queuing += 1
    :feeding => @feeding += 1
    :stranded => @stranded += 1
  }
}

// A bird in flight is counted at the marsh that it's flying to.
pub data Census {
  all: Tally = Tally {},
  by_species: List<Tally> = List.filled(Species.all.size, Tally {}),
  by_marsh: List<Tally> = List.filled(most_marshes, Tally {}),
} where by_species.size == Species.all.size and by_marsh.size == most_marshes

// Every bird is counted once, and every stranded bird is counted as stranded, where it is.
pub spec fn Census.is_of(self, birds: [Bird]) -> Bool {
  @all.total() == birds.size
    and @all.stranded == birds.count(bird => bird.activity is :stranded)
    and (every kind in 0..Species.all.size {
      @by_species[kind].stranded
        == birds.count(bird => bird.activity is :stranded and Int(bird.species) == kind)
    })
    and every id in 0..most_marshes {
      @by_marsh[id].stranded == birds.count(bird => bird.activity is :stranded and bird.marsh == id)
    }
}

pub fn Census.of(birds: [Bird]) -> Census {
  claim result.is_of(birds)

  var census = Census {}
  for bird in birds {
    census.all.add(bird.activity)
    census.by_species[Int(bird.species)].add(bird.activity)
    census.by_marsh[bird.marsh].add(bird.activity)
  }

  census
}
