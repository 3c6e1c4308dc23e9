// Which marshes each species relies on. It's worked out from the map, and only when that changes.
import ./essential { essential_marshes, is_essential }
import ./flyway { Flyway }
import ./marsh { MarshId }
import ./needs { Needs }
import ./species { Species }

// Each list has an entry for each species. `needs` is for the birds of one that's cut off.
pub data Reliance { essentials: List<List<MarshId>>, needs: List<Needs> }

pub fn Reliance.of(flyway: Flyway) -> Reliance {
  claim are_essentials(result.essentials, flyway)
  claim are_needs(result.needs, flyway)

  Reliance {
    essentials: Species.all.map(species => essential_marshes(flyway, species)),
    needs: Species.all.map(species => Needs.of(flyway, species)),
  }
}

pub spec fn are_essentials(lists: [List<MarshId>], flyway: Flyway) -> Bool {
  lists.size == Species.all.size and every species: Species {
    every id: MarshId {
      lists[Int(species)].has(id) == is_essential(id, flyway, species)
    }
  }
}

pub spec fn are_needs(all: [Needs], flyway: Flyway) -> Bool {
  all.size == Species.all.size
    and every species: Species { all[Int(species)].is_of(flyway, species) }
}
