// Small flyways for the other tests.
import ./flyway { Flyway, Grounds }
import ./marsh { Coordinate, Marsh, Places, Spot }
import ./species { Species }

// Every species breeds at the first spot, and winters at the last.
pub fn flyway_of(spots: [Spot], places: Places = 10) -> Flyway {
  last = spots.size - 1
  marshes = List.filled_by(spots.size, id => Marsh {
    name: "Marsh {id}",
    spot: spots[id],
    places,
    status: if id == 0 or id == last { :refuge } else { :open },
  })

  Flyway(marshes, List.filled(Species.all.size, Grounds { breeding: 0, wintering: last }))
}

// Marshes in a line, each this many kilometers down the map.
pub fn chain(distances: [Coordinate], places: Places = 10) -> Flyway {
  flyway_of(distances.map(y => Spot { x: 0, y }), places: places)
}
