import ./flyway { Flyway }
import ./marsh { Spot }
import ./samples { chain, flyway_of }

// A sora burns 14 mg in a kilometer, so this feeds it for 100 km in each hour.
const quiet = Stop { wait: 0, ration: 1400 }

fn route_across(flyway: Flyway, species: Species, stops: [Stop]) -> List<MarshId>? {
  Chart { species, marshes: flyway.marshes, stops }.quickest_route(0, stops.size - 1)
}

test "a marsh's time allows for refueling, flying, landing and queuing" {
  flyway = chain([0, 840, 1260, 5000])
  stops = [quiet, Stop { wait: 7, ration: 700 }, quiet, quiet]
  hours = Chart { species: :sora, marshes: flyway.marshes, stops }.hours_to(2)
  (first_hop, second_hop) = (9 + 20 + 1 + 7, 9 + 10 + 1)
  expect hours == [some(first_hop + second_hop), some(second_hop), some(0), none]
}

test "a gap stops only the species whose range is shorter" {
  expect route_across(chain([0, 850]), :sora, [quiet; 2]) == some([0, 1])
  expect route_across(chain([0, 851]), :sora, [quiet; 2]) is none
  expect route_across(chain([0, 851]), :teal, [quiet; 2]) == some([0, 1])
}

test "no route stops at a drained marsh" {
  var flyway = chain([0, 800, 1600])
  expect route_across(flyway, :sora, [quiet; 3]) == some([0, 1, 2])
  flyway.apply(:drain(1))
  expect route_across(flyway, :sora, [quiet; 3]) is none
}

test "a long queue or thin food sends a route the longer way round" {
  flyway = flyway_of([
    Spot { x: 0, y: 0 },
    Spot { x: 0, y: 700 },
    Spot { x: 250, y: 700 },
    Spot { x: 0, y: 1400 },
  ])
  expect route_across(flyway, :sora, [quiet; 4]) == some([0, 1, 3])
  slow = each(Stop { ..quiet, wait: 20 }, Stop { ..quiet, ration: 500 })
  expect route_across(flyway, :sora, [quiet, slow, quiet, quiet]) == some([0, 2, 3])
}
