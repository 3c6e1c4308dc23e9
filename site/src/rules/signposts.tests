import ./flyway { Flyway }
import ./marsh { Spot }
import ./routes { Stop }
import ./samples { chain, flyway_of }

fn southward(flyway: Flyway) -> List<Signpost> {
  stops = flyway.marshes.map(_ => Stop { wait: 0, ration: 1400 })
  signposts_to(stops.size - 1, Chart { species: :sora, marshes: flyway.marshes, stops })
}

fn first_choices(flyway: Flyway) -> List<Way> { southward(flyway).map(post => post.way(0)) }

test "the signposts lead from stone to stone" {
  expect first_choices(chain([0, 800, 1600])) == [:hop(1), :hop(2), :arrived]
}

test "birds that are cut off go as far as the edge of the gap" {
  ways = first_choices(chain([0, 800, 1600, 3000, 3800]))
  expect ways == [:hop(1), :hop(2), :blocked, :hop(4), :arrived]
}

test "birds on a drained marsh make for the nearest water, even if it's behind them" {
  var flyway = chain([0, 250, 800])
  flyway.apply(:drain(1))
  expect first_choices(flyway) == [:hop(2), :escape(0, 0), :arrived]
}

test "if the nearest water is a dead end, it's only for birds that can't get past the gap" {
  var flyway = chain([0, 250, 900, 1500])
  flyway.apply(:drain(1))
  expect first_choices(flyway) == [:blocked, :escape(2, 0), :hop(3), :arrived]
}

test "a flock divides between two good ways, and more take the quicker" {
  flyway = flyway_of([
    Spot { x: 0, y: 0 },
    Spot { x: 0, y: 700 },
    Spot { x: 350, y: 700 },
    Spot { x: 0, y: 1400 },
  ])
  posts = southward(flyway)
  taken = List.filled_by(whims, whim => posts[0].way(whim))
  (direct, roundabout) = (taken.count(way => way == :hop(1)), taken.count(way => way == :hop(2)))
  expect direct > roundabout > 0 and direct + roundabout == whims
}
