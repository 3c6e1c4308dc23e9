// All the birds and all the marshes, an hour at a time.
import ./bird { Bird }
import ./calendar { Date, date_at, departure_hour }
import ./flyway { Change, Flyway, Heading }
import ./larder { Larder }
import ./laws { heads_for_water, is_fair_move, pays_its_way }
import ./marsh { Marsh, MarshId, distance }
import ./queue { Queue }
import ./routes { Chart, Stop }
import ./signposts { Signpost, Whim, are_true, signposts_to, whims }
import ./species { Species }

pub type BirdCount = Int where 0 <= it <= 1_000_000

// This is only for guessing how long a queue will take.
const usual_meal = 20_000
const longest_wait = 1000

// One species, going one way.
data Journey { species: Species, heading: Heading }

const journeys: List<Journey> =
  Species.all.flat_map(species => Heading.all.map(heading => Journey { species, heading }))

fn Journey.index(self) -> Size { Int(@species) * Heading.all.size + Int(@heading) }

fn Journey.goal(self, flyway: Flyway) -> MarshId { flyway.grounds(@species).goal(@heading) }

// Each marsh has a larder and a queue, and a signpost for each journey.
pub type Migration {
  pub readonly flyway: Flyway,
  pub readonly birds: List<Bird>,
  pub readonly larders: List<Larder>,
  pub readonly queues: List<Queue>,
  pub readonly hours: Size = 0,
  signposts: List<List<Signpost>>,
}
  // All the food that was ever eaten is fat on some bird, or has been burned in flight.
  claim @larders.sum(larder => larder.eaten) == @birds.sum(bird => bird.fat + bird.burned)
  // Every hop is as long as the map says.
  claim every bird in @birds {
    if bird.activity is :flying(flight) {
      flight.from < @flyway.marshes.size
        and bird.marsh < @flyway.marshes.size
        and flight.length
          == distance(@flyway.marshes[flight.from].spot, @flyway.marshes[bird.marsh].spot)
    }
  }
  // The signposts are always true of the map as it is now.
  claim are_all_true(@signposts, @flyway)

spec fn are_all_true(posts: [List<Signpost>], flyway: Flyway) -> Bool {
  posts.size == journeys.size and every journey: Journey {
    are_true(posts[journey.index()], flyway.marshes, journey.species, journey.goal(flyway))
  }
}

// It's the first hour of autumn, and every bird is on its breeding ground.
pub fn Migration.new(take flyway: Flyway, bird_count: BirdCount) -> Migration {
  birds = List.filled_by(bird_count, number => {
    species = Species.all[number % Species.all.size]
    Bird(species, flyway.grounds(species).breeding)
  })

  larders = flyway.marshes.map(marsh => Larder(marsh))
  queues = flyway.marshes.map(_ => Queue())
  posts = plan_all(flyway, stops_of(flyway, larders, queues))
  Migration { flyway, birds, larders, queues, signposts: posts }
}

pub fn Migration.date(self) -> Date { date_at(@hours) }

pub fn Migration.apply(edit self, change: Change) {
  // Changing the map never moves, feeds or removes a bird.
  claim identical(@birds, old @birds)

  @flyway.apply(change)
  if change is :dig(_, _) {
    @larders.push(Larder(@flyway.marshes[@larders.size]))
    @queues.push(Queue())
  }

  @signposts = plan_all(@flyway, stops_of(@flyway, @larders, @queues))
}

pub fn Migration.pass_hour(edit self) {
  // No bird is ever lost.
  claim @birds.size == old @birds.size

  // Nor does one turn up at another marsh, except by taking off with the fat to get there.
  claim every number, before in old @birds { is_fair_move(before, @birds[number]) }
  claim every number, before in old @birds { pays_its_way(before, @birds[number]) }
  claim every number, before in old @birds { heads_for_water(before, @birds[number], @flyway) }
  claim identical(@flyway, old @flyway) and @hours == old @hours + 1

  @hours += 1
  @tend_marshes()

  // Routes follow the queues and the food. They're planned in turn, so that the species don't all
  // rush to the same quiet marsh.
  journey = journeys[@hours % journeys.size]
  @signposts[journey.index()] = plan(journey, @flyway, @stops())
  @move_birds()
}

fn Migration.tend_marshes(edit self) {
  for id, marsh in @flyway.marshes {
    @larders[id].grow(marsh)
    if marsh.is_wet() { @queues[id].call_next(marsh.places) } else { @queues[id].call_all() }
  }
}

fn Migration.move_birds(edit self) {
  claim @birds.size == old @birds.size
  claim every at, before in old @birds { is_fair_move(before, @birds[at]) }
  claim every at, before in old @birds { pays_its_way(before, @birds[at]) }
  claim every at, before in old @birds { heads_for_water(before, @birds[at], @flyway) }

  date = @date()
  for index, edit bird in @birds {
    invariant every done in 0..index { is_fair_move((old @birds)[done], @birds[done]) }
    invariant every done in 0..index { pays_its_way((old @birds)[done], @birds[done]) }
    invariant every done in 0..index { heads_for_water((old @birds)[done], @birds[done], @flyway) }

    number = u32(index)
    match bird.activity {
      :flying(_) => bird.fly()
      :resting => {
        is_due = bird.heading != date.heading and date.hour >= departure_hour(bird.species, number)
        if is_due { bird.set_off(date.heading) }
      }
      else => {
        (here, journey) = (bird.marsh, Journey { species: bird.species, heading: bird.heading })
        way = @signposts[journey.index()][here].way(whim_of(number, here))
        bird.stop_over(way, @flyway.marshes, edit @larders[here], edit @queues[here])
      }
    }
  }
}

// A bird keeps to its whim while it's at a marsh, and has another at the next.
fn whim_of(number: u32, marsh: MarshId) -> Whim {
  ((number *% (2 * u32(marsh) + 1) *% 2_654_435_761) >> 24) % whims
}

// What a bird could expect at a marsh if it landed now.
fn stop_at(marsh: Marsh, larder: Larder, queue: Queue) -> Stop {
  wait = queue.waiting() * usual_meal / (Int(larder.ration) * marsh.places)
  Stop { wait: min(wait, longest_wait), ration: larder.ration }
}

fn stops_of(flyway: Flyway, larders: [Larder], queues: [Queue]) -> List<Stop> {
  List.filled_by(flyway.marshes.size, id => stop_at(flyway.marshes[id], larders[id], queues[id]))
}

pub fn Migration.stops(self) -> List<Stop> { stops_of(@flyway, @larders, @queues) }

// How long this season's journey would take a bird that set off now, or none if it has no route.
pub fn Migration.trip_hours(self, species: Species) -> Int? {
  (grounds, heading, stops) = (@flyway.grounds(species), @date().heading, @stops())
  hours = Chart { species, marshes: @flyway.marshes, stops }.hours_to(grounds.goal(heading))
  hours[grounds.start(heading)]
}

fn plan(journey: Journey, flyway: Flyway, stops: [Stop]) -> List<Signpost> {
  chart = Chart { species: journey.species, marshes: flyway.marshes, stops }
  signposts_to(journey.goal(flyway), chart)
}

fn plan_all(flyway: Flyway, stops: [Stop]) -> List<List<Signpost>> {
  claim are_all_true(result, flyway)

  journeys.map(journey => plan(journey, flyway, stops))
}
