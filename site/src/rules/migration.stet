// All the birds and all the marshes, an hour at a time.
import ./bird { Bird, Way }
import ./calendar { Date, date_at, departure_hour }
import ./flyway { Change, Flyway, Heading, allows, is_changed_by }
import ./larder { Larder }
import ./laws { goal_of, is_lawful_hour, is_stranded_only_if_stuck, is_too_lean_for_water }
import ./marsh { Marsh, MarshId, Spot, distance, is_within }
import ./queue { Queue }
import ./routes { Chart, Stop, has_route, have_same_water, routes_go_by_water, times_match_routes }
import ./signposts { Signpost, Whim, are_true, is_true_way, signposts_to, whims }
import ./species { Species }

pub type BirdCount = Int where 0 <= it <= 1_000_000

// This is only for guessing how long a queue will take.
const usual_meal = 20_000
const longest_wait = 1000

// One species, going one way.
data Journey { species: Species, heading: Heading }

const journeys: List<Journey> =
  Species.all.flat_map(species => Heading.all.map(heading => Journey { species, heading }))

fn Journey.index(self) -> Size { Int(@species) * Heading.all.size + Int(@heading) }

fn Journey.goal(self, flyway: Flyway) -> MarshId { flyway.grounds(@species).goal(@heading) }

// Each marsh has a larder and a queue, and a signpost for each journey.
pub type Migration {
  pub readonly flyway: Flyway,
  pub readonly birds: List<Bird>,
  pub readonly larders: List<Larder>,
  pub readonly queues: List<Queue>,
  pub readonly hours: Size = 0,
  signposts: List<List<Signpost>>,
}
  // All the food that was ever eaten is fat on some bird, or has been burned in flight.
  claim @larders.sum(larder => larder.eaten) == @birds.sum(bird => bird.fat + bird.burned)
  claim every bird in @birds { bird.marsh < @flyway.marshes.size }
  // Every hop is as long as the map says.
  claim every bird in @birds {
    if bird.activity is :flying(flight) {
      flight.from < @flyway.marshes.size
        and bird.marsh < @flyway.marshes.size
        and flight.length
          == distance(@flyway.marshes[flight.from].spot, @flyway.marshes[bird.marsh].spot)
    }
  }
  // A bird only rests at its goal, so none that's stuck can be counted as resting.
  claim every bird in @birds {
    if bird.activity is :resting { bird.marsh == goal_of(bird, @flyway) }
  }
  // A bird in a queue has one of its tickets, and so is called if the marsh is drained.
  claim every bird in @birds {
    if bird.activity is :queuing(ticket) {
      bird.marsh < @queues.size and @queues[bird.marsh].has_issued(ticket)
    }
  }
  // The signposts are always true of the map as it is now.
  claim are_all_true(@signposts, @flyway)
  claim every method { @birds.size == old @birds.size }

spec fn are_all_true(posts: [List<Signpost>], flyway: Flyway) -> Bool {
  posts.size == journeys.size and every journey: Journey {
    are_true(posts[journey.index()], flyway.marshes, journey.species, journey.goal(flyway))
  }
}

// It's the first hour of autumn, and every bird is on its breeding ground.
pub fn Migration.new(take flyway: Flyway, bird_count: BirdCount) -> Migration {
  claim result.birds.size == bird_count and result.flyway == flyway

  birds = List.filled_by(bird_count, number => {
    species = Species.all[number % Species.all.size]
    Bird(species, flyway.grounds(species).breeding)
  })

  larders = flyway.marshes.map(marsh => Larder(marsh))
  queues = flyway.marshes.map(_ => Queue())
  posts = plan_all(flyway, stops_of(flyway, larders, queues))
  Migration { flyway, birds, larders, queues, signposts: posts }
}

pub fn Migration.date(self) -> Date { date_at(@hours) }

pub fn Migration.apply(edit self, change: Change) {
  // Changing the map never moves, feeds or removes a bird.
  claim identical(@birds, old @birds)
  claim every bird in @birds { stays_put(bird, old @flyway.marshes, @flyway.marshes) }
  claim succeeds == allows(old @flyway.marshes, change)
  claim if fails {
    identical(self, old self)
  } else {
    is_changed_by(change, old @flyway.marshes, @flyway.marshes)
  }

  // Protecting a marsh, or lifting that, alters no plan, queue or larder either.
  claim if change is :protect(_) | :unprotect(_) {
    identical(@signposts, old @signposts)
      and identical(@queues, old @queues)
      and identical(@larders, old @larders)
  }

  reused_id = if change is :dig(spot, _) { @reusable_id_for(spot) } else { none }
  @flyway.apply(change, reused_id: reused_id)
  if not change.moves_water() {
    proof signposts_stay_true(@signposts, old @flyway, @flyway)
    return
  }

  if reused_id is some(id) {
    @larders[id].restock(@flyway.marshes[id])
  } else if change is :dig(_, _) {
    @larders.push(Larder(@flyway.marshes[@larders.size]))
    @queues.push(Queue())
  }

  @signposts = plan_all(@flyway, stops_of(@flyway, @larders, @queues))
}

// The ground under the bird hasn't moved, and nor has either end of its hop.
spec fn stays_put(bird: Bird, before: [Marsh], after: [Marsh]) -> Bool {
  after[bird.marsh].spot == before[bird.marsh].spot
    and if bird.activity is :flying(flight) { after[flight.from].spot == before[flight.from].spot }
}

spec fn has_done_with(bird: Bird, id: MarshId) -> Bool {
  bird.marsh != id and if bird.activity is :flying(flight) { flight.from != id }
}

// The id of a removed marsh that a new one can take. If one was at this very spot, any birds that
// were left there get the water. Otherwise it has to be one that every bird has done with.
fn Migration.reusable_id_for(self, spot: Spot) -> MarshId? {
  claim if result is some(id) {
    id < @flyway.marshes.size
      and @flyway.marshes[id].history == :removed
      and (@flyway.marshes[id].spot == spot or every bird in @birds { has_done_with(bird, id) })
  }

  marshes = @flyway.marshes
  if marshes.find_where(marsh => not marsh.is_on_map() and marsh.spot == spot) is some(id) {
    return id
  }

  var is_reusable = marshes.map(marsh => not marsh.is_on_map())
  if not is_reusable.has(true) { return none }
  for at, bird in @birds {
    invariant is_reusable.size == marshes.size and every id: MarshId {
      if id < is_reusable.size and is_reusable[id] {
        marshes[id].history == :removed and every done in @birds[..at] { has_done_with(done, id) }
      }
    }

    is_reusable[bird.marsh] = false
    if bird.activity is :flying(flight) { is_reusable[flight.from] = false }
  }

  MarshId(try is_reusable.find(true))
}

proof fn signposts_stay_true(posts: [List<Signpost>], before: Flyway, after: Flyway) {
  require are_all_true(posts, before) and have_same_water(before.marshes, after.marshes)
  require every species: Species { before.grounds(species) == after.grounds(species) }
  claim are_all_true(posts, after)

  prove every journey: Journey {
    are_true(posts[journey.index()], after.marshes, journey.species, journey.goal(after))
  } by {
    routes_go_by_water(before.marshes, after.marshes, journey.species, journey.goal(after))
  }
}

pub fn Migration.pass_hour(edit self) {
  // No bird is ever lost.
  claim @birds.size == old @birds.size

  // Each one pays for its flying, and is stranded only if it's stuck. laws.stet has the details.
  claim every number, before in old @birds { is_lawful_hour(before, @birds[number], @flyway) }
  claim identical(@flyway, old @flyway) and @hours == old @hours + 1

  @hours += 1
  @tend_marshes()

  // Routes follow the queues and the food. They're planned in turn, so that the species don't all
  // rush to the same quiet marsh.
  journey = journeys[@hours % journeys.size]
  @signposts[journey.index()] = plan(journey, @flyway, @stops())
  @move_birds()
}

spec fn has_no_dry_queue(marshes: [Marsh], queues: [Queue]) -> Bool {
  every id, marsh in marshes {
    if marsh.status == :drained { id < queues.size and queues[id].has_called_all() }
  }
}

fn Migration.tend_marshes(edit self) {
  claim has_no_dry_queue(@flyway.marshes, @queues)

  for id, marsh in @flyway.marshes {
    @larders[id].grow(marsh)
    if marsh.is_wet() { @queues[id].call_next(marsh.places) } else { @queues[id].call_all() }
  }
}

fn Migration.move_birds(edit self) {
  proved require has_no_dry_queue(@flyway.marshes, @queues)
  claim @birds.size == old @birds.size
  claim every at, before in old @birds { is_lawful_hour(before, @birds[at], @flyway) }

  date = @date()
  for index, edit bird in @birds {
    invariant every done in 0..index { is_lawful_hour((old @birds)[done], @birds[done], @flyway) }
    invariant has_no_dry_queue(@flyway.marshes, @queues)

    number = u32(index)
    match bird.activity {
      :flying(_) => bird.fly()
      :resting => {
        is_due = bird.heading != date.heading and date.hour >= departure_hour(bird.species, number)
        if is_due { bird.set_off(date.heading) }
      }
      else => {
        (here, journey) = (bird.marsh, Journey { species: bird.species, heading: bird.heading })
        posts = @signposts[journey.index()]
        prove are_true(posts, @flyway.marshes, bird.species, goal_of(bird, @flyway))
        way = posts[here].way(whim_of(number, here))
        prove is_true_way(way, @flyway.marshes, bird.species, here, goal_of(bird, @flyway))
        follow_way(edit bird, way, @flyway, edit @larders[here], edit @queues[here])
      }
    }

    prove is_lawful_hour((old @birds)[index], bird, @flyway)
  }
}

// A bird takes a signpost's word, so it keeps the laws if the signpost is true.
inline fn follow_way(
  edit bird: Bird,
  way: Way,
  flyway: Flyway,
  edit larder: Larder,
  edit queue: Queue,
) {
  proved require bird.activity is not :flying(_) and bird.marsh < flyway.marshes.size
  proved require is_true_way(way, flyway.marshes, bird.species, bird.marsh, goal_of(bird, flyway))
  proved require if bird.activity is :queuing(ticket) {
    flyway.marshes[bird.marsh].is_wet() or queue.has_called(ticket)
  }

  claim is_lawful_hour(old bird, bird, flyway)

  bird.stop_over(way, flyway.marshes, edit larder, edit queue)
}

// Whether a bird is stranded, and nothing has been done yet that would let it go on.
fn Migration.needs_help(self, bird: Bird) -> Bool {
  proved require bird.marsh < @flyway.marshes.size
  claim if result {
    bird.activity is :stranded and is_stranded_only_if_stuck(bird, @flyway)
  }

  claim if bird.activity is :stranded and @flyway.marshes[bird.marsh].status == :drained {
    result == is_too_lean_for_water(bird, @flyway)
  }

  if bird.activity is not :stranded { return false }
  (marshes, journey) = (@flyway.marshes, Journey { species: bird.species, heading: bird.heading })

  // Only hops depend on a bird's whim.
  match @signposts[journey.index()][bird.marsh].way(0) {
    :arrived | :hop(_) => false
    :blocked => true
    :escape(_, nearest) =>
      not is_within(bird.fat / bird.species.burn, marshes[bird.marsh].spot, marshes[nearest].spot)
  }
}

// How many birds at each marsh need help. Others may still be stranded there until the next hour.
pub fn Migration.needing_help(self) -> List<Int> {
  claim result.size == @flyway.marshes.size
  claim every id, count in result {
    count == @birds.count(bird => bird.marsh == id and @needs_help(bird))
  }

  var counts = List.filled(@flyway.marshes.size, 0)
  for bird in @birds {
    if @needs_help(bird) { counts[bird.marsh] += 1 }
  }

  counts
}

// A bird keeps to its whim while it's at a marsh, and has another at the next.
fn whim_of(number: u32, marsh: MarshId) -> Whim {
  ((number *% (2 * u32(marsh) + 1) *% 2_654_435_761) >> 24) % whims
}

// What a bird could expect at a marsh if it landed now.
fn stop_at(marsh: Marsh, larder: Larder, queue: Queue) -> Stop {
  wait = queue.waiting() * usual_meal / (Int(larder.ration) * marsh.places)
  Stop { wait: min(wait, longest_wait), ration: larder.ration }
}

fn stops_of(flyway: Flyway, larders: [Larder], queues: [Queue]) -> List<Stop> {
  List.filled_by(flyway.marshes.size, id => stop_at(flyway.marshes[id], larders[id], queues[id]))
}

pub fn Migration.stops(self) -> List<Stop> { stops_of(@flyway, @larders, @queues) }

// The planner's time for this season's journey, if the queues and the food stayed as they are.
pub fn Migration.forecast_hours(self, species: Species) -> Int? {
  // The page says "No route" just when the species has none.
  spec ends = @flyway.grounds(species)
  spec season = @date().heading
  claim (result is not none)
    == has_route(@flyway.marshes, species, ends.start(season), ends.goal(season))

  (grounds, heading, stops) = (@flyway.grounds(species), @date().heading, @stops())
  chart = Chart { species, marshes: @flyway.marshes, stops }
  hours = chart.hours_to(grounds.goal(heading))
  proof times_match_routes(chart, hours, grounds.goal(heading))
  hours[grounds.start(heading)]
}

fn plan(journey: Journey, flyway: Flyway, stops: [Stop]) -> List<Signpost> {
  chart = Chart { species: journey.species, marshes: flyway.marshes, stops }
  signposts_to(journey.goal(flyway), chart)
}

fn plan_all(flyway: Flyway, stops: [Stop]) -> List<List<Signpost>> {
  claim are_all_true(result, flyway)

  journeys.map(journey => plan(journey, flyway, stops))
}
