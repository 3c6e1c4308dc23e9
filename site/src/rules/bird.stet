// One bird, and what it does in an hour.
import ./flyway { Heading }
import ./larder { Larder }
import ./marsh { Marsh, MarshId, distance }
import ./queue { Queue }
import ./species { Km, Milligrams, Species }

// Where there's food, a bird puts on enough to go this much farther than its next stop. That can
// save it if it lands on a drained marsh that has another close by.
pub const spare_km = 300

pub data Flight { from: MarshId, length: Km, left: Km }

// A bird rests once it has reached its goal, and is stranded while it has no hop that it can make.
pub type Activity = resting | landed | queuing(ticket: Int) | feeding | flying(Flight) | stranded

// `marsh` is where the bird is, or where it's flying to. `burned` is all the fat that it has spent.
pub type Bird {
  pub readonly species: Species,
  pub readonly heading: Heading,
  pub readonly marsh: MarshId,
  pub readonly activity: Activity = :resting,
  pub readonly fat: Milligrams = 0,
  pub readonly burned: Int = 0,
}
  // A bird in the air always has the fat for the rest of its hop.
  claim if @activity is :flying(flight) { @fat >= flight.left * @species.burn }
  claim @fat <= @species.range * @species.burn

// A lean bird that has come north to its breeding ground.
pub fn Bird.new(species: Species, home: MarshId) -> Bird {
  Bird { species, heading: :north, marsh: home }
}

pub spec fn Bird.fat_gained(self) -> Int { @burned + @fat }

// A resting bird begins its next journey.
pub fn Bird.set_off(edit self, heading: Heading) {
  // It leaves with the fat that it has, and no bird is turned round partway.
  claim self
    == if old @activity is :resting {
      Bird { ..old self, heading, activity: :landed }
    } else {
      old self
    }

  if @activity is :resting { (@heading, @activity) = (heading, :landed) }
}

// Flies for an hour, or for as much of it as is needed.
pub fn Bird.fly(edit self) {
  claim @fat_gained() == old @fat_gained() and @marsh == old @marsh

  // Every kilometer is paid for.
  claim if old @activity is :flying(before) {
    left = if @activity is :flying(after) { after.left } else { 0 }
    old @fat - @fat == (before.left - left) * @species.burn
  }

  :flying(flight) = @activity else return
  covered = min(flight.left, Km(@species.speed))
  spent = @species.fat_for(covered)
  @fat -= spent
  @burned += spent
  @activity = if covered == flight.left {
    :landed
  } else {
    :flying(Flight { ..flight, left: flight.left - covered })
  }
}

// Where a bird on the ground should go next. It can't refuel on a dry bed, so it escapes to
// `onward` if it already has the fat, and otherwise to `nearest`.
pub type Way = arrived | hop(MarshId) | escape(onward: MarshId, nearest: MarshId) | blocked

spec fn is_stuck(bird: Bird, way: Way, marshes: [Marsh]) -> Bool {
  match way {
    :arrived => false
    :blocked => true
    :hop(to) => is_too_far(bird, to, marshes)
    :escape(onward, nearest) =>
      is_too_far(bird, onward, marshes) and is_too_far(bird, nearest, marshes)
  }
}

spec fn is_too_far(bird: Bird, to: MarshId, marshes: [Marsh]) -> Bool {
  here = marshes[bird.marsh]
  km = distance(here.spot, marshes[to].spot)
  km > bird.species.range or (here.status == :drained and bird.fat < km * bird.species.burn)
}

// Spends an hour at a marsh, whose larder and queue these are.
pub fn Bird.stop_over(
  edit self,
  way: Way,
  marshes: [Marsh],
  edit larder: Larder,
  edit queue: Queue,
) {
  proved require @activity is not :flying(_)
  require @marsh < marshes.size
  require if way is :hop(next) { next < marshes.size }
  require if way is :escape(first, second) {
    max(first, second) < marshes.size and marshes[@marsh].status == :drained
  }

  // Food eaten equals fat gained, exactly.
  claim @fat - old @fat == old larder.food - larder.food
  claim @fat - old @fat == larder.eaten - old larder.eaten and @burned == old @burned

  // Flying is the only way to move, and no bird starts a hop without the fat to finish it.
  claim if @activity is :flying(flight) {
    km = distance(marshes[old @marsh].spot, marshes[@marsh].spot)
    flight == Flight { from: old @marsh, length: km, left: km }
      and @fat >= km * @species.burn
      and km <= @species.range
  } else {
    @marsh == old @marsh
  }

  // A bird is stranded just when it can't go on. One that's waiting for its turn has yet to try a
  // hop, and so only knows that if there's none.
  spec is_waiting = old @activity is :queuing(held) and not old queue.has_called(held)
  claim (@activity is :stranded)
    == if is_waiting { way == :blocked } else { is_stuck(old self, way, marshes) }

  // It only eats where there's water, and only once its ticket has been called.
  claim if is_waiting and way != :blocked { self == old self }
  claim if @activity is :feeding { old @activity is :feeding | :queuing(_) }
  claim if @fat > old @fat { @activity is :feeding and marshes[@marsh].status != :drained }

  if @activity is :queuing(ticket) {
    if not queue.has_called(ticket) {
      if way == :blocked {
        queue.give_up(ticket)
        @activity = :stranded
      }

      return
    }

    @activity = :feeding
  }

  was_feeding = @activity is :feeding
  match way {
    :arrived => @activity = :resting
    :blocked => @activity = :stranded
    :hop(to) => @prepare_hop(to, marshes, edit larder, edit queue)
    :escape(onward, nearest) => {
      needed = @species.fat_for(distance(marshes[@marsh].spot, marshes[onward].spot))
      @prepare_hop(if @fat >= needed { onward } else { nearest }, marshes, edit larder, edit queue)
    }
  }

  if was_feeding and @activity is not :feeding { queue.leave() }
}

fn Bird.prepare_hop(
  edit self,
  to: MarshId,
  marshes: [Marsh],
  edit larder: Larder,
  edit queue: Queue,
) {
  here = marshes[@marsh]
  length = distance(here.spot, marshes[to].spot)
  spare = if here.is_wet() { spare_km } else { 0 }
  wanted = @species.fat_for(min(Int(length) + spare, @species.range))
  if length > @species.range {
    @activity = :stranded
  } else if @fat >= wanted {
    @activity = :flying(Flight { from: @marsh, length, left: length })
    @marsh = to
  } else if not here.is_wet() {
    @activity = :stranded
  } else if @activity is :feeding {
    @fat += larder.serve(wanted - @fat)
  } else {
    @activity = :queuing(queue.join())
  }
}
