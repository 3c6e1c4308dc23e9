// Routes, which are worked out backward from the goal.
import ./marsh { Marsh, MarshId, distance, is_within, most_ids }
import ./species { Species }

pub type Wait = Int where 0 <= it <= 1000
pub type Ration = Int where 1 <= it <= 10_000

// What a bird can expect at a marsh: the hours in its queue, and then the food in each hour.
pub data Stop { wait: Wait, ration: Ration }

// The flyway as one species sees it.
pub data Chart { species: Species, marshes: [Marsh], stops: [Stop] }
  where marshes.size <= most_ids and stops.size == marshes.size

// A hop needs food at one end and water at the other, and can't be longer than the bird's range.
pub fn Chart.can_hop(self, from: MarshId, to: MarshId) -> Bool {
  (start, end) = (@marshes[from], @marshes[to])
  start.is_wet() and end.is_wet() and is_within(@species.range, start.spot, end.spot)
}

// The hours that it takes to refuel for a hop, fly it, land, and queue at the far end.
pub fn Chart.hop_hours(self, from: MarshId, to: MarshId) -> Int {
  claim result >= 1
  spec length = distance(@marshes[from].spot, @marshes[to].spot)
  claim result
    == (length * @species.burn).ceil_div(@stops[from].ration)
      + Int(length).ceil_div(@species.speed)
      + 1
      + @stops[to].wait

  km = distance(@marshes[from].spot, @marshes[to].spot)
  refueling = Int(@species.fat_for(km)).ceil_div(@stops[from].ration)
  flying = Int(km).ceil_div(@species.speed)
  refueling + flying + 1 + @stops[to].wait
}

// Going by way of `to` would be no quicker than the time that `from` already has.
pub spec fn Chart.is_no_shortcut(self, hours: [Int?], from: MarshId, to: MarshId) -> Bool {
  if @can_hop(from, to) and hours[to] is some(rest) {
    hours[from] is some(best) and best <= @hop_hours(from, to) + rest
  }
}

// The time that `from` has can be met by way of `to`.
pub spec fn Chart.leads_on(self, hours: [Int?], from: MarshId, to: MarshId) -> Bool {
  @can_hop(from, to)
    and hours[to] is some(rest)
    and hours[from] is some(best)
    and @hop_hours(from, to) + rest <= best
}

// No time is made up: each can be met by some hop.
pub spec fn Chart.is_founded(self, hours: [Int?], goal: MarshId) -> Bool {
  hours.size == @marshes.size and hours[goal] == 0 and every from in 0..hours.size {
    if hours[from] is some(best) {
      best >= 0 and (from == goal or any to in 0..hours.size { @leads_on(hours, from, to) })
    }
  }
}

// The fewest hours from each marsh to the goal, or none where there's no way.
pub fn Chart.hours_to(self, goal: MarshId) -> List<Int?> {
  require goal < @marshes.size
  claim @is_founded(result, goal)
  claim every to in 0..@marshes.size {
    every from in 0..@marshes.size { @is_no_shortcut(result, from, to) }
  }

  count = @marshes.size
  var hours: List<Int?> = List.filled(count, none)
  hours[goal] = 0

  // A marsh is fresh if its neighbors have yet to hear of its latest time.
  var is_fresh = List.filled(count, false)
  is_fresh[goal] = true
  loop {
    // Every time so far can be met, and only a fresh marsh can offer a better one.
    invariant @is_founded(hours, goal) and is_fresh.size == count
    invariant every to in 0..count {
      every from in 0..count { is_fresh[to] or @is_no_shortcut(hours, from, to) }
    }

    next = nearest_fresh(hours, is_fresh) else return hours
    is_fresh[next] = false
    rest = fresh_time(hours, next)
    for neighbor in 0..count {
      invariant @is_founded(hours, goal) and is_fresh.size == count and hours[next] == rest
      invariant every to in 0..count {
        every from in 0..count {
          is_fresh[to] or (to == next and from >= neighbor) or @is_no_shortcut(hours, from, to)
        }
      }

      if not @can_hop(neighbor, next) { continue }
      total = @hop_hours(neighbor, next) + rest
      if hours[neighbor] is some(best) and best <= total { continue }
      hours[neighbor] = total
      is_fresh[neighbor] = true
    }
  }
}

fn fresh_time(hours: [Int?], id: Size) -> Int {
  hours[id] else panic("a marsh only becomes fresh by being given a time")
}

// Taking the nearest first means that no marsh is taken twice.
fn nearest_fresh(hours: [Int?], is_fresh: [Bool]) -> Size? {
  claim if result is some(id) {
    id < is_fresh.size
  } else {
    every flag in is_fresh { not flag }
  }

  var nearest: Size? = none
  for id, flag in is_fresh {
    if not flag { continue }
    if nearest is some(other) and fresh_time(hours, other) <= fresh_time(hours, id) { continue }
    nearest = id
  }

  nearest
}

// Whether a bird of this species could get from `start` to `goal` by stopping at these marshes.
pub spec fn is_route(
  route: [MarshId],
  marshes: [Marsh],
  species: Species,
  start: MarshId,
  goal: MarshId,
) -> Bool {
  route.size > 0
    and route[0] == start
    and route[route.size - 1] == goal
    and (every at in 0..route.size { route[at] < marshes.size })
    and every at in 1..route.size {
      marshes[route[at - 1]].status != :drained
        and marshes[route[at]].status != :drained
        and distance(marshes[route[at - 1]].spot, marshes[route[at]].spot) <= species.range
    }
}

pub spec fn has_route(marshes: [Marsh], species: Species, start: MarshId, goal: MarshId) -> Bool {
  opaque

  any route: List<MarshId> { is_route(route, marshes, species, start, goal) }
}

pub fn Chart.quickest_route(self, start: MarshId, goal: MarshId) -> List<MarshId>? {
  require start < @marshes.size and goal < @marshes.size
  claim if result is some(found) { is_route(found, @marshes, @species, start, goal) }
  claim if result is none {
    every other: List<MarshId> { not is_route(other, @marshes, @species, start, goal) }
  }

  hours = @hours_to(goal)
  if hours[start] is none {
    proof no_time_means_no_route(self, hours, start, goal)
    return none
  }

  var route: List<MarshId> = [start], here = start
  while here != goal {
    invariant is_route(route, @marshes, @species, start, here) and hours[here] is not none

    here = @next_stop(hours, here)
    route.push(here)
  }

  route
}

fn Chart.next_stop(self, hours: [Int?], from: MarshId) -> MarshId {
  proved require hours.size == @marshes.size and from < hours.size
  proved require any to in 0..hours.size { @leads_on(hours, from, to) }
  claim result < hours.size and @leads_on(hours, from, result)

  for to, time in hours {
    if time is some(rest)
        and hours[from] is some(best)
        and @can_hop(from, to)
        and @hop_hours(from, to) + rest <= best {
      return to
    }
  }

  panic("a marsh that has a time always has a next stop")
}

// A marsh has a time just when it has a route.
pub spec fn Chart.times_every_route(self, hours: [Int?], goal: MarshId) -> Bool {
  hours.size == @marshes.size and every from: MarshId {
    if from < hours.size {
      (hours[from] is not none) == has_route(@marshes, @species, from, goal)
    }
  }
}

pub proof fn times_match_routes(chart: Chart, hours: [Int?], goal: MarshId) {
  require goal < hours.size and chart.is_founded(hours, goal)
  require every to in 0..hours.size {
    every from in 0..hours.size { chart.is_no_shortcut(hours, from, to) }
  }

  claim chart.times_every_route(hours, goal)

  prove every start in 0..hours.size {
    (hours[start] is not none) == has_route(chart.marshes, chart.species, start, goal)
  } by {
    if hours[start] is none {
      no_time_means_no_route(chart, hours, start, goal)
    } else {
      the_times_lead_to_the_goal(chart, hours, start, goal)
    }
  }
}

spec fn Chart.stop_after(self, hours: [Int?], from: MarshId) -> MarshId {
  range_list(0, hours.size).first_where(to => @leads_on(hours, from, to)) else from
}

// Where the times lead from this marsh.
spec fn Chart.walk(self, hours: [Int?], from: MarshId) -> [MarshId] {
  require from < hours.size and hours.size == @marshes.size
  decreases max(hours[from] else 0, 0)

  next = @stop_after(hours, from)
  is_nearer = 0 <= (hours[next] else 0) < (hours[from] else 0)
  if is_nearer { [from] + @walk(hours, next) } else { [from] }
}

// Each stop has less time to go than the last, so the walk ends, and no marsh comes twice.
proof fn the_times_lead_to_the_goal(chart: Chart, hours: [Int?], from: MarshId, goal: MarshId) {
  require max(from, goal) < hours.size and chart.is_founded(hours, goal) and hours[from] is not none
  claim is_route(chart.walk(hours, from), chart.marshes, chart.species, from, goal)
  claim chart.walk(hours, from).size <= hours.count(time => (time else 0) <= (hours[from] else 0))
  decreases hours[from] else 0

  if from != goal {
    next = chart.stop_after(hours, from)
    prove next < hours.size and chart.leads_on(hours, from, next)
    the_times_lead_to_the_goal(chart, hours, next, goal)
  }
}

proof fn no_time_means_no_route(chart: Chart, hours: [Int?], start: MarshId, goal: MarshId) {
  require hours.size == chart.marshes.size and start < hours.size and goal < hours.size
  require hours[goal] is not none
  require every to in 0..hours.size {
    every from in 0..hours.size { chart.is_no_shortcut(hours, from, to) }
  }

  claim if hours[start] is none { not has_route(chart.marshes, chart.species, start, goal) }

  prove every route: List<MarshId> {
    if is_route(route, chart.marshes, chart.species, start, goal) { hours[start] is not none }
  } by {
    every_stop_has_a_time(chart, hours, route, 0)
  }
}

// By induction from the goal backward, the search misses no marsh that's on a route.
proof fn every_stop_has_a_time(chart: Chart, hours: [Int?], route: [MarshId], at: Size) {
  require at < route.size and hours.size == chart.marshes.size
  require is_route(route, chart.marshes, chart.species, route[0], route[route.size - 1])
  require hours[route[route.size - 1]] is not none
  require every to in 0..hours.size {
    every from in 0..hours.size { chart.is_no_shortcut(hours, from, to) }
  }

  claim hours[route[at]] is not none
  decreases route.size - at

  if at + 1 < route.size { every_stop_has_a_time(chart, hours, route, at + 1) }
}

// The maps differ, if at all, only in which marshes are protected.
pub spec fn have_same_water(a: [Marsh], b: [Marsh]) -> Bool {
  a.size == b.size and every id, marsh in a {
    b[id].spot == marsh.spot and (b[id].status == :drained) == (marsh.status == :drained)
  }
}

pub proof fn routes_go_by_water(a: [Marsh], b: [Marsh], species: Species, goal: MarshId) {
  require have_same_water(a, b)
  claim every from: MarshId {
    has_route(a, species, from, goal) == has_route(b, species, from, goal)
  }
}
