// Turns a species' routes into advice at each marsh, for birds that can't reach their goal too.
import ./bird { Way }
import ./marsh { Marsh, MarshId, distance }
import ./routes { Chart, has_route, times_match_routes }
import ./species { Species }

// Birds spread over the few quickest ways on, unless one is slower by this many hours.
const tolerance = 12
const most_choices = 3

// Decides which of a signpost's choices a bird takes.
pub const whims = 256
pub type Whim = Int where 0 <= it < whims

// A way is listed once for each share of the birds that it gets.
pub type Signpost { ways: List<Way> } where 1 <= ways.size <= tolerance * most_choices

pub fn Signpost.way(self, whim: Whim) -> Way {
  claim @ways.has(result)

  @ways[whim * @ways.size / whims]
}

// What a signpost may say, going by the map alone.
pub spec fn is_true_way(
  way: Way,
  marshes: [Marsh],
  species: Species,
  from: MarshId,
  goal: MarshId,
) -> Bool {
  here = marshes[from]
  if from == goal { return way == :arrived }
  match way {
    :arrived => false
    :blocked => here.status != :drained and not has_route(marshes, species, from, goal)
    :hop(to) => here.status != :drained
      and to != from
      and is_water(to, marshes)
      and distance(here.spot, marshes[to].spot) <= species.range
    :escape(onward, nearest) => here.status == :drained
      and is_nearest_water(nearest, from, marshes)
      and is_nearest_on_a_route(onward, from, marshes, species, goal)
  }
}

spec fn is_water(id: MarshId, marshes: [Marsh]) -> Bool {
  id < marshes.size and marshes[id].status != :drained
}

spec fn is_nearest_on_a_route(
  id: MarshId,
  center: MarshId,
  marshes: [Marsh],
  species: Species,
  goal: MarshId,
) -> Bool {
  spot = marshes[center].spot
  is_water(id, marshes) and has_route(marshes, species, id, goal) and every other: MarshId {
    if is_water(other, marshes) and has_route(marshes, species, other, goal) {
      distance(spot, marshes[id].spot) <= distance(spot, marshes[other].spot)
    }
  }
}

spec fn is_nearest_water(id: MarshId, center: MarshId, marshes: [Marsh]) -> Bool {
  spot = marshes[center].spot
  is_water(id, marshes) and every other in marshes {
    other.status == :drained or distance(spot, marshes[id].spot) <= distance(spot, other.spot)
  }
}

pub spec fn are_true(posts: [Signpost], marshes: [Marsh], species: Species, goal: MarshId) -> Bool {
  posts.size == marshes.size and every from: MarshId {
    if from < posts.size {
      every way in posts[from].ways { is_true_way(way, marshes, species, from, goal) }
    }
  }
}

// Returns a signpost for each marsh.
pub fn signposts_to(goal: MarshId, chart: Chart) -> List<Signpost> {
  require goal < chart.marshes.size
  claim are_true(result, chart.marshes, chart.species, goal)

  // Where there's a route, every way that's shown is a quick one.
  spec quickest = chart.hours_to(goal)
  claim every id: MarshId {
    if id < result.size and id != goal and quickest[id] is not none {
      every way in result[id].ways { is_good_hop(way, id, quickest, chart) }
    }
  }

  direct = chart.hours_to(goal)
  proof times_match_routes(chart, direct, goal)
  hours = hours_to_journeys_end(goal, direct, chart)
  List.filled_by(chart.marshes.size, from => signpost_at(from, goal, direct, hours, chart))
}

// Wherever there's a route to the goal, some hop meets the time that's given.
spec fn covers_routes(hours: [Int?], goal: MarshId, chart: Chart) -> Bool {
  hours.size == chart.marshes.size and every from in 0..hours.size {
    if from != goal and has_route(chart.marshes, chart.species, from, goal) {
      any to in 0..hours.size { chart.leads_on(hours, from, to) }
    }
  }
}

// `direct` has the hours to the goal, and `hours` those to wherever the journey has to end.
fn signpost_at(
  from: MarshId,
  goal: MarshId,
  direct: [Int?],
  hours: [Int?],
  chart: Chart,
) -> Signpost {
  proved require from < hours.size and covers_routes(hours, goal, chart)
  proved require chart.times_every_route(direct, goal)
  claim every way in result.ways { is_true_way(way, chart.marshes, chart.species, from, goal) }
  claim if from != goal and any to in 0..hours.size { chart.leads_on(hours, from, to) } {
    every way in result.ways { is_good_hop(way, from, hours, chart) }
  }

  if from == goal { return Signpost { ways: [:arrived] } }
  if not chart.marshes[from].is_wet() {
    return Signpost { ways: [way_to_water(from, goal, direct, chart)] }
  }

  ways = ways_onward(from, hours, chart)
  Signpost { ways: if ways.is_empty() { [:blocked] } else { ways } }
}

// Birds that are cut off from their goal still get as near to it as they can, and so pile up at the
// edge of the gap. Their times are counted back from there.
fn hours_to_journeys_end(goal: MarshId, direct: [Int?], chart: Chart) -> List<Int?> {
  proved require goal < chart.marshes.size
  proved require chart.is_founded(direct, goal) and chart.times_every_route(direct, goal)
  claim covers_routes(result, goal, chart)
  claim keeps_times(direct, result)

  var hours: List<Int?> = copy direct
  for edge in wet_marshes_around(goal, chart) {
    invariant keeps_times(direct, hours)

    if hours[edge] is not none { continue }
    for id, time in chart.hours_to(edge) {
      if hours[id] is none { hours[id] = time }
    }
  }

  hours
}

spec fn keeps_times(before: [Int?], after: [Int?]) -> Bool {
  after.size == before.size and every id, time in before { time is none or after[id] == time }
}

// The hop can be flown, brings the end nearer, and loses less than 12 hours.
spec fn is_good_hop(way: Way, from: MarshId, hours: [Int?], chart: Chart) -> Bool {
  way is :hop(to)
    and to < hours.size
    and chart.can_hop(from, to)
    and hours[from] is some(quickest)
    and hours[to] is some(rest)
    and rest < quickest
    and chart.hop_hours(from, to) + rest < quickest + 12
}

// A choice that's quick enough to get a share of the birds is a good hop.
spec fn is_choice(choice: (Int, MarshId), from: MarshId, hours: [Int?], chart: Chart) -> Bool {
  (delay, to) = choice
  if delay < tolerance { is_good_hop(:hop(to), from, hours, chart) }
}

fn ways_onward(from: MarshId, hours: [Int?], chart: Chart) -> List<Way> {
  proved require from < hours.size and hours.size == chart.marshes.size
  claim every way in result { is_good_hop(way, from, hours, chart) }
  claim if any next in 0..hours.size { chart.leads_on(hours, from, next) } { result.size > 0 }

  quickest = hours[from] else return []
  var choices = List<(Int, MarshId)>()
  for to, time in hours {
    invariant every choice in choices { is_choice(choice, from, hours, chart) }
    invariant if any next in 0..to { chart.leads_on(hours, from, next) } {
      any choice in choices { choice.0 <= 0 }
    }

    // Each hop has to bring the end nearer, or a bird could go round in circles.
    if time is some(rest) and rest < quickest and chart.can_hop(from, to) {
      choices.push((chart.hop_hours(from, to) + rest - quickest, to))
    }
  }

  choices.sort()

  // The hop that meets this marsh's time loses nothing, so it sorts first and always gets a share.
  prove if any next in 0..hours.size { chart.leads_on(hours, from, next) } {
    choices.size > 0 and choices[0].0 <= 0
  }

  choices.truncate(most_choices)
  var ways = List<Way>()
  for at, (delay, to) in choices {
    invariant if at > 0 and choices[0].0 <= 0 { ways.size > 0 }

    ways.grow_by(max(tolerance - delay, 0), :hop(to))
  }

  ways
}

// With nothing to eat, a bird's best chance is the nearest marsh that has a route, and failing that
// the nearest water, in whatever direction.
fn way_to_water(from: MarshId, goal: MarshId, direct: [Int?], chart: Chart) -> Way {
  proved require from < chart.marshes.size and chart.times_every_route(direct, goal)
  claim result is :escape(first, second)
    and is_nearest_on_a_route(first, from, chart.marshes, chart.species, goal)
    and is_nearest_water(second, from, chart.marshes)

  waters = wet_marshes_around(from, chart)
  onward = waters.first_where(id => direct[id] is not none) else panic("a goal always has water")
  :escape(onward, waters[0])
}

// The nearest comes first.
fn wet_marshes_around(center: MarshId, chart: Chart) -> List<MarshId> {
  List
    .filled_by(chart.marshes.size, id => MarshId(id))
    .filter(id => chart.marshes[id].is_wet())
    .sorted_by(id => distance(chart.marshes[center].spot, chart.marshes[id].spot))
}
