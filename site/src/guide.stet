// One species' view of the flyway, for drawing over the map.
import shading { Vec2 }
import ./atlas/geography { Segment, point_of }
import ./bounds { km_out_of_bounds }
import ./rules/flyway { least_spacing }
import ./rules/marsh { MarshId }
import ./rules/migration { Migration }
import ./rules/routes { Chart }
import ./rules/species { Species }

// `hops` are all that it can make, and `route` is the quickest way this season. If there's none,
// `near_side` and `far_side` have the marshes that are still linked to each end of the journey,
// and `taken` has them all. Those are for bridging the gap, and so are empty if the map is full.
pub data Guide {
  species: Species,
  hops: List<Segment>,
  route: List<Segment> = [],
  near_side: List<Vec2> = [],
  far_side: List<Vec2> = [],
  taken: List<Vec2> = [],
}

pub fn Guide.of(species: Species, migration: Migration) -> Guide {
  (grounds, heading) = (migration.flyway.grounds(species), migration.date().heading)
  (start, goal, stops) = (grounds.start(heading), grounds.goal(heading), migration.stops())
  chart = Chart { species, marshes: migration.flyway.marshes, stops }
  hops = all_hops(chart)
  match chart.quickest_route(start, goal) {
    some(ids) => Guide {
      species,
      hops,
      route: List.filled_by(ids.size - 1, at => hop(chart, ids[at], ids[at + 1])),
    }
    none if migration.flyway.is_full() => Guide { species, hops }
    none => Guide {
      species,
      hops,
      near_side: linked_to(start, chart),
      far_side: linked_to(goal, chart),
      taken: chart.marshes.filter(marsh => marsh.is_on_map()).map(marsh => point_of(marsh.spot)),
    }
  }
}

fn hop(chart: Chart, from: MarshId, to: MarshId) -> Segment {
  Segment { from: point_of(chart.marshes[from].spot), to: point_of(chart.marshes[to].spot) }
}

fn all_hops(chart: Chart) -> List<Segment> {
  var hops = List<Segment>()
  for to in 0..chart.marshes.size {
    for from in 0..to {
      if chart.can_hop(from, to) { hops.push(hop(chart, from, to)) }
    }
  }

  hops
}

fn linked_to(end: MarshId, chart: Chart) -> List<Vec2> {
  var points = List<Vec2>()
  for id, hours in chart.hours_to(end) {
    if hours is not none { points.push(point_of(chart.marshes[id].spot)) }
  }

  points
}

// This is negative where one new marsh would close a gap, if it's on land.
pub fn km_beyond_sites(
  point: Vec2,
  near_side: [Vec2],
  far_side: [Vec2],
  taken: [Vec2],
  range: F32,
) -> F32 {
  too_far = max(km_to_nearest(near_side, point), km_to_nearest(far_side, point)) - range
  too_close = least_spacing - km_to_nearest(taken, point)

  // A marsh is dug at a whole kilometer, which may be a little way from the point.
  max(max(too_far, too_close), km_out_of_bounds(point)) + 1
}

fn km_to_nearest(others: [Vec2], point: Vec2) -> F32 {
  var least: F32 = 1e9
  for other in others { least = min(least, (other - point).length()) }
  least
}
