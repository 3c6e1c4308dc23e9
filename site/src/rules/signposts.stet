// Turns a species' routes into advice at each marsh, for birds that can't reach their goal too.
import ./bird { Way }
import ./marsh { MarshId, distance }
import ./routes { Chart }

// Birds spread over the few quickest ways on, unless one is slower by this many hours.
const tolerance = 12
const most_choices = 3

// Decides which of a signpost's choices a bird takes.
pub const whims = 256
pub type Whim = Int where 0 <= it < whims

// A way is listed once for each share of the birds that it gets.
pub type Signpost { ways: List<Way> } where 1 <= ways.size <= tolerance * most_choices

pub fn Signpost.way(self, whim: Whim) -> Way { @ways[whim * @ways.size / whims] }

// Returns a signpost for each marsh.
pub fn signposts_to(goal: MarshId, chart: Chart) -> List<Signpost> {
  hours = hours_to_journeys_end(goal, chart)
  List.filled_by(chart.marshes.size, from => {
    if from == goal { return Signpost { ways: [:arrived] } }
    ways = if chart.marshes[from].is_wet() {
      ways_onward(from, hours, chart)
    } else {
      way_to_water(from, chart)
    }

    Signpost { ways: if ways.is_empty() { [:blocked] } else { ways } }
  })
}

// Birds that are cut off from their goal still get as near to it as they can, and so pile up at the
// edge of the gap. Their times are counted back from there.
fn hours_to_journeys_end(goal: MarshId, chart: Chart) -> List<Int?> {
  var hours = chart.hours_to(goal)
  for edge in wet_marshes_around(goal, chart) {
    if hours[edge] is not none { continue }
    for id, time in chart.hours_to(edge) {
      if time is not none { hours[id] = time }
    }
  }

  hours
}

fn ways_onward(from: MarshId, hours: [Int?], chart: Chart) -> List<Way> {
  quickest = hours[from] else return []
  var choices = List<(Int, MarshId)>()
  for to, time in hours {
    // Each hop has to bring the end nearer, or a bird could go round in circles.
    if time is some(rest) and rest < quickest and chart.can_hop(from, to) {
      choices.push((chart.hop_hours(from, to) + rest - quickest, to))
    }
  }

  choices.sort()
  choices.truncate(most_choices)
  choices.flat_map(((delay, to)) => List.filled(max(tolerance - delay, 0), Way.hop(to)))
}

// With nothing to eat, a bird's best chance is the nearest water, in whatever direction.
fn way_to_water(from: MarshId, chart: Chart) -> List<Way> {
  nearest = wet_marshes_around(from, chart).first() else return []
  [:hop(nearest)]
}

// The nearest comes first.
fn wet_marshes_around(center: MarshId, chart: Chart) -> List<MarshId> {
  List
    .filled_by(chart.marshes.size, id => MarshId(id))
    .filter(id => chart.marshes[id].is_wet())
    .sorted_by(id => distance(chart.marshes[id].spot, chart.marshes[center].spot))
}
