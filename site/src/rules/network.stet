// Which marshes lose their route to a goal if one other is lost. That's asked of every marsh in
// turn, which would take the planner too long, so here each hop is measured once and has no time.
import ./marsh { Marsh, MarshId, distance, is_within, most_ids }
import ./routes { has_route, is_route }
import ./species { Species }

part proofs/network

pub spec fn has_route_around(
  avoided: MarshId?,
  marshes: [Marsh],
  species: Species,
  start: MarshId,
  goal: MarshId,
) -> Bool {
  opaque

  any route: List<MarshId> {
    is_route(route, marshes, species, start, goal) and every stop in route { avoided != stop }
  }
}

// The hops that one species can make.
pub type Network {
  pub readonly species: Species,
  pub readonly marshes: [Marsh],
  neighbors: List<List<MarshId>>,
} where marshes.size <= most_ids and neighbors.size == marshes.size
  claim every one: MarshId {
    every other: MarshId {
      if one < @neighbors.size {
        @neighbors[one].has(other) == is_hop(one, other, @marshes, @species)
      }
    }
  }

spec fn is_hop(from: MarshId, to: MarshId, marshes: [Marsh], species: Species) -> Bool {
  max(from, to) < marshes.size
    and marshes[from].status != :drained
    and marshes[to].status != :drained
    and distance(marshes[from].spot, marshes[to].spot) <= species.range
}

pub fn Network.new(marshes: [Marsh], species: Species) -> Network {
  require marshes.size <= most_ids
  claim result.marshes == marshes and result.species == species

  Network {
    species,
    marshes,
    neighbors: List.filled_by(marshes.size, id => neighbors_of(id, marshes, species)),
  }
}

fn neighbors_of(id: MarshId, marshes: [Marsh], species: Species) -> List<MarshId> {
  require id < marshes.size <= most_ids
  claim every other: MarshId { result.has(other) == is_hop(id, other, marshes, species) }

  here = marshes[id]
  if not here.is_wet() { return [] }
  List
    .filled_by(marshes.size, other => MarshId(other))
    .filter(
      other => marshes[other].is_wet() and is_within(species.range, here.spot, marshes[other].spot)
    )
}

pub fn Network.links(self, start: MarshId, goal: MarshId) -> Bool {
  require max(start, goal) < @marshes.size
  claim result == has_route(@marshes, @species, start, goal)

  @search(goal, none)[start] is not none
}

// The list has, once each, just the other marshes that have a route, and none without this one.
pub spec fn are_behind(
  list: [MarshId],
  id: MarshId,
  marshes: [Marsh],
  species: Species,
  goal: MarshId,
) -> Bool {
  is_ascending(list) and every from: MarshId {
    list.has(from)
      == (from != id
        and from < marshes.size
        and has_route(marshes, species, from, goal)
        and not has_route_around(id, marshes, species, from, goal))
  }
}

pub spec fn is_ascending(list: [MarshId]) -> Bool {
  every later in 0..list.size {
    every earlier in 0..later { list[earlier] < list[later] }
  }
}

// Returns a list for each marsh.
pub fn Network.marshes_behind(self, goal: MarshId) -> List<List<MarshId>> {
  require goal < @marshes.size
  claim result.size == @marshes.size
  claim every id: MarshId {
    if id < result.size { are_behind(result[id], id, @marshes, @species, goal) }
  }

  proof avoiding_nothing(@marshes, @species, goal)
  ranks = @search(goal, none)

  // Most marshes are nobody's only step toward the goal, and so need no search of their own.
  only_steps = List.filled_by(ranks.size, from => @only_step(ranks, from))
  List.filled_by(ranks.size, at => {
    id = MarshId(at)
    if id == goal or only_steps.has(id) { return @search_behind(id, ranks, goal) }
    proof ranks_give_routes(self, ranks, goal, id)
    []
  })
}

fn Network.search_behind(self, id: MarshId, ranks: [Rank?], goal: MarshId) -> List<MarshId> {
  proved require goal < @marshes.size and ranks.size == @marshes.size
  proved require every from: MarshId {
    if from < ranks.size {
      (ranks[from] is not none) == has_route(@marshes, @species, from, goal)
    }
  }

  claim are_behind(result, id, @marshes, @species, goal)

  around = @search(goal, id)
  var behind = List<MarshId>()
  for from, rank in ranks {
    invariant is_ascending(behind) and every listed in behind { listed < from }
    invariant every other: MarshId {
      behind.has(other)
        == (other < from and other != id and ranks[other] is not none and around[other] is none)
    }

    if from != id and rank is not none and around[from] is none { behind.push(from) }
  }

  behind
}

// The order in which a search outward from the goal came to a marsh.
type Rank = Int where 0 <= it < most_ids

fn is_earlier(ranks: [Rank?], one: MarshId, other: MarshId) -> Bool {
  ranks[one] is some(first) and ranks[other] is some(second) and first < second
}

// A step is a hop to a marsh that was found earlier, so steps can't go round in circles.
spec fn Network.is_step(self, ranks: [Rank?], from: MarshId, to: MarshId) -> Bool {
  is_hop(from, to, @marshes, @species) and is_earlier(ranks, to, from)
}

// Returns none if there's no step from this marsh, or a choice of them.
fn Network.only_step(self, ranks: [Rank?], from: MarshId) -> MarshId? {
  proved require from < ranks.size and ranks.size == @marshes.size
  claim every avoided: MarshId {
    if result != avoided and any to: MarshId { @is_step(ranks, from, to) } {
      any other: MarshId { other != avoided and @is_step(ranks, from, other) }
    }
  }

  first = try @neighbors[from].first_where(to => is_earlier(ranks, to, from))
  if @neighbors[from].any(to => to != first and is_earlier(ranks, to, from)) { none } else { first }
}

// Every marsh that has been found has a step that keeps clear of `avoided`.
spec fn Network.leads_around(self, avoided: MarshId?, ranks: [Rank?], goal: MarshId) -> Bool {
  ranks.size == @marshes.size and every from: MarshId {
    if from < ranks.size and from != goal and ranks[from] is not none {
      any to: MarshId { avoided != to and @is_step(ranks, from, to) }
    }
  }
}

// Every marsh with a hop to this one has been found, apart from `avoided`.
spec fn Network.is_searched(self, to: MarshId, avoided: MarshId?, ranks: [Rank?]) -> Bool {
  every from: MarshId {
    if is_hop(from, to, @marshes, @species) and avoided != from { ranks[from] is not none }
  }
}

fn Network.search(self, goal: MarshId, avoided: MarshId?) -> List<Rank?> {
  proved require goal < @marshes.size
  claim @leads_around(avoided, result, goal)
  claim every from: MarshId {
    if from < result.size {
      (result[from] is not none) == has_route_around(avoided, @marshes, @species, from, goal)
    }
  }

  var ranks: List<Rank?> = List.filled(@marshes.size, none)
  if avoided == goal { return ranks }
  ranks[goal] = 0
  var found: List<MarshId> = [goal], done = 0
  while done < found.size {
    // `found` lists the marshes by rank.
    invariant done >= 0 and ranks[goal] is not none and are_ranks_of(found, ranks, avoided)

    // Nothing is found that has no route, and no hop to a marsh that's done has been missed.
    invariant @leads_around(avoided, ranks, goal)
    invariant every at in 0..done { at < found.size and @is_searched(found[at], avoided, ranks) }

    next = found[done]
    for tried, from in @neighbors[next] {
      invariant done < found.size and found[done] == next
      invariant ranks[goal] is not none and are_ranks_of(found, ranks, avoided)
      invariant every at in 0..done { @is_searched(found[at], avoided, ranks) }
      invariant every other in @neighbors[next][..tried] {
        avoided == other or ranks[other] is not none
      }

      if ranks[from] is not none or avoided == from { continue }
      ranks[from] = Rank(found.size)
      found.push(from)
      prove @is_step(ranks, from, next)
    }

    done += 1
  }

  proof ranks_give_routes(self, ranks, goal, avoided)
  proof routes_have_ranks(self, ranks, goal, avoided)
  ranks
}

spec fn are_ranks_of(found: [MarshId], ranks: [Rank?], avoided: MarshId?) -> Bool {
  (every at, id in found {
    id < ranks.size and avoided != id and ranks[id] is some(rank) and rank == at
  })
    and every id, rank in ranks {
      if rank is some(at) { at < found.size and found[at] == id }
    }
}
