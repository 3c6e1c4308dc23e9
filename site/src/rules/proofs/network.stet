// Why a search finds just the marshes that have a route.
part of network

proof fn avoiding_nothing(marshes: [Marsh], species: Species, goal: MarshId) {
  claim every from: MarshId {
    has_route_around(none, marshes, species, from, goal) == has_route(marshes, species, from, goal)
  }
}

proof fn ranks_give_routes(network: Network, ranks: [Rank?], goal: MarshId, avoided: MarshId?) {
  require network.leads_around(avoided, ranks, goal) and avoided != goal
  claim every from: MarshId {
    if from < ranks.size and avoided != from and ranks[from] is not none {
      has_route_around(avoided, network.marshes, network.species, from, goal)
    }
  } by {
    steps_make_a_route(network, ranks, from, goal, avoided)
  }
}

// Where the steps lead from this marsh.
spec fn Network.walk(
  self,
  ranks: [Rank?],
  from: MarshId,
  goal: MarshId,
  avoided: MarshId?,
) -> [MarshId] {
  require from < ranks.size and ranks.size == @marshes.size
  decreases ranks[from] else 0

  if from == goal { return [from] }
  next = @neighbors[from].first_where(to => avoided != to and @is_step(ranks, from, to))
    else return [from]
  [from] + @walk(ranks, next, goal, avoided)
}

proof fn steps_make_a_route(
  network: Network,
  ranks: [Rank?],
  from: MarshId,
  goal: MarshId,
  avoided: MarshId?,
) {
  require network.leads_around(avoided, ranks, goal)
  require from < ranks.size and avoided != from and ranks[from] is not none

  spec route = network.walk(ranks, from, goal, avoided)
  claim is_route(route, network.marshes, network.species, from, goal)
  claim route.size <= (ranks[from] else 0) + 1 and every stop in route { avoided != stop }

  decreases ranks[from] else 0

  if from != goal
      and network.neighbors[from].first_where(
        to => avoided != to and network.is_step(ranks, from, to)
      ) is some(next) {
    steps_make_a_route(network, ranks, next, goal, avoided)
  }
}

proof fn routes_have_ranks(network: Network, ranks: [Rank?], goal: MarshId, avoided: MarshId?) {
  require goal < ranks.size and ranks.size == network.marshes.size and ranks[goal] is not none
  require every to: MarshId {
    if to < ranks.size and ranks[to] is not none { network.is_searched(to, avoided, ranks) }
  }

  claim every from: MarshId {
    if has_route_around(avoided, network.marshes, network.species, from, goal) {
      ranks[from] is not none
    }
  }

  prove every route: List<MarshId> {
    if route.size > 0
        and is_route(route, network.marshes, network.species, route[0], goal)
        and every stop in route { avoided != stop } {
      ranks[route[0]] is not none
    }
  } by {
    every_stop_has_a_rank(network, ranks, route, avoided, 0)
  }
}

// By induction from the goal backward, the search misses no marsh that's on a route.
proof fn every_stop_has_a_rank(
  network: Network,
  ranks: [Rank?],
  route: [MarshId],
  avoided: MarshId?,
  at: Size,
) {
  require at < route.size and ranks.size == network.marshes.size
  require is_route(route, network.marshes, network.species, route[0], route[route.size - 1])
  require ranks[route[route.size - 1]] is not none and every stop in route { avoided != stop }
  require every to: MarshId {
    if to < ranks.size and ranks[to] is not none { network.is_searched(to, avoided, ranks) }
  }

  claim ranks[route[at]] is not none
  decreases route.size - at

  if at + 1 < route.size {
    every_stop_has_a_rank(network, ranks, route, avoided, at + 1)
  }
}
