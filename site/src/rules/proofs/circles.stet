part of circles

// This proves that the search finds a chain whenever there is one. When it gives up, every win by a
// proposal that it has reached is over another that it has reached.

spec fn all_start_at(margins: [List<Int>], chains: [List<Int>], from: Int, least: Int) -> Bool {
  every stops in chains {
    stops.size > 0 and stops[0] == from and is_chain(margins, stops, least)
  }
}

spec fn one_ends_at(chains: [List<Int>], stop: Int) -> Bool {
  any stops in chains { stops.last() == stop }
}

spec fn is_explored(row: [Int], reached: Set<Int>, to: Int, least: Int) -> Bool {
  every next, lead in row { lead < least or (next != to and reached.has(next)) }
}

proof fn no_chain_gets_out(
  margins: [List<Int>],
  reached: Set<Int>,
  from: Int,
  to: Int,
  least: Int,
) {
  require reached.has(from)
  require every stop, row in margins {
    if reached.has(stop) { is_explored(row, reached, to, least) }
  }

  claim not leads_to(margins, from, to, least)

  prove every chain: Chain {
    not (runs_between(chain.stops, from, to) and is_chain(margins, chain.stops, least))
  } by {
    if runs_between(chain.stops, from, to) and is_chain(margins, chain.stops, least) {
      prove every at in 0..chain.stops.size { reached.has(chain.stops[at]) }
    }
  }
}

// The claims name proposals by their ids, and the search names them by their positions.
proof fn a_trail_leads(
  ballots: [Ballot],
  standings: [Standing],
  margins: [List<Int>],
  from: Int,
  to: Int,
  least: Int,
) {
  require is_margin_table(margins, ballots, standings.map(standing => standing.id))
  require 0 <= from < standings.size and 0 <= to < standings.size
  require any trail: Trail {
    is_trail(ballots, standings, trail.cards, standings[from].id, standings[to].id, least)
  }

  claim leads_to(margins, from, to, least)

  prove every trail: Trail {
    if is_trail(ballots, standings, trail.cards, standings[from].id, standings[to].id, least) {
      leads_to(margins, from, to, least)
    }
  } by {
    spec found = trail.cards.map(card => Int(standings.find_where(it => it.id == card) else 0))
    spec stops = found.with_item_at(0, from).with_item_at(found.size - 1, to)

    a_chain_leads(margins, Chain { stops }, from, to, least)
  }
}

spec fn can_explain(margins: [List<Int>], standings: [Standing]) -> Bool {
  is_square(margins) and margins.size == standings.size and every winner, row in margins {
    every loser, lead in row {
      if lead > 0 and standings[winner].rank >= standings[loser].rank {
        leads_to(margins, loser, winner, lead)
      }
    }
  }
}

proof fn overruled_wins_lead_back(ballots: [Ballot], standings: [Standing], margins: [List<Int>]) {
  require honors_wins(ballots, standings)
  require is_margin_table(margins, ballots, standings.map(standing => standing.id))
  claim can_explain(margins, standings)

  prove every winner, row in margins {
    every loser, lead in row {
      if lead > 0 and standings[winner].rank >= standings[loser].rank {
        leads_to(margins, loser, winner, lead)
      }
    }
  } by {
    a_trail_leads(ballots, standings, margins, loser, winner, lead)
  }
}

spec fn following(ring: [Int], at: Int) -> Int {
  require 0 <= at < ring.size

  ring[if at + 1 < ring.size { at + 1 } else { 0 }]
}

spec fn beats(margins: [List<Int>], winner: Int, loser: Int) -> Bool {
  0 <= winner < margins.size and 0 <= loser < margins[winner].size and margins[winner][loser] > 0
}

spec fn is_ring(margins: [List<Int>], ring: [Int]) -> Bool {
  ring.size > 0 and every at, member in ring { beats(margins, member, following(ring, at)) }
}

spec fn link_between(ballots: [Ballot], winner: Standing, loser: Standing) -> Link {
  Link {
    winner: winner.id,
    loser: loser.id,
    score: head_to_head(ballots, winner.id, loser.id),
    is_overruled: winner.rank >= loser.rank,
  }
}

spec fn is_covered(margins: [List<Int>], rings: Set<List<Int>>, member: Int) -> Bool {
  not leads_to(margins, member, member, 1) or any ring in rings { ring.has(member) }
}

spec fn shows_ring(circle: Circle, ring: [Int], standings: [Standing]) -> Bool {
  circle.links.size == ring.size
    and every at, link in circle.links { standings.get(ring[at])?.id == link.winner }
}
