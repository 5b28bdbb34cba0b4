part of circles

// This proves that the search finds a chain whenever there is one. When it gives up, every win by a
// proposal that it has reached is over another that it has reached.

spec fn all_start_at(margins: [List<Int>], chains: [List<Int>], from: Int, least: Int) -> Bool {
  every stops in chains {
    stops.size > 0 and stops[0] == from and is_chain(margins, stops, least)
  }
}

spec fn one_ends_at(chains: [List<Int>], stop: Int) -> Bool {
  any stops in chains { stops.last() == stop }
}

spec fn is_explored(row: [Int], reached: Set<Int>, to: Int, least: Int) -> Bool {
  every next, lead in row { lead < least or (next != to and reached.has(next)) }
}

proof fn no_chain_gets_out(
  margins: [List<Int>],
  reached: Set<Int>,
  from: Int,
  to: Int,
  least: Int,
) {
  require reached.has(from)
  require every stop, row in margins {
    if reached.has(stop) { is_explored(row, reached, to, least) }
  }

  claim not leads_to(margins, from, to, least)

  prove every chain: Chain {
    not (runs_between(chain.stops, from, to) and is_chain(margins, chain.stops, least))
  } by {
    if runs_between(chain.stops, from, to) and is_chain(margins, chain.stops, least) {
      prove every at in 0..chain.stops.size { reached.has(chain.stops[at]) }
      prove reached.has(chain.stops[chain.stops.size - 2])
    }
  }
}

proof fn an_overruled_win_leads_back(
  ballots: [Ballot],
  standings: [Standing],
  margins: [List<Int>],
  winner: Int,
  loser: Int,
) {
  require honors_wins(ballots, standings)
  require is_margin_table(margins, ballots, standings.map(standing => standing.id))
  require 0 <= winner < standings.size and 0 <= loser < standings.size
  require margins[winner][loser] > 0 and standings[winner].rank >= standings[loser].rank
  claim leads_to(margins, loser, winner, margins[winner][loser])

  spec won = standings[winner].id
  spec lost = standings[loser].id
  prove is_narrowest_in_a_circle(ballots, standings, won, lost)
  prove every trail: Trail {
    if leads_back(ballots, trail.cards, won, lost)
        and every card in trail.cards { has_place(standings, card) } {
      leads_to(margins, loser, winner, margins[winner][loser])
    }
  } by {
    spec found = trail.cards.map(card => Int(standings.find_where(it => it.id == card) else 0))
    spec stops = found.with_item_at(0, loser).with_item_at(found.size - 1, winner)
    prove every at, stop in stops {
      0 <= stop < standings.size and standings[stop].id == trail.cards[at]
    }

    a_chain_leads(margins, Chain { stops }, loser, winner, margins[winner][loser])
  }
}

spec fn can_explain(margins: [List<Int>], standings: [Standing]) -> Bool {
  is_square(margins) and margins.size == standings.size and every winner, row in margins {
    every loser, lead in row {
      if lead > 0 and standings[winner].rank >= standings[loser].rank {
        leads_to(margins, loser, winner, lead)
      }
    }
  }
}

proof fn overruled_wins_lead_back(ballots: [Ballot], standings: [Standing], margins: [List<Int>]) {
  require honors_wins(ballots, standings)
  require is_margin_table(margins, ballots, standings.map(standing => standing.id))
  claim can_explain(margins, standings)

  prove every winner, row in margins {
    every loser, lead in row {
      if lead > 0 and standings[winner].rank >= standings[loser].rank {
        leads_to(margins, loser, winner, lead)
      }
    }
  } by {
    an_overruled_win_leads_back(ballots, standings, margins, winner, loser)
  }
}

spec fn following(ring: [Int], at: Int) -> Int {
  require 0 <= at < ring.size

  ring[if at + 1 < ring.size { at + 1 } else { 0 }]
}

spec fn beats(margins: [List<Int>], winner: Int, loser: Int) -> Bool {
  0 <= winner < margins.size and 0 <= loser < margins[winner].size and margins[winner][loser] > 0
}

spec fn is_ring(margins: [List<Int>], ring: [Int]) -> Bool {
  ring.size > 0 and every at, member in ring { beats(margins, member, following(ring, at)) }
}

spec fn link_between(ballots: [Ballot], winner: Standing, loser: Standing) -> Link {
  Link {
    winner: winner.id,
    loser: loser.id,
    score: head_to_head(ballots, winner.id, loser.id),
    is_overruled: winner.rank >= loser.rank,
  }
}
