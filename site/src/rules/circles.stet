// Finds the circles in which each proposal beats the next, and the last beats the first.
//
// A tangle of proposals can hold a vast number of circles, so this picks a useful few. There's one
// to explain each win that the ranking overrules, and one for any other proposal that's in a
// circle.
import ./ballot { Ballot, ProposalId }
import ./chains { Chain, a_chain_leads, is_chain, is_square, leads_to, runs_between }
import ./ranking { Standing, Trail, has_place, honors_wins, is_narrowest_in_a_circle, is_trail }
import ./tally { Score, head_to_head, is_margin_table, margin, margin_table }

part proofs/circles

pub data Link { winner: ProposalId, loser: ProposalId, score: Score, is_overruled: Bool }

// The first link's winner is the member with the best rank.
pub data Circle { links: List<Link> }

pub fn Circle.has(self, proposal: ProposalId) -> Bool {
  @links.any(link => link.winner == proposal)
}

// Each link is a real win over the next link's winner, with its true score.
pub spec fn Circle.is_real(self, ballots: [Ballot]) -> Bool {
  @links.size > 0 and every at, link in @links {
    margin(ballots, link.winner, link.loser) > 0
      and link.score == head_to_head(ballots, link.winner, link.loser)
      and link.loser == @links[if at + 1 < @links.size { at + 1 } else { 0 }].winner
  }
}

// A chain of wins among the ranked proposals leads from this one back to itself.
pub spec fn is_in_a_circle(ballots: [Ballot], standings: [Standing], proposal: ProposalId) -> Bool {
  opaque

  any trail: Trail {
    is_trail(ballots, standings, trail.cards, proposal, proposal, 1)
  }
}

pub fn find_circles(ballots: [Ballot], standings: [Standing]) -> List<Circle> {
  proved require honors_wins(ballots, standings)
  claim never panics
  claim terminates
  claim every circle in result { circle.is_real(ballots) }
  claim every circle in result {
    every link in circle.links { has_place(standings, link.winner) }
  }

  claim every standing in standings {
    if is_in_a_circle(ballots, standings, standing.id) {
      any circle in result { circle.has(standing.id) }
    }
  }

  margins = margin_table(ballots, standings.map(standing => standing.id))
  proof overruled_wins_lead_back(ballots, standings, margins)
  rings = find_rings(margins, standings).keys().sorted()
  circles = rings.map(ring => circle_of(ballots, ring.map(at => standings[at])))
  prove every at, circle in circles {
    circle.is_real(ballots) and shows_ring(circle, rings[at], standings)
  }

  prove every at, standing in standings {
    if is_in_a_circle(ballots, standings, standing.id) {
      any circle in circles { circle.has(standing.id) }
    }
  } by {
    a_trail_leads(ballots, standings, margins, at, at, 1)
    prove any ring in rings { ring.has(at) }
  }

  circles
}

// A ring is a circle's members, as positions in the standings.
fn find_rings(margins: [List<Int>], standings: [Standing]) -> Set<List<Int>> {
  proved require can_explain(margins, standings)
  claim never panics
  claim every ring in result { is_ring(margins, ring) }
  claim every member in 0..standings.size { is_covered(margins, result, member) }

  var rings = Set<List<Int>>()
  for winner, row in margins {
    for loser, lead in row {
      if lead <= 0 or standings[winner].rank < standings[loser].rank { continue }
      ring = shortest_chain(margins, loser, winner, least_margin: lead)
        else panic("a win is only overruled in a circle")
      prove is_ring(margins, ring)
      rings.add(best_first(ring))
    }
  }

  for member in 0..standings.size {
    invariant every done in 0..member { is_covered(margins, rings, done) }

    if rings.any(ring => ring.has(member)) { continue }
    if shortest_chain(margins, member, member) is some(trip) {
      prove is_ring(margins, trip[1..])
      rings.add(best_first(trip[1..]))
    }
  }

  rings
}

// Returns the shortest chain of one or more wins between two proposals, with both of its ends.
fn shortest_chain(margins: [List<Int>], from: Int, to: Int, least_margin: Int = 1) -> List<Int>? {
  proved require is_square(margins) and 0 <= from < margins.size
  claim never panics
  claim terminates
  claim if result is some(stops) {
    runs_between(stops, from, to) and is_chain(margins, stops, least_margin)
  } else {
    not leads_to(margins, from, to, least_margin)
  }

  var chains = Deque<List<Int>>(), reached = Set.of([from])
  spec var unreached = range_list(0, margins.size)
  chains.push_back([from])
  while chains.pop_front() is some(chain) {
    decreases chains.size + unreached.size
    invariant every stop in 0..margins.size { reached.has(stop) or unreached.has(stop) }
    invariant reached.has(from) and all_start_at(margins, chains.items(), from, least_margin)
    invariant every stop in 0..margins.size {
      if reached.has(stop) {
        one_ends_at(chains.items(), stop) or is_explored(margins[stop], reached, to, least_margin)
      }
    }

    last = chain[chain.size - 1]
    spec work_left = chains.size + unreached.size
    for next, lead in margins[last] {
      invariant chains.size + unreached.size <= work_left
      invariant every stop in 0..margins.size { reached.has(stop) or unreached.has(stop) }
      invariant is_explored(margins[last][..next], reached, to, least_margin)
      invariant every stop in 0..margins.size {
        if reached.has(stop) and stop != last {
          one_ends_at(chains.items(), stop) or is_explored(margins[stop], reached, to, least_margin)
        }
      }

      if lead < least_margin { continue }
      if next == to { return chain + [next] }
      if reached.has(next) { continue }
      reached.add(next)
      spec unreached = unreached.without(unreached.find(next) else 0)
      chains.push_back(chain + [next])
    }
  }

  proof no_chain_gets_out(margins, reached, from, to, least_margin)
  none
}

fn best_first(ring: [Int]) -> List<Int> {
  proved require ring.size > 0
  claim never panics
  claim every member in ring { result.has(member) }
  claim result.size == ring.size and every at, member in result {
    any was, same in ring {
      same == member and following(ring, was) == following(result, at)
    }
  }

  start = ring.find_where(member => member == ring.min()) else panic("a ring has members")
  ring[start..] + ring[..start]
}

fn circle_of(ballots: [Ballot], members: [Standing]) -> Circle {
  claim result.links.size == members.size and every at, link in result.links {
    link
      == link_between(ballots, members[at], members[if at + 1 < members.size { at + 1 } else { 0 }])
  }

  links = List.filled_by(members.size, at => {
    (winner, loser) = (members[at], members[(at + 1) % members.size])
    Link {
      winner: winner.id,
      loser: loser.id,
      score: head_to_head(ballots, winner.id, loser.id),
      is_overruled: winner.rank >= loser.rank,
    }
  })

  Circle { links }
}
