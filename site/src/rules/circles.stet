// Finds the circles in which each proposal beats the next, and the last beats the first.
//
// A tangle of proposals can hold a vast number of circles, so this picks a useful few. There's one
// to explain each win that the ranking overrules, and one for any other proposal that's in a
// circle.
import ./ballot { Ballot, ProposalId }
import ./ranking { Standing }
import ./tally { Score, head_to_head, margin_table }

pub data Link { winner: ProposalId, loser: ProposalId, score: Score, is_overruled: Bool }

// The first link's winner is the member with the best rank.
pub data Circle { links: List<Link> }

pub fn Circle.has(self, proposal: ProposalId) -> Bool {
  @links.any(link => link.winner == proposal)
}

pub fn find_circles(ballots: [Ballot], standings: [Standing]) -> List<Circle> {
  margins = margin_table(ballots, standings.map(standing => standing.id))

  // A ring is a circle's members, as positions in the standings.
  var rings = Set<List<Int>>()
  for winner, row in margins {
    for loser, lead in row {
      if lead <= 0 or standings[winner].rank < standings[loser].rank { continue }
      ring = shortest_chain(margins, loser, winner, least_margin: lead)
        else panic("a win is only overruled in a circle")
      rings.add(best_first(ring))
    }
  }

  for member in 0..standings.size {
    if rings.any(ring => ring.has(member)) { continue }
    if shortest_chain(margins, member, member) is some(trip) { rings.add(best_first(trip[1..])) }
  }

  rings.keys().sorted().map(ring => circle_of(ballots, ring.map(at => standings[at])))
}

// Returns the shortest chain of one or more wins between two proposals, with both of its ends.
fn shortest_chain(margins: [List<Int>], from: Int, to: Int, least_margin: Int = 1) -> List<Int>? {
  var chains = Deque<List<Int>>(), reached = Set.of([from])
  chains.push_back([from])
  while chains.pop_front() is some(chain) {
    for next, lead in margins[chain[chain.size - 1]] {
      if lead < least_margin { continue }
      if next == to { return chain + [next] }
      if reached.has(next) { continue }
      reached.add(next)
      chains.push_back(chain + [next])
    }
  }

  none
}

fn best_first(ring: [Int]) -> List<Int> {
  start = ring.find_where(member => member == ring.min()) else panic("a ring has members")
  ring[start..] + ring[..start]
}

fn circle_of(ballots: [Ballot], members: [Standing]) -> Circle {
  links = List.filled_by(members.size, at => {
    (winner, loser) = (members[at], members[(at + 1) % members.size])
    Link {
      winner: winner.id,
      loser: loser.id,
      score: head_to_head(ballots, winner.id, loser.id),
      is_overruled: winner.rank >= loser.rank,
    }
  })

  Circle { links }
}
