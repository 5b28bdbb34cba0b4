// Says whether a proposal beats the rest, and which one the board's heading names for it.
import ./ballot { Ballot, ProposalId }
import ./panel { Panel }
import ./readers { has_a_reader, shortfall_of }
import ./results { Results }
import ./tally { margin }

// The winner beats each of the others in the list, so they all have to have been read.
pub spec fn beats_all_listed(
  ballots: [Ballot],
  proposals: [ProposalId],
  winner: ProposalId,
) -> Bool {
  proposals.has(winner)
    and every rival in proposals { rival == winner or margin(ballots, winner, rival) > 0 }
}

// A proposal's rivals are the others that have a reader, however few. Nothing can beat one that has
// none. This holds of the only proposal that was read, which has no rivals.
pub spec fn beats_every_rival_if_any(
  ballots: [Ballot],
  proposals: [ProposalId],
  winner: ProposalId,
) -> Bool {
  has_a_reader(ballots, winner) and every rival in proposals {
    rival == winner or not has_a_reader(ballots, rival) or margin(ballots, winner, rival) > 0
  }
}

// This is what README.md means by the words. It takes at least one rival.
pub spec fn beats_every_rival(
  ballots: [Ballot],
  proposals: [ProposalId],
  winner: ProposalId,
) -> Bool {
  opaque

  beats_every_rival_if_any(ballots, proposals, winner)
    and any rival in proposals { rival != winner and has_a_reader(ballots, rival) }
}

pub fn wins_outright(ballots: [Ballot], proposals: [ProposalId], proposal: ProposalId) -> Bool {
  claim result == beats_every_rival(ballots, proposals, proposal)

  rivals = proposals.filter(rival => rival != proposal and has_a_reader(ballots, rival))
  wins_against(ballots, proposal, rivals)
}

fn wins_against(ballots: [Ballot], proposal: ProposalId, rivals: [ProposalId]) -> Bool {
  not rivals.is_empty() and rivals.all(rival => margin(ballots, proposal, rival) > 0)
}

// A leader that doesn't win outright beats just those rivals that have enough readers.
pub data Leader { id: ProposalId, is_outright: Bool }

// Returns the first proposal in the computed ranking, if there are others there and it beats them
// all. One with too few readers is ranked for winning outright, so it needs no others there.
pub fn leader_of(panel: Panel, results: Results) -> Leader? {
  spec ranked = results.standings
  claim every winner: ProposalId {
    (result?.id == winner)
      == (ranked.first()?.id == winner
        and (shortfall_of(results.ballots, winner, panel.readers_needed) is not none
          or (ranked.size >= 2
            and every rival in ranked[1..] { margin(results.ballots, winner, rival.id) > 0 })))
  }

  claim if result is some(leader) {
    leader.is_outright == beats_every_rival(results.ballots, panel.proposals.keys(), leader.id)
  }

  first = try results.standings.first()?.id
  others = results.standings[1..].map(standing => standing.id)
  has_too_few = shortfall_of(results.ballots, first, panel.readers_needed) is not none
  if not has_too_few and not wins_against(results.ballots, first, others) { return none }
  Leader { id: first, is_outright: wins_outright(results.ballots, panel.proposals.keys(), first) }
}
