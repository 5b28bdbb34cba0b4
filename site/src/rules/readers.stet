// Decides which proposals enough judges have read for them to be ranked.
import ./ballot { Ballot, ProposalId }
import ./lineup { beats_the_field, computed_ranking, is_ranked }
import ./panel { Panel, ReadersNeeded }

part proofs/readers

// A card that a judge skipped, or never placed, wasn't read by them.
pub fn readers_of(ballots: [Ballot], proposal: ProposalId) -> Size {
  ballots.count(ballot => ballot.ranks(proposal))
}

pub spec fn has_enough_readers(panel: Panel, proposal: ProposalId) -> Bool {
  panel.counted_ballots().count(((_, ballot)) => ballot.ranks(proposal)) >= panel.readers_needed
}

// A proposal's rivals are all the others that a counted ballot ranks, however few readers they
// have, and there has to be at least one.
pub spec fn beats_every_rival(panel: Panel, winner: ProposalId) -> Bool {
  ballots = panel.counted_ballots().map(((_, ballot)) => ballot)
  beats_the_field(ballots, panel.proposals.keys(), winner)
    and any rival in panel.proposals.keys() { rival != winner and is_ranked(ballots, rival) }
}

// These are the proposals that are ranked, on the board and in every recount.
pub fn well_read(panel: Panel) -> List<ProposalId> {
  claim result == panel.proposals.keys().filter(id => has_enough_readers(panel, id))
  claim result.all_distinct(id => id)
  claim every id: ProposalId {
    result.has(id) == (panel.proposals.has(id) and has_enough_readers(panel, id))
  }

  ballots = panel.counted_ballots().map(((_, ballot)) => ballot)
  panel.proposals.keys().filter(id => readers_of(ballots, id) >= panel.readers_needed)
}

pub data Shortfall { readers: Size, needed: ReadersNeeded }

// Returns none if a proposal has enough readers, or has none at all.
pub fn shortfall_of(ballots: [Ballot], proposal: ProposalId, needed: ReadersNeeded) -> Shortfall? {
  spec count = ballots.count(ballot => ballot.ranks(proposal))
  claim (result is not none) == (0 < count < needed)
  claim if result is some(shortfall) { shortfall.readers == count and shortfall.needed == needed }

  readers = readers_of(ballots, proposal)
  if 0 < readers < needed { Shortfall { readers, needed } } else { none }
}
