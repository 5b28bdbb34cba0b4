// Decides which proposals are ranked: those that enough judges have read, and one that beats every
// rival.
import ./ballot { Ballot, ProposalId }
import ./circles { Circle }
import ./leader { beats_every_rival, beats_every_rival_if_any, wins_outright }
import ./panel { Panel, ReadersNeeded }
import ./ranking { computed_ranking }
import ./tally { margin }

part proofs/readers

// A card that a judge skipped, or never placed, wasn't read by them.
pub fn readers_of(ballots: [Ballot], proposal: ProposalId) -> Size {
  ballots.count(ballot => ballot.ranks(proposal))
}

pub fn has_a_reader(ballots: [Ballot], proposal: ProposalId) -> Bool {
  ballots.any(ballot => ballot.ranks(proposal))
}

pub spec fn has_enough_readers(panel: Panel, proposal: ProposalId) -> Bool {
  panel.counted_ballots().count(((_, ballot)) => ballot.ranks(proposal)) >= panel.readers_needed
}

pub spec fn is_eligible(panel: Panel, proposal: ProposalId) -> Bool {
  ballots = panel.counted_ballots().map(((_, ballot)) => ballot)
  has_enough_readers(panel, proposal)
    or beats_every_rival(ballots, panel.proposals.keys(), proposal)
}

// These are the proposals that are ranked, on the board and in every recount.
pub fn eligible(panel: Panel) -> List<ProposalId> {
  claim result == panel.proposals.keys().filter(id => is_eligible(panel, id))
  claim result.all_distinct(id => id)
  claim every id: ProposalId {
    result.has(id) == (panel.proposals.has(id) and is_eligible(panel, id))
  }

  ballots = panel.counted_ballots().map(((_, ballot)) => ballot)
  proposals = panel.proposals.keys()
  proposals.filter(id => {
    readers_of(ballots, id) >= panel.readers_needed or wins_outright(ballots, proposals, id)
  })
}

pub data Shortfall { readers: Size, needed: ReadersNeeded }

// Returns none if a proposal has enough readers, or has none at all.
pub fn shortfall_of(ballots: [Ballot], proposal: ProposalId, needed: ReadersNeeded) -> Shortfall? {
  spec count = ballots.count(ballot => ballot.ranks(proposal))
  claim (result is not none) == (0 < count < needed)
  claim if result is some(shortfall) { shortfall.readers == count and shortfall.needed == needed }

  readers = readers_of(ballots, proposal)
  if 0 < readers < needed { Shortfall { readers, needed } } else { none }
}
