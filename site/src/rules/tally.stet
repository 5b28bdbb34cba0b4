// Compares proposals two at a time. The ranking learns about the ballots only from these scores.
import ./ballot { Ballot, Opinion, ProposalId }

// How many judges put a proposal above its rival, below it, and in the same tier.
pub data Score { higher: Size, lower: Size, tied: Size }

pub fn Score.margin(self) -> Int { Int(@higher) - @lower }

pub fn Score.was_compared(self) -> Bool { @higher > 0 or @lower > 0 or @tied > 0 }

// A close call is level, or is won by a single vote.
pub fn Score.is_close(self) -> Bool { @was_compared() and -1 <= @margin() <= 1 }

fn votes(ballots: [Ballot], proposal: ProposalId, rival: ProposalId, opinion: Opinion) -> Size {
  ballots.count(ballot => ballot.opinion(proposal, rival) == opinion)
}

pub fn head_to_head(ballots: [Ballot], proposal: ProposalId, rival: ProposalId) -> Score {
  // Each judge who ranked both has one vote, and no other judge has any.
  claim result.higher == ballots.count(ballot => ballot.prefers(proposal, rival))
  claim result.lower == ballots.count(ballot => ballot.prefers(rival, proposal))
  claim result.higher + result.lower + result.tied
    == ballots.count(ballot => ballot.ranks(proposal) and ballot.ranks(rival))

  Score {
    higher: votes(ballots, proposal, rival, :higher),
    lower: votes(ballots, rival, proposal, :higher),
    tied: votes(ballots, proposal, rival, :tied),
  }
}

// A proposal beats its rival if this is above zero.
pub fn margin(ballots: [Ballot], proposal: ProposalId, rival: ProposalId) -> Int {
  claim result == head_to_head(ballots, proposal, rival).margin()

  // Ties and skips can't make it lose. That takes a judge who really put the rival higher.
  claim result >= 0 or any ballot in ballots { ballot.opinion(proposal, rival) == :lower }

  Int(votes(ballots, proposal, rival, :higher)) - votes(ballots, rival, proposal, :higher)
}

pub spec fn is_margin_table(rows: [List<Int>], ballots: [Ballot], proposals: [ProposalId]) -> Bool {
  rows.size == proposals.size and every own, row in rows {
    row.size == proposals.size
      and every rival, lead in row { lead == margin(ballots, proposals[own], proposals[rival]) }
  }
}

// Returns a row for each proposal, with its margin against each of them.
pub fn margin_table(ballots: [Ballot], proposals: [ProposalId]) -> List<List<Int>> {
  claim is_margin_table(result, ballots, proposals)

  proposals.map(proposal => proposals.map(rival => margin(ballots, proposal, rival)))
}

// A skipped proposal has just the votes, for and against, that it would have without that judge.
pub proof fn a_skip_is_no_vote(
  ballots: [Ballot],
  at: Size,
  skipped: ProposalId,
  rival: ProposalId,
  opinion: Opinion,
) {
  require at < ballots.size and ballots[at].mark(skipped) == :skipped and opinion != :silent

  spec others = ballots.without(at)
  claim votes(ballots, skipped, rival, opinion) == votes(others, skipped, rival, opinion)
  claim votes(ballots, rival, skipped, opinion) == votes(others, rival, skipped, opinion)
}
