// One judge's ballot, and what it says about any two proposals.

pub type ProposalId = distinct Int

pub table Tier | label: Str {
  strongest    | "Strongest"
  strong       | "Strong"
  middling     | "Middling"
  weak         | "Weak"
  weakest      | "Weakest"
}

// Where a card is on a ballot.
pub type Mark = unplaced | ranked(Tier) | skipped

pub data Ballot { marks: Map<ProposalId, Mark> = Map() }

pub fn Ballot.mark(self, proposal: ProposalId) -> Mark { @marks.get(proposal) else :unplaced }

pub fn Ballot.ranks(self, proposal: ProposalId) -> Bool { @mark(proposal) is :ranked(_) }

pub fn Ballot.place(edit self, proposal: ProposalId, mark: Mark) {
  claim @mark(proposal) == mark
  claim every other: ProposalId { other == proposal or @mark(other) == old @mark(other) }

  @marks[proposal] = mark
}

pub type Opinion = higher | lower | tied | silent

// Says where this judge put a proposal, compared with its rival.
pub fn Ballot.opinion(self, proposal: ProposalId, rival: ProposalId) -> Opinion {
  // A card that isn't in a tier is neither above nor below any other.
  claim (result == :silent) == not (@ranks(proposal) and @ranks(rival))

  // Cards in one tier are tied, and no others are.
  claim (result == :tied) == (@ranks(proposal) and @mark(proposal) == @mark(rival))

  // The tiers aren't read upside down.
  claim if @mark(proposal) == :ranked(:strongest) { result != :lower }
  claim if @mark(proposal) == :ranked(:weakest) { result != :higher }

  :ranked(own) = @mark(proposal) else return :silent
  :ranked(other) = @mark(rival) else return :silent
  if own == other { return :tied }
  if Int(own) < Int(other) { :higher } else { :lower }
}
