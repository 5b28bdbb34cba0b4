// One judge's ballot, and what it says about any two proposals.

pub type ProposalId = distinct Int

pub table Tier | label: Str {
  strongest    | "Strongest"
  strong       | "Strong"
  middling     | "Middling"
  weak         | "Weak"
  weakest      | "Weakest"
}

// Where a card is on a ballot.
pub type Mark = unplaced | ranked(Tier) | skipped

pub data Ballot { marks: Map<ProposalId, Mark> = Map() }

pub fn Ballot.mark(self, proposal: ProposalId) -> Mark { @marks.get(proposal) else :unplaced }

pub fn Ballot.ranks(self, proposal: ProposalId) -> Bool {
  // A card that was skipped, or never placed, is in no tier.
  claim result == (@marks.get(proposal) is some(:ranked(_)))

  @mark(proposal) is :ranked(_)
}

pub fn Ballot.place(edit self, proposal: ProposalId, mark: Mark) {
  claim @mark(proposal) == mark
  claim every other: ProposalId { other == proposal or @mark(other) == old @mark(other) }

  @marks[proposal] = mark
}

pub type Opinion = higher | lower | tied | silent

// This spells out the order of the tiers, so that no claim relies on how they're listed above.
spec fn strength(tier: Tier) -> Int {
  match tier {
    :strongest => 5
    :strong => 4
    :middling => 3
    :weak => 2
    :weakest => 1
  }
}

pub spec fn Ballot.prefers(self, proposal: ProposalId, rival: ProposalId) -> Bool {
  @marks.get(proposal) is some(:ranked(own))
    and @marks.get(rival) is some(:ranked(other))
    and strength(own) > strength(other)
}

// Says where this judge put a proposal, compared with its rival.
pub fn Ballot.opinion(self, proposal: ProposalId, rival: ProposalId) -> Opinion {
  // A card that isn't in a tier is neither above nor below any other.
  claim (result == :silent) == not (@ranks(proposal) and @ranks(rival))

  // Cards in one tier are tied, and no others are.
  claim (result == :tied) == (@ranks(proposal) and @mark(proposal) == @mark(rival))

  // The tiers are read in order, from the strongest down.
  claim (result == :higher) == @prefers(proposal, rival)
  claim (result == :lower) == @prefers(rival, proposal)

  :ranked(own) = @mark(proposal) else return :silent
  :ranked(other) = @mark(rival) else return :silent
  if own == other { return :tied }
  if Int(own) < Int(other) { :higher } else { :lower }
}
