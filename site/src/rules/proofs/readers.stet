part of readers

// With one reader needed, the only proposals that are held back are those that no judge ranked, and
// the ranking leaves them out anyway. That's so for all the counted ballots, or only some.
pub proof fn one_reader_holds_none_back(panel: Panel, ballots: [Ballot]) {
  require every ballot in ballots {
    any (_, counted) in panel.counted_ballots() { identical(ballot, counted) }
  }

  claim if panel.readers_needed == 1 {
    computed_ranking(ballots, eligible(panel)) == computed_ranking(ballots, panel.proposals.keys())
  }

  if panel.readers_needed == 1 {
    filter_twice(
      panel.proposals.keys(),
      id => is_eligible(panel, id),
      id => has_a_reader(ballots, id),
    )
  }
}

// A proposal that beats every rival still does once those with too few readers are left out.
pub proof fn beats_those_left(panel: Panel, ballots: [Ballot], winner: ProposalId) {
  require identical(ballots, panel.counted_ballots().map(((_, ballot)) => ballot)[..])
  claim if panel.proposals.has(winner)
      and beats_every_rival(ballots, panel.proposals.keys(), winner) {
    eligible(panel).has(winner) and beats_every_rival_if_any(ballots, eligible(panel), winner)
  }
}

// Each member of a circle loses to the one before, so none of them is there for beating every
// rival.
pub proof fn circles_have_enough_readers(panel: Panel, ballots: [Ballot], circle: Circle) {
  require identical(ballots, panel.counted_ballots().map(((_, ballot)) => ballot)[..])
  require circle.is_real(ballots)
  require every link in circle.links { eligible(panel).has(link.winner) }
  claim every link in circle.links { has_enough_readers(panel, link.winner) }

  prove every at, link in circle.links { has_enough_readers(panel, link.winner) } by {
    spec before = circle.links[if at == 0 { circle.links.size - 1 } else { at - 1 }]
    prove margin(ballots, before.winner, link.winner) > 0
    loses_to_none(ballots, panel.proposals.keys(), link.winner)
  }
}

proof fn loses_to_none(ballots: [Ballot], proposals: [ProposalId], winner: ProposalId) {
  claim if beats_every_rival(ballots, proposals, winner) {
    every rival in proposals { margin(ballots, rival, winner) <= 0 }
  }
}

proof fn filter_twice(
  ids: [ProposalId],
  wide: fn(ProposalId) -> Bool,
  narrow: fn(ProposalId) -> Bool,
) {
  require every id in ids { wide(id) or not narrow(id) }
  claim ids.filter(wide).filter(narrow) == ids.filter(narrow)

  if ids.size > 0 { filter_twice(ids[..ids.size - 1], wide, narrow) }
}
