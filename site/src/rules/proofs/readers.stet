part of readers

// With one reader needed, the only proposals that are held back are those that no judge ranked, and
// the ranking leaves them out anyway. That's so for all the counted ballots, or only some.
pub proof fn one_reader_holds_none_back(panel: Panel, ballots: [Ballot]) {
  require every ballot in ballots {
    any (_, counted) in panel.counted_ballots() { identical(ballot, counted) }
  }

  claim if panel.readers_needed == 1 {
    computed_ranking(ballots, well_read(panel)) == computed_ranking(ballots, panel.proposals.keys())
  }

  if panel.readers_needed == 1 {
    filter_twice(
      panel.proposals.keys(),
      id => has_enough_readers(panel, id),
      id => is_ranked(ballots, id),
    )
  }
}

proof fn filter_twice(
  ids: [ProposalId],
  wide: fn(ProposalId) -> Bool,
  narrow: fn(ProposalId) -> Bool,
) {
  require every id in ids { wide(id) or not narrow(id) }
  claim ids.filter(wide).filter(narrow) == ids.filter(narrow)

  if ids.size > 0 { filter_twice(ids[..ids.size - 1], wide, narrow) }
}
