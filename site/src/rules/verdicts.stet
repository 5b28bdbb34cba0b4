// Finds out which results depend on a single judge, by counting again without each ballot in turn.
import ./ballot { ProposalId }
import ./lineup { Lineup, Move, entries_after }
import ./outcomes {
  Outcome, Prizes, have_same_outcomes, outcome_in, outcome_of, outcomes_of, rank_alike,
  same_outcomes,
}
import ./panel { Panel }
import ./ranking { Standing, computed_ranking, has_place }
import ./readers { eligible, is_eligible, one_reader_holds_none_back }
import ./results { Results }
import ./rulings { decides, only_reorder, would_decide }

part proofs/recounts

// `recounts` has each judge's name, and the proposal's outcome without their ballot.
pub data Verdict { key id: ProposalId, outcome: Outcome, recounts: List<(Text, Outcome)> }

// Names the judges without whom the outcome would be different.
pub fn Verdict.depends_on(self) -> List<Text> {
  claim result.is_empty() == every (_, outcome) in @recounts { outcome == @outcome }
  claim every name: Text {
    result.has(name) == any (judge, outcome) in @recounts { judge == name and outcome != @outcome }
  }

  @recounts.filter(((_, outcome)) => outcome != @outcome).map(((judge, _)) => judge)
}

spec fn outcome_without(
  panel: Panel,
  full: [Standing],
  absent: Size,
  proposal: ProposalId,
) -> Outcome {
  opaque

  partial = ranking_without(panel, absent)
  moves = moves_kept(full, partial, panel.moves, panel.prizes())
  outcome_in(entries_after(partial, moves), proposal, panel.prizes())
}

// Returns a verdict for each proposal on the final list, in order.
pub fn verdicts_of(panel: Panel) -> List<Verdict> {
  // The final list has just the board's cards, in the board's order, with the board's awards.
  spec board = Results(panel)
  claim result.map(verdict => verdict.id) == board.lineup.entries.map(entry => entry.id)
  claim every verdict in result { verdict.outcome == board.outcome(verdict.id) }

  claim every verdict in result { verdict.recounts.size == panel.counted_ballots().size }
  claim every verdict in result {
    every at, (judge, _) in verdict.recounts { judge == panel.counted_ballots()[at].0 }
  }

  claim every verdict in result {
    every at, (_, outcome) in verdict.recounts {
      outcome == outcome_without(panel, ranking_without(panel, none), at, verdict.id)
    }
  }

  // If every move only reorders, each recount has the results that it would have with no moves.
  claim if only_reorder(ranking_without(panel, none), panel.moves, panel.prizes()) {
    every verdict in result {
      every at, (_, outcome) in verdict.recounts {
        outcome
          == outcome_in(entries_after(ranking_without(panel, at), []), verdict.id, panel.prizes())
      }
    }
  }

  // Whatever the moves, nothing depends on a judge who makes no difference to the computed ranking.
  claim every verdict in result {
    every at, (_, outcome) in verdict.recounts {
      if ranking_without(panel, at) == ranking_without(panel, none) { outcome == verdict.outcome }
    }
  }

  claim never panics
  claim terminates

  counted = panel.counted_ballots()
  standings = ranking_without(panel, none)
  final = Lineup(standings, panel.moves)
  prizes = panel.prizes()
  outcomes = outcomes_of(final, prizes)
  recounts = List.filled_by(counted.size, at => {
    (counted[at].0, outcomes_of(recount_without(panel, standings, at), prizes))
  })

  final.entries.map(entry => Verdict {
    id: entry.id,
    outcome: outcomes.of(entry.id),
    recounts: recounts.map(((judge, recounted)) => (judge, recounted.of(entry.id))),
  })
}

fn recount_without(panel: Panel, standings: [Standing], absent: Size) -> Lineup {
  proved require absent < panel.counted_ballots().size
  proved require standings.all_distinct(standing => standing.id)
  claim every id: ProposalId {
    outcome_in(result.entries, id, panel.prizes()) == outcome_without(panel, standings, absent, id)
  }

  claim if only_reorder(standings, panel.moves, panel.prizes()) {
    every id: ProposalId {
      outcome_in(result.entries, id, panel.prizes())
        == outcome_in(entries_after(ranking_without(panel, absent), []), id, panel.prizes())
    }
  }

  claim if ranking_without(panel, absent) == standings {
    result.entries == entries_after(standings, panel.moves)
  }

  recount(standings, ranking_without(panel, absent), panel.moves, panel.prizes())
}

fn ranking_without(panel: Panel, absent: Int?) -> List<Standing> {
  proved require if absent is some(at) { 0 <= at < panel.counted_ballots().size }

  // A recount leaves out that one ballot, and nothing else. It doesn't ask again who's eligible.
  spec all = panel.counted_ballots().map(((_, ballot)) => ballot)
  spec present = if absent is some(at) { all.without(at) } else { all }
  claim result == computed_ranking(present, eligible(panel))
  claim result.all_distinct(standing => standing.id)

  // So an eligible card keeps a rank as long as it has a reader left, and no other gets one.
  claim every id: ProposalId {
    has_place(result, id)
      == (panel.proposals.has(id)
        and is_eligible(panel, id)
        and any ballot in present { ballot.ranks(id) })
  }

  claim if computed_ranking(present, panel.proposals.keys()) returns of_all {
    panel.readers_needed > 1 or result == of_all
  }

  var ballots = panel.counted_ballots().map(((_, ballot)) => ballot)
  if absent is some(at) { _ = ballots.remove(at) }
  proof one_reader_holds_none_back(panel, ballots)
  computed_ranking(ballots, eligible(panel))
}

// These are the moves that a recount has to make again.
spec fn moves_kept(full: [Standing], partial: [Standing], moves: [Move], prizes: Prizes) -> [Move] {
  move = moves.last() else return []
  earlier = moves[..moves.size - 1]
  kept = moves_kept(full, partial, earlier, prizes)
  is_left_out = not decides(full, earlier, move, prizes) and decides(partial, kept, move, prizes)
  if is_left_out { kept } else { kept + [move] }
}

// Makes the chair's moves again in a recount. `full` is the ranking from all the ballots, and
// `partial` is the recount's. A move that decides on the board is always made, but one that only
// reorders the board is left out if it would decide here.
pub fn recount(full: [Standing], partial: [Standing], moves: [Move], prizes: Prizes) -> Lineup {
  proved require full.all_distinct(it => it.id) and partial.all_distinct(it => it.id)
  claim result.entries == entries_after(partial, moves_kept(full, partial, moves, prizes))
  claim if full == partial { result.entries == entries_after(full, moves) }
  claim if only_reorder(full, moves, prizes) {
    have_same_outcomes(result.entries, entries_after(partial, []), prizes)
  }

  var board = Lineup(full, []), recounted = Lineup(partial, [])
  for at, move in moves {
    invariant board.entries == entries_after(full, moves[..at])
    invariant recounted.entries
      == entries_after(partial, moves_kept(full, partial, moves[..at], prizes))
    invariant if full == partial { recounted == board }
    invariant if only_reorder(full, moves, prizes) {
      have_same_outcomes(recounted.entries, entries_after(partial, []), prizes)
    }

    if would_decide(board, move, prizes) or not would_decide(recounted, move, prizes) {
      recounted.move(move.proposal, move.to)
    }

    board.move(move.proposal, move.to)
  }

  recounted
}

// Whatever the moves, the order in which level cards are listed changes no recount.
pub proof fn listing_changes_no_recount(
  full: [Standing],
  other_full: [Standing],
  partial: [Standing],
  other_partial: [Standing],
  moves: [Move],
  id: ProposalId,
  prizes: Prizes,
) {
  require rank_alike(full, other_full) and rank_alike(partial, other_partial)
  claim outcome_of(recount(full, partial, moves, prizes), id, prizes)
    == outcome_of(recount(other_full, other_partial, moves, prizes), id, prizes)

  same_moves_kept(full, other_full, partial, other_partial, moves, prizes)
  same_outcomes(partial, other_partial, moves_kept(full, partial, moves, prizes), prizes)
}
