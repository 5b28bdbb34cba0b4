// Tells the chair's moves that decide a result from those that only reorder the board.
import ./ballot { ProposalId }
import ./lineup {
  Entry, Lineup, Move, closes_up, entries_after, exit_of, left_behind, only_the_card_leaves,
  others_close_up, shares_place,
}
import ./outcomes {
  Outcome, Prizes, changes_if_moved, have_same_outcomes, outcome_in, outcome_of,
  outcome_without_budget,
}
import ./ranking { Standing }

part proofs/reordering

// After the earlier moves, this one changes some card's outcome.
pub spec fn decides(standings: [Standing], earlier: [Move], move: Move, prizes: Prizes) -> Bool {
  not have_same_outcomes(
    entries_after(standings, earlier),
    entries_after(standings, earlier + [move]),
    prizes,
  )
}

// None of these moves changes any card's outcome from what it was just before.
pub spec fn only_reorder(standings: [Standing], moves: [Move], prizes: Prizes) -> Bool {
  every at, move in moves { not decides(standings, moves[..at], move, prizes) }
}

// A move decides if it changes any card's outcome, as leaving a dead heat for an award does.
pub fn would_decide(lineup: Lineup, move: Move, prizes: Prizes) -> Bool {
  claim result == not have_same_outcomes(
    lineup.entries,
    lineup.with_move(move.proposal, move.to).entries,
    prizes,
  )

  :awards(count) = prizes else {
    changes = changes_if_moved(lineup, move.proposal, move.to, prizes)
    prove if changes.first() is some(change) { changes.has(change) }
    return not changes.is_empty()
  }

  // Without a budget, a move can't change another card's outcome unless it changes its own.
  moved = lineup.with_move(move.proposal, move.to)
  proof reordering_changes_no_outcome(lineup, moved, move, count)
  outcome_without_budget(moved, move.proposal, count)
    != outcome_without_budget(lineup, move.proposal, count)
}

// With a budget, a move can decide for other cards alone. `gave` is the outcome that it gave its
// own card, or none if that stayed the same.
pub data Ruling { move: Move, is_deciding: Bool, gave: Outcome? }

pub fn rulings_of(standings: [Standing], moves: [Move], prizes: Prizes) -> List<Ruling> {
  proved require standings.all_distinct(standing => standing.id)
  claim result.map(ruling => ruling.move) == moves

  // A move decides here just if it's one that every recount has to make again.
  claim every at, ruling in result {
    ruling.is_deciding == decides(standings, moves[..at], moves[at], prizes)
  }

  claim every at, ruling in result {
    spec before = outcome_in(entries_after(standings, moves[..at]), moves[at].proposal, prizes)
    spec after = outcome_in(entries_after(standings, moves[..at + 1]), moves[at].proposal, prizes)
    ruling.gave == if after != before { some(after) } else { none }
  }

  var board = Lineup(standings, []), rulings = List<Ruling>()
  for at, move in moves {
    invariant board.entries == entries_after(standings, moves[..at])
    invariant rulings.map(ruling => ruling.move) == moves[..at]

    is_deciding = would_decide(board, move, prizes)
    before = outcome_of(board, move.proposal, prizes)
    board.move(move.proposal, move.to)
    after = outcome_of(board, move.proposal, prizes)
    gave = if after != before { some(after) } else { none }
    rulings.push(Ruling { move, is_deciding, gave })
  }

  rulings
}
