part of verdicts

// This proves that a recount makes the same moves, whichever way level cards are listed.

proof fn same_decision(
  one: [Standing],
  other: [Standing],
  earlier: [Move],
  move: Move,
  prizes: Prizes,
) {
  require rank_alike(one, other)
  claim decides(one, earlier, move, prizes) == decides(other, earlier, move, prizes)

  same_outcomes(one, other, earlier, prizes)
  same_outcomes(one, other, earlier + [move], prizes)
}

proof fn same_moves_kept(
  full: [Standing],
  other_full: [Standing],
  partial: [Standing],
  other_partial: [Standing],
  moves: [Move],
  prizes: Prizes,
) {
  require rank_alike(full, other_full) and rank_alike(partial, other_partial)
  claim moves_kept(full, partial, moves, prizes)
    == moves_kept(other_full, other_partial, moves, prizes)

  if moves.last() is some(move) {
    spec earlier = moves[..moves.size - 1]
    spec kept = moves_kept(full, partial, earlier, prizes)
    same_moves_kept(full, other_full, partial, other_partial, earlier, prizes)

    // Whether the move is kept follows from whether it decides, on the board and in the recount.
    same_decision(full, other_full, earlier, move, prizes)
    same_decision(partial, other_partial, kept, move, prizes)
  }
}
