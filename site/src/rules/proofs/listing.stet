part of outcomes

// This proves that the order in which level cards are listed decides nothing. Two boards that
// differ only in that order have each place in the same positions, so a card leaves both from the
// same one, and they still differ only in that order.

spec fn are_alike(one: [Entry], other: [Entry]) -> Bool {
  one.size == other.size
    and one.all_distinct(entry => entry.id)
    and other.all_distinct(entry => entry.id)
    and (every at, entry in one {
      other[at].rank == entry.rank and shares_place(entry, other[at])
    })
    and (every entry in one { other.has(entry) })
    and every entry in other { one.has(entry) }
}

proof fn same_positions(one: [Entry], other: [Entry], own: Entry) {
  require are_alike(one, other) and one.has(own)
  claim every at, entry in one { shares_place(entry, own) == shares_place(other[at], own) }
  claim one.first_where(entry => entry.id == own.id) == own
  claim other.first_where(entry => entry.id == own.id) == own
}

proof fn same_places(one: Lineup, other: Lineup, id: ProposalId) {
  require are_alike(one.entries, other.entries)
  claim one.places(id) == other.places(id)

  if one.entries.first_where(entry => entry.id == id) is some(own) {
    same_positions(one.entries, other.entries, own)
  }
}

proof fn others_stay_alike(one: [Entry], other: [Entry], card: ProposalId, to: Int) {
  require are_alike(one, other)
  claim are_alike(left_behind(one, card, to), left_behind(other, card, to))

  spec rest = left_behind(one, card, to)
  spec other_rest = left_behind(other, card, to)
  only_the_card_leaves(one, card, to)
  only_the_card_leaves(other, card, to)
  if one.find_where(entry => entry.id == card) is some(from)
      and other.find(one[from]) is some(other_from)
      and exit_of(one, one[from], to) is some(exit) {
    same_positions(one, other, one[from])
    others_close_up(one, from, exit, to)
    others_close_up(other, other_from, exit, to)
    prove every at, entry in rest {
      other_rest[at].rank == entry.rank and shares_place(entry, other_rest[at])
    }
  } else {
    prove rest == one and other_rest == other
  }
}

proof fn landing_keeps_alike(one: [Entry], other: [Entry], card: Entry, at: Int) {
  require are_alike(one, other) and 0 <= at <= one.size
  require every entry in one { entry.id != card.id }
  claim are_alike(one[..at] + [card] + one[at..], other[..at] + [card] + other[at..])
}

proof fn boards_stay_alike(one: [Standing], other: [Standing], moves: [Move]) {
  require rank_alike(one, other)
  claim are_alike(entries_after(one, moves), entries_after(other, moves))

  if moves.last() is some(move) {
    spec earlier = moves[..moves.size - 1]
    boards_stay_alike(one, other, earlier)
    others_stay_alike(
      entries_after(one, earlier),
      entries_after(other, earlier),
      move.proposal,
      move.to,
    )
    only_the_card_leaves(entries_after(one, earlier), move.proposal, move.to)
    spec rest = left_behind(entries_after(one, earlier), move.proposal, move.to)
    spec other_rest = left_behind(entries_after(other, earlier), move.proposal, move.to)
    landing_keeps_alike(
      rest,
      other_rest,
      Entry { id: move.proposal, rank: none },
      min(move.to - 1, rest.size),
    )
  }
}

proof fn same_cards(one: [Entry], other: [Entry]) {
  require are_alike(one, other)
  claim is_permutation(one, other)
}

// Each card has the same place number on both boards, so their seats differ only in order.
proof fn same_shares(one: [Entry], other: [Entry], id: ProposalId, budget: Budget) {
  require are_alike(one, other)
  claim share_in(one, id, budget) == share_in(other, id, budget)

  if one.first_where(entry => entry.id == id) is some(own) {
    same_positions(one, other, own)
    same_cards(one, other)
    prove every entry in one { seat_in(one, entry) == seat_in(other, entry) } by {
      same_positions(one, other, entry)
    }

    map_same(one, entry => seat_in(one, entry), entry => seat_in(other, entry))
    order_changes_no_share(
      one.map(entry => seat_in(one, entry)),
      other.map(entry => seat_in(other, entry)),
      budget,
      seat_in(one, own),
    )
  }
}

internal proof fn same_outcomes(one: [Standing], other: [Standing], moves: [Move], prizes: Prizes) {
  require rank_alike(one, other)

  spec board = entries_after(one, moves)
  spec other_board = entries_after(other, moves)
  claim have_same_outcomes(board, other_board, prizes)

  boards_stay_alike(one, other, moves)
  prove every id: ProposalId {
    outcome_in(board, id, prizes) == outcome_in(other_board, id, prizes)
  } by {
    if prizes is :budget(budget) { same_shares(board, other_board, id, budget) }
    if board.first_where(entry => entry.id == id) is some(own) {
      same_positions(board, other_board, own)
    }
  }
}
