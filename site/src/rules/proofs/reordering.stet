part of rulings

// This proves that a move which leaves its own card's outcome alone leaves every other's alone too.
// The card stays on its side of the winners' line, so all the others stay on theirs. And an outcome
// depends only on which sides a card's dead heat reaches.

spec fn reaches(entries: [Entry], own: Entry, awards: Int, is_above: Bool) -> Bool {
  any at, entry in entries { entry.is_level_with(own) and (at < awards) == is_above }
}

proof fn outcome_by_sides(lineup: Lineup, at: Int, awards: Int) {
  require 0 <= at < lineup.entries.size

  spec own = lineup.entries[at]
  claim (outcome_without_budget(lineup, own.id, awards) != :loses)
    == reaches(lineup.entries, own, awards, true)
  claim (outcome_without_budget(lineup, own.id, awards) != :wins)
    == reaches(lineup.entries, own, awards, false)
}

// Each entry but the card's is in `other` too, on the same side of the winners' line.
spec fn keeps_sides(one: [Entry], other: [Entry], card: ProposalId, awards: Int) -> Bool {
  every at, entry in one {
    entry.id == card
      or any there, same in other { same == entry and (there < awards) == (at < awards) }
  }
}

// Level cards may trade positions, but only if all of those are on the card's side.
proof fn closing_up_keeps_sides(
  entries: [Entry],
  others: [Entry],
  after: [Entry],
  own: Entry,
  exit: Int,
  to: Int,
  awards: Int,
) {
  require closes_up(entries, others, own, exit)
    and 0 <= exit < entries.size
    and 0 <= to <= others.size
  require shares_place(entries[exit], own)
  require after == others[..to] + [Entry { id: own.id, rank: none }] + others[to..]
  require every entry in others { entries.has(entry) }
  require every entry in entries { entry.id == own.id or others.has(entry) }
  require every at, entry in entries {
    if shares_place(entry, own) { (at < awards) == (to < awards) }
  }

  claim keeps_sides(entries, after, own.id, awards)
  claim keeps_sides(after, entries, own.id, awards)

  prove every was, entry in entries {
    entry.id == own.id or any at, same in others {
      same == entry and (was < awards) == (at + Int(at >= to) < awards)
    }
  } by {
    prove shares_place(entry, own) or others[was - Int(was > exit)] == entry
  }
}

proof fn others_keep_sides(before: Lineup, after: Lineup, move: Move, awards: Int) {
  require after == before.with_move(move.proposal, move.to)
  require outcome_without_budget(after, move.proposal, awards)
    == outcome_without_budget(before, move.proposal, awards)
  claim keeps_sides(before.entries, after.entries, move.proposal, awards)
  claim keeps_sides(after.entries, before.entries, move.proposal, awards)

  spec others = left_behind(before.entries, move.proposal, move.to)
  spec to = min(move.to - 1, others.size)
  only_the_card_leaves(before.entries, move.proposal, move.to)
  prove outcome_without_budget(after, move.proposal, awards)
    == if to < awards { Outcome.wins } else { Outcome.loses }
  if before.entries.find_where(entry => entry.id == move.proposal) is some(from)
      and exit_of(before.entries, before.entries[from], move.to) is some(exit) {
    others_close_up(before.entries, from, exit, move.to)
    outcome_by_sides(before, from, awards)
    closing_up_keeps_sides(
      before.entries,
      others,
      after.entries,
      before.entries[from],
      exit,
      to,
      awards,
    )
  }
}

proof fn still_reaches(
  one: Lineup,
  other: Lineup,
  card: ProposalId,
  at: Int,
  awards: Int,
  is_above: Bool,
) {
  require outcome_without_budget(one, card, awards) != :tied
  require keeps_sides(one.entries, other.entries, card, awards)
  require 0 <= at < one.entries.size and one.entries[at].id != card
  claim if reaches(one.entries, one.entries[at], awards, is_above) {
    reaches(other.entries, one.entries[at], awards, is_above)
  }
}

proof fn same_outcome(
  before: Lineup,
  after: Lineup,
  card: ProposalId,
  id: ProposalId,
  awards: Int,
) {
  require outcome_without_budget(before, card, awards) != :tied
  require outcome_without_budget(after, card, awards) != :tied
  require keeps_sides(before.entries, after.entries, card, awards)
  require keeps_sides(after.entries, before.entries, card, awards)
  require id != card
  claim outcome_without_budget(after, id, awards) == outcome_without_budget(before, id, awards)

  if before.entries.find_where(entry => entry.id == id) is some(at)
      and after.entries.find_where(entry => entry.id == id) is some(there) {
    // The card's dead heat reaches the same sides on both boards.
    outcome_by_sides(before, at, awards)
    outcome_by_sides(after, there, awards)
    still_reaches(before, after, card, at, awards, true)
    still_reaches(before, after, card, at, awards, false)
    still_reaches(after, before, card, there, awards, true)
    still_reaches(after, before, card, there, awards, false)
  }
}

proof fn reordering_changes_no_outcome(before: Lineup, after: Lineup, move: Move, awards: Int) {
  require after == before.with_move(move.proposal, move.to)
  claim if outcome_without_budget(after, move.proposal, awards)
      == outcome_without_budget(before, move.proposal, awards) {
    every id: ProposalId {
      outcome_without_budget(after, id, awards) == outcome_without_budget(before, id, awards)
    }
  }

  if outcome_without_budget(after, move.proposal, awards)
      == outcome_without_budget(before, move.proposal, awards) {
    others_keep_sides(before, after, move, awards)
    prove every id: ProposalId {
      outcome_without_budget(after, id, awards) == outcome_without_budget(before, id, awards)
    } by {
      if id != move.proposal { same_outcome(before, after, move.proposal, id, awards) }
    }
  }
}
