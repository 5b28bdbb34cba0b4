part of lineup

// This proves that a move which leaves its own card's outcome alone leaves every other's alone too.
// The card stays on its side of the winners' line, so all the others stay on theirs. And an outcome
// depends only on which sides a card's dead heat reaches.

spec fn reaches(entries: [Entry], own: Entry, awards: Int, is_above: Bool) -> Bool {
  any at, entry in entries { entry.is_level_with(own) and (at < awards) == is_above }
}

proof fn outcome_by_sides(lineup: Lineup, at: Int, awards: Int) {
  require lineup.entries.all_distinct(entry => entry.id) and 0 <= at < lineup.entries.size

  spec own = lineup.entries[at]
  claim (lineup.outcome(own.id, awards) != :loses) == reaches(lineup.entries, own, awards, true)
  claim (lineup.outcome(own.id, awards) != :wins) == reaches(lineup.entries, own, awards, false)
}

proof fn lifting_a_card(entries: [Entry], from: Int, card: ProposalId) {
  require entries.all_distinct(entry => entry.id)
    and 0 <= from < entries.size
    and entries[from].id == card
  claim entries.filter(entry => entry.id != card) == entries.without(from)
}

// Each entry but the card's is in `other` too, on the same side of the winners' line.
spec fn keeps_sides(one: [Entry], other: [Entry], card: ProposalId, awards: Int) -> Bool {
  every at, entry in one {
    entry.id == card
      or any there, same in other { same == entry and (there < awards) == (at < awards) }
  }
}

proof fn others_keep_sides(before: Lineup, after: Lineup, move: Move, awards: Int) {
  require before.entries.all_distinct(entry => entry.id)
  require after == before.with_move(move.proposal, move.to)
  require after.outcome(move.proposal, awards) == before.outcome(move.proposal, awards)
  claim keeps_sides(before.entries, after.entries, move.proposal, awards)
  claim keeps_sides(after.entries, before.entries, move.proposal, awards)

  spec others = before.entries.filter(entry => entry.id != move.proposal)
  spec to = min(move.to - 1, others.size)
  prove after.entries.without(to) == others
  prove after.outcome(move.proposal, awards)
    == if to < awards { Outcome.wins } else { Outcome.loses }
  if before.entries.find_where(entry => entry.id == move.proposal) is some(from) {
    lifting_a_card(before.entries, from, move.proposal)
  } else {
    prove to >= awards
  }
}

proof fn still_reaches(
  one: Lineup,
  other: Lineup,
  card: ProposalId,
  at: Int,
  awards: Int,
  is_above: Bool,
) {
  require one.entries.all_distinct(entry => entry.id) and one.outcome(card, awards) != :tied
  require keeps_sides(one.entries, other.entries, card, awards)
  require 0 <= at < one.entries.size and one.entries[at].id != card
  claim if reaches(one.entries, one.entries[at], awards, is_above) {
    reaches(other.entries, one.entries[at], awards, is_above)
  }
}

proof fn same_outcome(
  before: Lineup,
  after: Lineup,
  card: ProposalId,
  id: ProposalId,
  awards: Int,
) {
  require before.entries.all_distinct(entry => entry.id) and before.outcome(card, awards) != :tied
  require after.entries.all_distinct(entry => entry.id) and after.outcome(card, awards) != :tied
  require keeps_sides(before.entries, after.entries, card, awards)
  require keeps_sides(after.entries, before.entries, card, awards)
  require id != card
  claim after.outcome(id, awards) == before.outcome(id, awards)

  if before.entries.find_where(entry => entry.id == id) is some(at)
      and after.entries.find_where(entry => entry.id == id) is some(there) {
    outcome_by_sides(before, at, awards)
    outcome_by_sides(after, there, awards)
    still_reaches(before, after, card, at, awards, true)
    still_reaches(before, after, card, at, awards, false)
    still_reaches(after, before, card, there, awards, true)
    still_reaches(after, before, card, there, awards, false)
  }
}

proof fn reordering_changes_no_outcome(before: Lineup, after: Lineup, move: Move, awards: Int) {
  require before.entries.all_distinct(entry => entry.id)
  require after == before.with_move(move.proposal, move.to)
  claim after.entries.all_distinct(entry => entry.id)
  claim if after.outcome(move.proposal, awards) == before.outcome(move.proposal, awards) {
    every id: ProposalId { after.outcome(id, awards) == before.outcome(id, awards) }
  }

  prove after.entries.all_distinct(entry => entry.id)

  if after.outcome(move.proposal, awards) == before.outcome(move.proposal, awards) {
    others_keep_sides(before, after, move, awards)
    prove every id: ProposalId { after.outcome(id, awards) == before.outcome(id, awards) } by {
      if id != move.proposal { same_outcome(before, after, move.proposal, id, awards) }
    }
  }
}
