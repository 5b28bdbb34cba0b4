// Who wins, given the board's order and what there is to give out.
import ./ballot { ProposalId }
import ./budget { Budget, Seat, Share, order_changes_no_share, share_of, share_out }
import ./lineup {
  Entry, Lineup, Move, Place, entries_after, exit_of, left_behind, only_the_card_leaves,
  others_close_up, shares_place,
}
import ./money { Amount }
import ./panel { Awards }
import ./ranking { Standing }

part proofs/listing

// What the panel has to give out.
pub type Prizes = awards(Awards) | budget(Budget)

// A proposal is `tied` if it's in a dead heat that has too few awards, or too little money, to go
// round.
pub type Outcome = wins | tied | loses

pub type Outcomes { on_board: Map<ProposalId, Outcome> }

pub fn Outcomes.of(self, id: ProposalId) -> Outcome { @on_board.get(id) else :loses }

pub spec fn outcome_in(entries: [Entry], proposal: ProposalId, prizes: Prizes) -> Outcome {
  match prizes {
    :awards(count) => outcome_by_line(entries, proposal, count)
    :budget(budget) => share_in(entries, proposal, budget).outcome()
  }
}

internal spec fn have_same_outcomes(one: [Entry], other: [Entry], prizes: Prizes) -> Bool {
  every id: ProposalId { outcome_in(one, id, prizes) == outcome_in(other, id, prizes) }
}

pub fn outcomes_of(lineup: Lineup, prizes: Prizes) -> Outcomes {
  claim every id: ProposalId { result.of(id) == outcome_in(lineup.entries, id, prizes) }

  // On the board or in any recount, the winners' amounts fit the budget.
  claim if prizes is :budget(budget) {
    lineup.entries.sum(entry => if result.of(entry.id) == :wins {
      Int(budget.amounts.get(entry.id) else 0)
    } else {
      0
    }) <= budget.total
  }

  on_board = match prizes {
    :awards(count) =>
      Map.of(lineup.entries, entry => (entry.id, outcome_without_budget(lineup, entry.id, count)))
    :budget(budget) => {
      shares = shares_of(lineup, budget)
      Map.of(lineup.entries, entry => (entry.id, shares[entry.id].outcome()))
    }
  }

  Outcomes { on_board }
}

// For one card, this is quicker than `outcomes_of`.
pub fn outcome_of(lineup: Lineup, proposal: ProposalId, prizes: Prizes) -> Outcome {
  claim result == outcome_in(lineup.entries, proposal, prizes)

  if prizes is :awards(count) { return outcome_without_budget(lineup, proposal, count) }
  outcomes_of(lineup, prizes).of(proposal)
}

// A card wins if it's above the line along with all that share its computed rank, and loses if none
// of them is.
spec fn outcome_by_line(entries: [Entry], proposal: ProposalId, awards: Int) -> Outcome {
  opaque

  own = entries.first_where(entry => entry.id == proposal) else return :loses
  is_above = any at, entry in entries { at < awards and shares_place(entry, own) }
  is_below = any at, entry in entries { at >= awards and shares_place(entry, own) }
  if not is_above { :loses } else if is_below { :tied } else { :wins }
}

// Gives a card's outcome when there's a number of awards. `outcome_of` allows for a budget too.
internal fn outcome_without_budget(lineup: Lineup, proposal: ProposalId, awards: Int) -> Outcome {
  claim result == outcome_by_line(lineup.entries, proposal, awards)

  // Nothing below the line wins, so there are never more winners than awards.
  claim every at, entry in lineup.entries {
    if entry.id == proposal and at >= awards { result != :wins }
  }

  claim every at, entry in lineup.entries {
    if entry.id == proposal and at < awards { result != :loses }
  }

  (first, last) = lineup.places(proposal) else return :loses
  if last <= awards { :wins } else if first <= awards { :tied } else { :loses }
}

// A card's place number is the first position of the place that it's in. Only a claim's board can
// be too long for a Size.
spec fn seat_in(entries: [Entry], own: Entry) -> Seat {
  first = entries.find_where(entry => shares_place(entry, own)) else 0
  Seat { id: own.id, place: Size.of(first + 1) else 0 }
}

pub spec fn share_in(entries: [Entry], proposal: ProposalId, budget: Budget) -> Share {
  opaque

  claim if result is :awarded(amount) { budget.amounts.get(proposal) == amount }

  own = entries.first_where(entry => entry.id == proposal) else return :unreached
  share_of(entries.map(entry => seat_in(entries, entry)), budget, seat_in(entries, own))
}

// Returns the share of each card on the board.
pub fn shares_of(lineup: Lineup, budget: Budget) -> Map<ProposalId, Share> {
  claim result.keys() == lineup.entries.map(entry => entry.id)
  claim every id: ProposalId {
    (result.get(id) else :unreached) == share_in(lineup.entries, id, budget)
  }

  claim result.values().sum(share => Int(share.award())) <= budget.total

  seats = lineup.entries.map(own => Seat { id: own.id, place: place_number(lineup, own) })
  shares = share_out(seats, budget)
  Map.of(List.filled_by(seats.size, at => (seats[at].id, shares[at])), pair => pair)
}

fn place_number(lineup: Lineup, own: Entry) -> Int {
  proved require lineup.entries.has(own)
  claim result == seat_in(lineup.entries, own).place and 1 <= result <= lineup.entries.size

  first = lineup.entries.find_where(entry => entry.is_level_with(own))
    else panic("the card is on the board")
  first + 1
}

// Lists the cards whose outcome differs from what it was, each with its new one.
fn changes_since(lineup: Lineup, before: Outcomes, prizes: Prizes) -> List<(ProposalId, Outcome)> {
  claim every id: ProposalId {
    every outcome: Outcome {
      result.has((id, outcome))
        == (lineup.shows(id)
          and outcome == outcome_in(lineup.entries, id, prizes)
          and outcome != before.of(id))
    }
  }

  after = outcomes_of(lineup, prizes)
  outcomes = lineup.entries.map(entry => (entry.id, after.of(entry.id)))
  outcomes.filter(((id, outcome)) => outcome != before.of(id))
}

// Lists the proposals whose outcome a move would change, each with its new one.
pub fn changes_if_moved(
  lineup: Lineup,
  proposal: ProposalId,
  to: Place,
  prizes: Prizes,
) -> List<(ProposalId, Outcome)> {
  // The chair is warned of every change, and of none that wouldn't happen.
  spec after = lineup.with_move(proposal, to)
  claim every id: ProposalId {
    every outcome: Outcome {
      result.has((id, outcome))
        == (outcome == outcome_in(after.entries, id, prizes)
          and outcome != outcome_in(lineup.entries, id, prizes))
    }
  }

  changes_since(lineup.with_move(proposal, to), outcomes_of(lineup, prizes), prizes)
}

// Lists the proposals whose outcome an offer would change, each with its new one.
pub fn changes_if_offered(
  lineup: Lineup,
  proposal: ProposalId,
  amount: Amount,
  budget: Budget,
) -> List<(ProposalId, Outcome)> {
  claim every id: ProposalId {
    every outcome: Outcome {
      result.has((id, outcome))
        == (outcome == share_in(lineup.entries, id, budget.with_amount(proposal, amount)).outcome()
          and outcome != share_in(lineup.entries, id, budget).outcome())
    }
  }

  changes_since(
    lineup,
    outcomes_of(lineup, :budget(budget)),
    :budget(budget.with_amount(proposal, amount)),
  )
}

// The two rankings differ only in the order in which level cards are listed.
pub spec fn rank_alike(one: [Standing], other: [Standing]) -> Bool {
  one.size == other.size
    and one.all_distinct(standing => standing.id)
    and other.all_distinct(standing => standing.id)
    and (every at, standing in one { other.has(standing) and other[at].rank == standing.rank })
    and every standing in other { one.has(standing) }
}

// Whatever the moves, the order in which level cards are listed changes no card's place or result.
pub proof fn listing_changes_no_result(
  one: [Standing],
  other: [Standing],
  moves: [Move],
  id: ProposalId,
  prizes: Prizes,
) {
  require rank_alike(one, other)
  claim Lineup(one, moves).places(id) == Lineup(other, moves).places(id)
  claim outcome_of(Lineup(one, moves), id, prizes) == outcome_of(Lineup(other, moves), id, prizes)

  boards_stay_alike(one, other, moves)
  same_places(Lineup(one, moves), Lineup(other, moves), id)
  same_outcomes(one, other, moves, prizes)
}
