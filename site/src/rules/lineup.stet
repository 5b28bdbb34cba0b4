// The order that the committee settles on: the computed ranking, and then the chair's moves.
import ./ballot { ProposalId }
import ./budget { Budget, Seat, Share, order_changes_no_share, share_of, share_out }
import ./money { Amount }
import ./panel { Awards }
import ./ranking { Standing, has_place }

part proofs/leaving
part proofs/listing

pub type Place = Int where it >= 1
pub type Reason = Text where not it.is_blank(), "can't be blank"

pub data Move { proposal: ProposalId, to: Place, reason: Reason }

// `rank` is the computed one. A card loses it once the chair has moved it, and so leaves any dead
// heat that it was in.
pub data Entry { id: ProposalId, rank: Int? }

// What the panel has to give out.
pub type Prizes = awards(Awards) | budget(Budget)

// A proposal is `tied` if it's in a dead heat that has too few awards, or too little money, to go
// round.
pub type Outcome = wins | tied | loses

pub type Outcomes { on_board: Map<ProposalId, Outcome> }

pub fn Outcomes.of(self, id: ProposalId) -> Outcome { @on_board.get(id) else :loses }

pub type Lineup { pub readonly entries: List<Entry> }
  // No card is on the board twice.
  claim @entries.all_distinct(entry => entry.id)

// Lets a claim speak of the board partway through the chair's moves.
pub spec fn entries_after(standings: [Standing], moves: [Move]) -> [Entry] {
  move = moves.last() else return standings.map(it => Entry { id: it.id, rank: it.rank })
  others = left_behind(entries_after(standings, moves[..moves.size - 1]), move.proposal, move.to)
  at = min(move.to - 1, others.size)
  others[..at] + [Entry { id: move.proposal, rank: none }] + others[at..]
}

// The board once a card has left it for the place `to`. The cards that still share its place hold
// that place's other positions, in the order that they had.
internal spec fn left_behind(entries: [Entry], proposal: ProposalId, to: Int) -> [Entry] {
  opaque

  from = entries.find_where(entry => entry.id == proposal) else return entries
  own = entries[from]
  exit = exit_of(entries, own, to) else from
  refilled(entries.without(exit), own, entries.without(from).filter(it => shares_place(it, own)))
}

// Of the positions of the card's place, this is the nearest to `to`, or the later of two that are.
spec fn is_exit(entries: [Entry], own: Entry, exit: Int, to: Int) -> Bool {
  distance = (exit + 1 - to).abs()
  0 <= exit < entries.size and shares_place(entries[exit], own) and every at, entry in entries {
    if shares_place(entry, own) {
      distance < (at + 1 - to).abs() or (distance == (at + 1 - to).abs() and at <= exit)
    }
  }
}

internal spec fn exit_of(entries: [Entry], own: Entry, to: Int) -> Int? {
  claim if result is some(exit) {
    is_exit(entries, own, exit, to)
  } else {
    every entry in entries { not shares_place(entry, own) }
  }

  last = entries.last() else return none
  earlier = exit_of(entries[..entries.size - 1], own, to)
  is_farther = earlier is some(at) and (at + 1 - to).abs() < (entries.size - to).abs()
  if is_farther or not shares_place(last, own) { earlier } else { entries.size - 1 }
}

// Puts the cards, in order, in the positions of the place that `own` has left.
spec fn refilled(entries: [Entry], own: Entry, cards: [Entry]) -> [Entry] {
  claim result.size == entries.size

  last = entries.last() else return []
  earlier = entries[..entries.size - 1]
  card = cards.get(earlier.count(entry => shares_place(entry, own))) else last
  refilled(earlier, own, cards) + [if shares_place(last, own) { card } else { last }]
}

pub spec fn Lineup.shows(self, proposal: ProposalId) -> Bool {
  any entry in @entries { entry.id == proposal }
}

pub fn Lineup.new(standings: [Standing], moves: [Move]) -> Lineup {
  proved require standings.all_distinct(standing => standing.id)

  // Until the chair moves a card, the board is the computed ranking.
  claim if moves.is_empty() {
    result.entries.size == standings.size
      and every at, entry in result.entries { entry.id == standings[at].id }
  }

  claim result.entries == entries_after(standings, moves)

  // No move loses a card.
  claim every id: ProposalId {
    result.shows(id) == (has_place(standings, id) or any move in moves { move.proposal == id })
  }

  var lineup = Lineup { entries: standings.map(it => Entry { id: it.id, rank: it.rank }) }
  for at, move in moves {
    invariant lineup.entries == entries_after(standings, moves[..at])

    lineup.move(move.proposal, move.to)
  }

  lineup
}

spec fn keeps_order(before: [Entry], after: [Entry], own: Entry) -> Bool {
  after.filter(it => shares_place(it, own)) == before.filter(it => shares_place(it, own))
    and after.filter(it => not shares_place(it, own))
      == before.filter(it => not shares_place(it, own))
}

pub fn Lineup.move(edit self, proposal: ProposalId, to: Place) {
  // The card lands where the chair put it, and the others close up as it leaves.
  spec others = left_behind(old @entries, proposal, to)
  spec at = min(to - 1, others.size)
  claim @entries == others[..at] + [Entry { id: proposal, rank: none }] + others[at..]

  // No other card comes or goes.
  claim every id: ProposalId { @shows(id) == (id == proposal or (old self).shows(id)) }

  // The cards that were level with it keep their order, and so do the rest.
  claim if (old @entries).find_where(entry => entry.id == proposal) is some(from) {
    keeps_order((old @entries).without(from), @entries.without(at), (old @entries)[from])
  }

  proof only_the_card_leaves(@entries, proposal, to)
  @entries = @others(proposal, to)
  @entries.insert(min(to - 1, @entries.size), Entry { id: proposal, rank: none })
}

// Returns the other cards, once this one has left for the place `to`. Level cards are listed in the
// order that they were entered, which mustn't decide anything. So the position that a card frees
// follows from where it's going, and not from where it was listed.
fn Lineup.others(self, proposal: ProposalId, to: Place) -> List<Entry> {
  claim result == left_behind(@entries, proposal, to)
  claim never panics

  from = @entries.find_where(entry => entry.id == proposal) else return @entries
  own = @entries[from]
  exit = @nearest_position(own, to)
  staying = (@entries[..from] + @entries[from + 1..]).filter(entry => entry.is_level_with(own))
  proof leaves_from(@entries, from, exit, to)
  proof filter_same(
    @entries.without(from),
    it => it.is_level_with(own),
    it => shares_place(it, own),
  )
  refill(@entries[..exit] + @entries[exit + 1..], own, staying)
}

fn refill(entries: [Entry], own: Entry, cards: [Entry]) -> List<Entry> {
  proved require cards.size == entries.count(entry => shares_place(entry, own))
  claim result == refilled(entries, own, cards)
  claim never panics

  var filled = List<Entry>(), next = 0
  for at, entry in entries {
    invariant next == entries[..at].count(it => shares_place(it, own))

    if entry.is_level_with(own) {
      filled.push(cards[next])
      next += 1
    } else {
      filled.push(entry)
    }
  }

  filled
}

fn Lineup.nearest_position(self, own: Entry, to: Place) -> Int {
  proved require @entries.has(own)
  claim is_exit(@entries, own, result, to)
  claim never panics

  positions = List.filled_by(@entries.size, at => at).filter(at => @entries[at].is_level_with(own))
  positions.min_by(at => ((at + 1 - to).abs(), -at)) else panic("the card is on the board")
}

pub fn Lineup.with_move(self, proposal: ProposalId, to: Place) -> Lineup {
  // A card that the chair has just placed shares that place with nobody.
  claim if to <= @entries.size { result.places(proposal) == some((Int(to), Int(to))) }

  var moved = copy self
  moved.move(proposal, to)
  moved
}

// Returns the first and last places that a proposal shares. They differ only in a dead heat.
pub fn Lineup.places(self, proposal: ProposalId) -> (Int, Int)? {
  claim (result is not none) == @shows(proposal)
  claim every at, entry in @entries {
    if entry.id == proposal { result is some((first, last)) and first <= at + 1 <= last }
  }

  own = try @entries.first_where(entry => entry.id == proposal)
  first = try @entries.find_where(entry => entry.is_level_with(own))
  last = try @entries.find_last_where(entry => entry.is_level_with(own))
  (first + 1, last + 1)
}

internal fn Entry.is_level_with(self, other: Entry) -> Bool {
  @id == other.id or (@rank is not none and @rank == other.rank)
}

// A card wins if it's above the line along with all that share its computed rank, and loses if none
// of them is.
pub spec fn outcome_by_line(entries: [Entry], proposal: ProposalId, awards: Int) -> Outcome {
  opaque

  own = entries.first_where(entry => entry.id == proposal) else return :loses
  is_above = any at, entry in entries { at < awards and shares_place(entry, own) }
  is_below = any at, entry in entries { at >= awards and shares_place(entry, own) }
  if not is_above { :loses } else if is_below { :tied } else { :wins }
}

internal spec fn shares_place(one: Entry, other: Entry) -> Bool {
  one.id == other.id or (one.rank is some(shared) and other.rank == shared)
}

pub fn Lineup.outcome(self, proposal: ProposalId, awards: Int) -> Outcome {
  claim result == outcome_by_line(@entries, proposal, awards)

  // Nothing below the line wins, so there are never more winners than awards.
  claim every at, entry in @entries {
    if entry.id == proposal and at >= awards { result != :wins }
  }

  claim every at, entry in @entries {
    if entry.id == proposal and at < awards { result != :loses }
  }

  (first, last) = @places(proposal) else return :loses
  if last <= awards { :wins } else if first <= awards { :tied } else { :loses }
}

// A card's place number is the first position of the place that it's in. Only a claim's board can
// be too long for a Size.
pub spec fn seat_in(entries: [Entry], own: Entry) -> Seat {
  first = entries.find_where(entry => shares_place(entry, own)) else 0
  Seat { id: own.id, place: Size.of(first + 1) else 0 }
}

pub spec fn share_in(entries: [Entry], proposal: ProposalId, budget: Budget) -> Share {
  opaque

  claim if result is :awarded(amount) { budget.amounts.get(proposal) == amount }

  own = entries.first_where(entry => entry.id == proposal) else return :unreached
  share_of(entries.map(entry => seat_in(entries, entry)), budget, seat_in(entries, own))
}

// Returns the share of each card on the board.
pub fn Lineup.shares(self, budget: Budget) -> Map<ProposalId, Share> {
  claim result.keys() == @entries.map(entry => entry.id)
  claim every id: ProposalId {
    (result.get(id) else :unreached) == share_in(@entries, id, budget)
  }

  claim result.values().sum(share => Int(share.award())) <= budget.total

  seats = @entries.map(own => Seat { id: own.id, place: @place_number(own) })
  shares = share_out(seats, budget)
  Map.of(List.filled_by(seats.size, at => (seats[at].id, shares[at])), pair => pair)
}

fn Lineup.place_number(self, own: Entry) -> Int {
  proved require @entries.has(own)
  claim result == seat_in(@entries, own).place and 1 <= result <= @entries.size

  (@entries.find_where(entry => entry.is_level_with(own)) else panic("the card is on the board"))
    + 1
}

pub spec fn outcome_in(entries: [Entry], proposal: ProposalId, prizes: Prizes) -> Outcome {
  match prizes {
    :awards(count) => outcome_by_line(entries, proposal, count)
    :budget(budget) => share_in(entries, proposal, budget).outcome()
  }
}

pub fn Lineup.outcomes(self, prizes: Prizes) -> Outcomes {
  claim every id: ProposalId { result.of(id) == outcome_in(@entries, id, prizes) }

  // On the board or in any recount, the winners' amounts fit the budget.
  claim if prizes is :budget(budget) {
    @entries.sum(entry => if result.of(entry.id) == :wins {
      Int(budget.amounts.get(entry.id) else 0)
    } else {
      0
    }) <= budget.total
  }

  on_board = match prizes {
    :awards(count) => Map.of(@entries, entry => (entry.id, @outcome(entry.id, count)))
    :budget(budget) => {
      shares = @shares(budget)
      Map.of(@entries, entry => (entry.id, shares[entry.id].outcome()))
    }
  }

  Outcomes { on_board }
}

// Lists the cards whose outcome differs from what it was, each with its new one.
fn Lineup.changes_since(self, before: Outcomes, prizes: Prizes) -> List<(ProposalId, Outcome)> {
  claim every id: ProposalId {
    every outcome: Outcome {
      result.has((id, outcome))
        == (@shows(id) and outcome == outcome_in(@entries, id, prizes) and outcome != before.of(id))
    }
  }

  after = @outcomes(prizes)
  outcomes = @entries.map(entry => (entry.id, after.of(entry.id)))
  outcomes.filter(((id, outcome)) => outcome != before.of(id))
}

// Lists the proposals whose outcome a move would change, each with its new one.
pub fn Lineup.changes_if_moved(
  self,
  proposal: ProposalId,
  to: Place,
  prizes: Prizes,
) -> List<(ProposalId, Outcome)> {
  // The chair is warned of every change, and of none that wouldn't happen.
  spec after = @with_move(proposal, to)
  claim every id: ProposalId {
    every outcome: Outcome {
      result.has((id, outcome))
        == (outcome == outcome_in(after.entries, id, prizes)
          and outcome != outcome_in(@entries, id, prizes))
    }
  }

  @with_move(proposal, to).changes_since(@outcomes(prizes), prizes)
}

// Lists the proposals whose outcome an offer would change, each with its new one.
pub fn Lineup.changes_if_offered(
  self,
  proposal: ProposalId,
  amount: Amount,
  budget: Budget,
) -> List<(ProposalId, Outcome)> {
  claim every id: ProposalId {
    every outcome: Outcome {
      result.has((id, outcome))
        == (outcome == share_in(@entries, id, budget.with_amount(proposal, amount)).outcome()
          and outcome != share_in(@entries, id, budget).outcome())
    }
  }

  @changes_since(@outcomes(:budget(budget)), :budget(budget.with_amount(proposal, amount)))
}

internal spec fn have_same_outcomes(one: [Entry], other: [Entry], prizes: Prizes) -> Bool {
  every id: ProposalId { outcome_in(one, id, prizes) == outcome_in(other, id, prizes) }
}

// For one card, this is quicker than `outcomes`.
pub fn Lineup.outcome_under(self, prizes: Prizes, proposal: ProposalId) -> Outcome {
  claim result == outcome_in(@entries, proposal, prizes)

  if prizes is :awards(count) { @outcome(proposal, count) } else { @outcomes(prizes).of(proposal) }
}

// The two rankings differ only in the order in which level cards are listed.
pub spec fn rank_alike(one: [Standing], other: [Standing]) -> Bool {
  one.size == other.size
    and one.all_distinct(standing => standing.id)
    and other.all_distinct(standing => standing.id)
    and (every at, standing in one { other.has(standing) and other[at].rank == standing.rank })
    and every standing in other { one.has(standing) }
}

// Whatever the moves, the order in which level cards are listed changes no card's place or result.
pub proof fn listing_changes_no_result(
  one: [Standing],
  other: [Standing],
  moves: [Move],
  id: ProposalId,
  prizes: Prizes,
) {
  require rank_alike(one, other)
  claim Lineup(one, moves).places(id) == Lineup(other, moves).places(id)
  claim Lineup(one, moves).outcome_under(prizes, id)
    == Lineup(other, moves).outcome_under(prizes, id)

  boards_stay_alike(one, other, moves)
  same_places(Lineup(one, moves), Lineup(other, moves), id)
  same_outcomes(one, other, moves, prizes)
}
