// The order that the committee settles on: the computed ranking, and then the chair's moves.
import ./ballot { Ballot, ProposalId }
import ./ranking { Standing, has_place, honors_wins, is_alone_in_first, is_numbered, rank }
import ./tally { margin }

part proofs/leaving
part proofs/lineup
part proofs/listing

pub type Place = Int where it >= 1
pub type Reason = Text where not it.is_blank(), "can't be blank"

pub data Move { proposal: ProposalId, to: Place, reason: Reason }

// `rank` is the computed one. A card loses it once the chair has moved it, and so leaves any dead
// heat that it was in.
pub data Entry { id: ProposalId, rank: Int? }

// A proposal is `tied` if it's in a dead heat that has too few awards to go round.
pub type Outcome = wins | tied | loses

pub type Lineup { pub readonly entries: List<Entry> }
  // No card is on the board twice.
  claim @entries.all_distinct(entry => entry.id)

// The winner doesn't have to beat a proposal that no judge put in a tier, since nothing can.
pub spec fn beats_the_field(
  ballots: [Ballot],
  proposals: [ProposalId],
  winner: ProposalId,
) -> Bool {
  is_ranked(ballots, winner) and every rival in proposals {
    rival == winner or not is_ranked(ballots, rival) or margin(ballots, winner, rival) > 0
  }
}

// A proposal that no judge put in a tier gets no rank at all, and not the last one.
pub fn computed_ranking(ballots: [Ballot], proposals: [ProposalId]) -> List<Standing> {
  claim every id: ProposalId {
    has_place(result, id) == (proposals.has(id) and any ballot in ballots { ballot.ranks(id) })
  }

  claim is_numbered(result)
  claim if proposals.all_distinct(id => id) { honors_wins(ballots, result) }
  claim if proposals.all_distinct(id => id) { result.all_distinct(standing => standing.id) }
  claim every winner in proposals {
    if beats_the_field(ballots, proposals, winner) { is_alone_in_first(result, winner) }
  }

  rank(ballots, proposals.filter(proposal => is_ranked(ballots, proposal)))
}

fn is_ranked(ballots: [Ballot], proposal: ProposalId) -> Bool {
  ballots.any(ballot => ballot.ranks(proposal))
}

// Lets a claim speak of the board partway through the chair's moves.
pub spec fn entries_after(standings: [Standing], moves: [Move]) -> [Entry] {
  move = moves.last() else return standings.map(it => Entry { id: it.id, rank: it.rank })
  others = left_behind(entries_after(standings, moves[..moves.size - 1]), move.proposal, move.to)
  at = min(move.to - 1, others.size)
  others[..at] + [Entry { id: move.proposal, rank: none }] + others[at..]
}

// The board once a card has left it for the place `to`. The cards that still share its place hold
// that place's other positions, in the order that they had.
spec fn left_behind(entries: [Entry], proposal: ProposalId, to: Int) -> [Entry] {
  opaque

  from = entries.find_where(entry => entry.id == proposal) else return entries
  own = entries[from]
  exit = exit_of(entries, own, to) else from
  refilled(entries.without(exit), own, entries.without(from).filter(it => shares_place(it, own)))
}

// Of the positions of the card's place, this is the nearest to `to`, or the later of two that are.
spec fn is_exit(entries: [Entry], own: Entry, exit: Int, to: Int) -> Bool {
  distance = (exit + 1 - to).abs()
  0 <= exit < entries.size and shares_place(entries[exit], own) and every at, entry in entries {
    if shares_place(entry, own) {
      distance < (at + 1 - to).abs() or (distance == (at + 1 - to).abs() and at <= exit)
    }
  }
}

spec fn exit_of(entries: [Entry], own: Entry, to: Int) -> Int? {
  claim if result is some(exit) {
    is_exit(entries, own, exit, to)
  } else {
    every entry in entries { not shares_place(entry, own) }
  }

  last = entries.last() else return none
  earlier = exit_of(entries[..entries.size - 1], own, to)
  is_farther = earlier is some(at) and (at + 1 - to).abs() < (entries.size - to).abs()
  if is_farther or not shares_place(last, own) { earlier } else { entries.size - 1 }
}

// Puts the cards, in order, in the positions of the place that `own` has left.
spec fn refilled(entries: [Entry], own: Entry, cards: [Entry]) -> [Entry] {
  claim result.size == entries.size

  last = entries.last() else return []
  earlier = entries[..entries.size - 1]
  card = cards.get(earlier.count(entry => shares_place(entry, own))) else last
  refilled(earlier, own, cards) + [if shares_place(last, own) { card } else { last }]
}

pub spec fn Lineup.shows(self, proposal: ProposalId) -> Bool {
  any entry in @entries { entry.id == proposal }
}

pub fn Lineup.new(standings: [Standing], moves: [Move]) -> Lineup {
  proved require standings.all_distinct(standing => standing.id)

  // Until the chair moves a card, the board is the computed ranking.
  claim if moves.is_empty() {
    result.entries.size == standings.size
      and every at, entry in result.entries { entry.id == standings[at].id }
  }

  claim result.entries == entries_after(standings, moves)

  // No move loses a card.
  claim every id: ProposalId {
    result.shows(id) == (has_place(standings, id) or any move in moves { move.proposal == id })
  }

  var lineup = Lineup { entries: standings.map(it => Entry { id: it.id, rank: it.rank }) }
  for at, move in moves {
    invariant lineup.entries == entries_after(standings, moves[..at])

    lineup.move(move.proposal, move.to)
  }

  lineup
}

spec fn keeps_order(before: [Entry], after: [Entry], own: Entry) -> Bool {
  after.filter(it => shares_place(it, own)) == before.filter(it => shares_place(it, own))
    and after.filter(it => not shares_place(it, own))
      == before.filter(it => not shares_place(it, own))
}

pub fn Lineup.move(edit self, proposal: ProposalId, to: Place) {
  // The card lands where the chair put it, and the others close up as it leaves.
  spec others = left_behind(old @entries, proposal, to)
  spec at = min(to - 1, others.size)
  claim @entries == others[..at] + [Entry { id: proposal, rank: none }] + others[at..]

  // No other card comes or goes.
  claim every id: ProposalId { @shows(id) == (id == proposal or (old self).shows(id)) }

  // The cards that were level with it keep their order, and so do the rest.
  claim if (old @entries).find_where(entry => entry.id == proposal) is some(from) {
    keeps_order((old @entries).without(from), @entries.without(at), (old @entries)[from])
  }

  proof only_the_card_leaves(@entries, proposal, to)
  @entries = @others(proposal, to)
  @entries.insert(min(to - 1, @entries.size), Entry { id: proposal, rank: none })
}

// Returns the other cards, once this one has left for the place `to`. Level cards are listed in the
// order that they were entered, which mustn't decide anything. So the position that a card frees
// follows from where it's going, and not from where it was listed.
fn Lineup.others(self, proposal: ProposalId, to: Place) -> List<Entry> {
  claim result == left_behind(@entries, proposal, to)
  claim never panics

  from = @entries.find_where(entry => entry.id == proposal) else return @entries
  own = @entries[from]
  exit = @nearest_position(own, to)
  staying = (@entries[..from] + @entries[from + 1..]).filter(entry => entry.is_level_with(own))
  proof leaves_from(@entries, from, exit, to)
  proof filter_same(
    @entries.without(from),
    it => it.is_level_with(own),
    it => shares_place(it, own),
  )
  refill(@entries[..exit] + @entries[exit + 1..], own, staying)
}

fn refill(entries: [Entry], own: Entry, cards: [Entry]) -> List<Entry> {
  proved require cards.size == entries.count(entry => shares_place(entry, own))
  claim result == refilled(entries, own, cards)
  claim never panics

  var filled = List<Entry>(), next = 0
  for at, entry in entries {
    invariant next == entries[..at].count(it => shares_place(it, own))

    if entry.is_level_with(own) {
      filled.push(cards[next])
      next += 1
    } else {
      filled.push(entry)
    }
  }

  filled
}

fn Lineup.nearest_position(self, own: Entry, to: Place) -> Int {
  proved require @entries.has(own)
  claim is_exit(@entries, own, result, to)
  claim never panics

  positions = List.filled_by(@entries.size, at => at).filter(at => @entries[at].is_level_with(own))
  positions.min_by(at => ((at + 1 - to).abs(), -at)) else panic("the card is on the board")
}

pub fn Lineup.with_move(self, proposal: ProposalId, to: Place) -> Lineup {
  // A card that the chair has just placed shares that place with nobody.
  claim if to <= @entries.size { result.places(proposal) == some((Int(to), Int(to))) }

  var moved = copy self
  moved.move(proposal, to)
  moved
}

// Returns the first and last places that a proposal shares. They differ only in a dead heat.
pub fn Lineup.places(self, proposal: ProposalId) -> (Int, Int)? {
  claim (result is not none) == @shows(proposal)
  claim every at, entry in @entries {
    if entry.id == proposal { result is some((first, last)) and first <= at + 1 <= last }
  }

  own = try @entries.first_where(entry => entry.id == proposal)
  first = try @entries.find_where(entry => entry.is_level_with(own))
  last = try @entries.find_last_where(entry => entry.is_level_with(own))
  (first + 1, last + 1)
}

fn Entry.is_level_with(self, other: Entry) -> Bool {
  @id == other.id or (@rank is not none and @rank == other.rank)
}

// A card wins if it's above the line along with all that share its computed rank, and loses if none
// of them is.
pub spec fn outcome_in(entries: [Entry], proposal: ProposalId, awards: Int) -> Outcome {
  opaque

  own = entries.first_where(entry => entry.id == proposal) else return :loses
  is_above = any at, entry in entries { at < awards and shares_place(entry, own) }
  is_below = any at, entry in entries { at >= awards and shares_place(entry, own) }
  if not is_above { :loses } else if is_below { :tied } else { :wins }
}

spec fn shares_place(one: Entry, other: Entry) -> Bool {
  one.id == other.id or (one.rank is some(shared) and other.rank == shared)
}

pub fn Lineup.outcome(self, proposal: ProposalId, awards: Int) -> Outcome {
  claim result == outcome_in(@entries, proposal, awards)

  // Nothing below the line wins, so there are never more winners than awards.
  claim every at, entry in @entries {
    if entry.id == proposal and at >= awards { result != :wins }
  }

  claim every at, entry in @entries {
    if entry.id == proposal and at < awards { result != :loses }
  }

  (first, last) = @places(proposal) else return :loses
  if last <= awards { :wins } else if first <= awards { :tied } else { :loses }
}

// Lists the proposals whose outcome a move would change, each with its new one.
pub fn Lineup.changes_if_moved(
  self,
  proposal: ProposalId,
  to: Place,
  awards: Int,
) -> List<(ProposalId, Outcome)> {
  // The chair is warned of every change, and of none that wouldn't happen.
  spec after = @with_move(proposal, to)
  claim every id: ProposalId {
    every outcome: Outcome {
      result.has((id, outcome))
        == (outcome == after.outcome(id, awards) and outcome != @outcome(id, awards))
    }
  }

  moved = @with_move(proposal, to)
  outcomes = moved.entries.map(entry => (entry.id, moved.outcome(entry.id, awards)))
  outcomes.filter(((id, outcome)) => outcome != @outcome(id, awards))
}

// Each of these moves leaves its own card's outcome as it was just before.
pub spec fn only_reorder(standings: [Standing], moves: [Move], awards: Int) -> Bool {
  every at, move in moves {
    every before: Lineup {
      every after: Lineup {
        if before.entries == entries_after(standings, moves[..at])
            and after.entries == entries_after(standings, moves[..at + 1]) {
          after.outcome(move.proposal, awards) == before.outcome(move.proposal, awards)
        }
      }
    }
  }
}

// After the earlier moves, this one changes its own card's outcome.
spec fn decides(standings: [Standing], earlier: [Move], move: Move, awards: Int) -> Bool {
  outcome_in(entries_after(standings, earlier + [move]), move.proposal, awards)
    != outcome_in(entries_after(standings, earlier), move.proposal, awards)
}

// These are the moves that a recount has to make again.
pub spec fn moves_kept(
  full: [Standing],
  partial: [Standing],
  moves: [Move],
  awards: Int,
) -> [Move] {
  move = moves.last() else return []
  earlier = moves[..moves.size - 1]
  kept = moves_kept(full, partial, earlier, awards)
  is_left_out = not decides(full, earlier, move, awards) and decides(partial, kept, move, awards)
  if is_left_out { kept } else { kept + [move] }
}

// Makes the chair's moves again in a recount. `full` is the ranking from all the ballots, and
// `partial` is the recount's. A move that decides on the board is always made, but one that only
// reorders the board is left out if it would decide here.
pub fn recount(full: [Standing], partial: [Standing], moves: [Move], awards: Int) -> Lineup {
  proved require full.all_distinct(it => it.id) and partial.all_distinct(it => it.id)
  claim result.entries == entries_after(partial, moves_kept(full, partial, moves, awards))
  claim if full == partial { result.entries == entries_after(full, moves) }
  claim if only_reorder(full, moves, awards) {
    every id: ProposalId {
      result.outcome(id, awards) == Lineup(partial, []).outcome(id, awards)
    }
  }

  var board = Lineup(full, []), recounted = Lineup(partial, [])
  spec unmoved = recounted
  for at, move in moves {
    invariant board.entries == entries_after(full, moves[..at])
    invariant recounted.entries
      == entries_after(partial, moves_kept(full, partial, moves[..at], awards))
    invariant if full == partial { recounted == board }
    invariant if only_reorder(full, moves, awards) {
      every id: ProposalId { recounted.outcome(id, awards) == unmoved.outcome(id, awards) }
    }

    if board.is_decided_by(move, awards) or not recounted.is_decided_by(move, awards) {
      spec before = recounted
      recounted.move(move.proposal, move.to)
      proof reordering_changes_no_outcome(before, recounted, move, awards)
    }

    spec earlier = board
    board.move(move.proposal, move.to)

    // So if every move only reorders, any that was just made left its own card's outcome alone.
    prove board.entries == entries_after(full, moves[..at + 1])
    prove if only_reorder(full, moves, awards) {
      board.outcome(move.proposal, awards) == earlier.outcome(move.proposal, awards)
    }
  }

  recounted
}

// A move decides if it changes its own card's outcome, as leaving a dead heat for an award does.
fn Lineup.is_decided_by(self, move: Move, awards: Int) -> Bool {
  moved = @with_move(move.proposal, move.to)
  moved.outcome(move.proposal, awards) != @outcome(move.proposal, awards)
}

// `decided` is the outcome that the move gave its card, or none if the move only reorders.
pub data Ruling { move: Move, decided: Outcome? }

pub fn rulings_of(standings: [Standing], moves: [Move], awards: Int) -> List<Ruling> {
  proved require standings.all_distinct(standing => standing.id)
  claim result.map(ruling => ruling.move) == moves

  // A move decides here just if it's one that every recount has to make again.
  claim every at, ruling in result {
    ruling.decided
      == if decides(standings, moves[..at], moves[at], awards) {
        some(outcome_in(entries_after(standings, moves[..at + 1]), moves[at].proposal, awards))
      } else {
        none
      }
  }

  var board = Lineup(standings, []), rulings = List<Ruling>()
  for at, move in moves {
    invariant board.entries == entries_after(standings, moves[..at])
    invariant rulings.map(ruling => ruling.move) == moves[..at]

    is_deciding = board.is_decided_by(move, awards)
    board.move(move.proposal, move.to)
    decided = if is_deciding { board.outcome(move.proposal, awards) } else { none }
    rulings.push(Ruling { move, decided })
  }

  rulings
}

// The two rankings differ only in the order in which level cards are listed.
pub spec fn rank_alike(one: [Standing], other: [Standing]) -> Bool {
  one.size == other.size
    and one.all_distinct(standing => standing.id)
    and other.all_distinct(standing => standing.id)
    and (every at, standing in one { other.has(standing) and other[at].rank == standing.rank })
    and every standing in other { one.has(standing) }
}

// Whatever the moves, the order in which level cards are listed changes no card's place or result.
pub proof fn listing_changes_no_result(
  one: [Standing],
  other: [Standing],
  moves: [Move],
  id: ProposalId,
  awards: Int,
) {
  require rank_alike(one, other)
  claim Lineup(one, moves).places(id) == Lineup(other, moves).places(id)
  claim Lineup(one, moves).outcome(id, awards) == Lineup(other, moves).outcome(id, awards)

  boards_stay_alike(one, other, moves)
  same_places(Lineup(one, moves), Lineup(other, moves), id)
}

// Nor does it change any card's result in a recount.
pub proof fn listing_changes_no_recount(
  full: [Standing],
  other_full: [Standing],
  partial: [Standing],
  other_partial: [Standing],
  moves: [Move],
  id: ProposalId,
  awards: Int,
) {
  require rank_alike(full, other_full) and rank_alike(partial, other_partial)
  claim recount(full, partial, moves, awards).outcome(id, awards)
    == recount(other_full, other_partial, moves, awards).outcome(id, awards)

  same_moves_kept(full, other_full, partial, other_partial, moves, awards)
  same_outcomes(partial, other_partial, moves_kept(full, partial, moves, awards), id, awards)
}
