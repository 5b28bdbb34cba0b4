// The order that the committee settles on, which is the computed ranking after the chair's moves.
import ./ballot { ProposalId }
import ./ranking { Standing, has_place }

part proofs/leaving

pub type Place = Int where it >= 1
pub type Reason = Text where not it.is_blank(), "can't be blank"

pub data Move { proposal: ProposalId, to: Place, reason: Reason }

// `rank` is the computed one. A card loses it once the chair has moved it, and so leaves any dead
// heat that it was in.
pub data Entry { id: ProposalId, rank: Int? }

pub type Lineup { pub readonly entries: List<Entry> }
  // No card is on the board twice.
  claim @entries.all_distinct(entry => entry.id)

// Lets a claim speak of the board partway through the chair's moves.
pub spec fn entries_after(standings: [Standing], moves: [Move]) -> [Entry] {
  move = moves.last() else return standings.map(it => Entry { id: it.id, rank: it.rank })
  others = left_behind(entries_after(standings, moves[..moves.size - 1]), move.proposal, move.to)
  at = min(move.to - 1, others.size)
  others[..at] + [Entry { id: move.proposal, rank: none }] + others[at..]
}

// The board once a card has left it for the place `to`. The cards that still share its place hold
// that place's other positions, in the order that they had.
internal spec fn left_behind(entries: [Entry], proposal: ProposalId, to: Int) -> [Entry] {
  opaque

  from = entries.find_where(entry => entry.id == proposal) else return entries
  own = entries[from]
  exit = exit_of(entries, own, to) else from
  refilled(entries.without(exit), own, entries.without(from).filter(it => shares_place(it, own)))
}

// Of the positions of the card's place, this is the nearest to `to`, or the later of two that are.
spec fn is_exit(entries: [Entry], own: Entry, exit: Int, to: Int) -> Bool {
  distance = (exit + 1 - to).abs()
  0 <= exit < entries.size and shares_place(entries[exit], own) and every at, entry in entries {
    if shares_place(entry, own) {
      distance < (at + 1 - to).abs() or (distance == (at + 1 - to).abs() and at <= exit)
    }
  }
}

internal spec fn exit_of(entries: [Entry], own: Entry, to: Int) -> Int? {
  claim if result is some(exit) {
    is_exit(entries, own, exit, to)
  } else {
    every entry in entries { not shares_place(entry, own) }
  }

  last = entries.last() else return none
  earlier = exit_of(entries[..entries.size - 1], own, to)
  is_farther = earlier is some(at) and (at + 1 - to).abs() < (entries.size - to).abs()
  if is_farther or not shares_place(last, own) { earlier } else { entries.size - 1 }
}

// Puts the cards, in order, in the positions of the place that `own` has left.
spec fn refilled(entries: [Entry], own: Entry, cards: [Entry]) -> [Entry] {
  claim result.size == entries.size

  last = entries.last() else return []
  earlier = entries[..entries.size - 1]
  card = cards.get(earlier.count(entry => shares_place(entry, own))) else last
  refilled(earlier, own, cards) + [if shares_place(last, own) { card } else { last }]
}

pub spec fn Lineup.shows(self, proposal: ProposalId) -> Bool {
  any entry in @entries { entry.id == proposal }
}

pub fn Lineup.new(standings: [Standing], moves: [Move]) -> Lineup {
  proved require standings.all_distinct(standing => standing.id)

  claim result.entries == entries_after(standings, moves)

  // No move loses a card.
  claim every id: ProposalId {
    result.shows(id) == (has_place(standings, id) or any move in moves { move.proposal == id })
  }

  var lineup = Lineup { entries: standings.map(it => Entry { id: it.id, rank: it.rank }) }
  for at, move in moves {
    invariant lineup.entries == entries_after(standings, moves[..at])

    lineup.move(move.proposal, move.to)
  }

  lineup
}

spec fn keeps_order(before: [Entry], after: [Entry], own: Entry) -> Bool {
  after.filter(it => shares_place(it, own)) == before.filter(it => shares_place(it, own))
    and after.filter(it => not shares_place(it, own))
      == before.filter(it => not shares_place(it, own))
}

pub fn Lineup.move(edit self, proposal: ProposalId, to: Place) {
  // The card lands where the chair put it, and the others close up as it leaves.
  spec others = left_behind(old @entries, proposal, to)
  spec at = min(to - 1, others.size)
  claim @entries == others[..at] + [Entry { id: proposal, rank: none }] + others[at..]

  // No other card comes or goes.
  claim every id: ProposalId { @shows(id) == (id == proposal or (old self).shows(id)) }

  // The cards that were level with it keep their order, and so do the rest.
  claim if (old @entries).find_where(entry => entry.id == proposal) is some(from) {
    keeps_order((old @entries).without(from), @entries.without(at), (old @entries)[from])
  }

  proof only_the_card_leaves(@entries, proposal, to)
  @entries = @others(proposal, to)
  @entries.insert(min(to - 1, @entries.size), Entry { id: proposal, rank: none })
}

// Returns the other cards, once this one has left for the place `to`. Level cards are listed in the
// order that they were entered, which mustn't decide anything. So the position that a card frees
// follows from where it's going, and not from where it was listed.
fn Lineup.others(self, proposal: ProposalId, to: Place) -> List<Entry> {
  claim result == left_behind(@entries, proposal, to)
  claim never panics

  from = @entries.find_where(entry => entry.id == proposal) else return @entries
  own = @entries[from]
  exit = @nearest_position(own, to)
  staying = (@entries[..from] + @entries[from + 1..]).filter(entry => entry.is_level_with(own))
  proof leaves_from(@entries, from, exit, to)
  proof filter_same(
    @entries.without(from),
    it => it.is_level_with(own),
    it => shares_place(it, own),
  )
  refill(@entries[..exit] + @entries[exit + 1..], own, staying)
}

fn refill(entries: [Entry], own: Entry, cards: [Entry]) -> List<Entry> {
  proved require cards.size == entries.count(entry => shares_place(entry, own))
  claim result == refilled(entries, own, cards)
  claim never panics

  var filled = List<Entry>(), next = 0
  for at, entry in entries {
    invariant next == entries[..at].count(it => shares_place(it, own))

    if entry.is_level_with(own) {
      filled.push(cards[next])
      next += 1
    } else {
      filled.push(entry)
    }
  }

  filled
}

fn Lineup.nearest_position(self, own: Entry, to: Place) -> Int {
  proved require @entries.has(own)
  claim is_exit(@entries, own, result, to)
  claim never panics

  positions = List.filled_by(@entries.size, at => at).filter(at => @entries[at].is_level_with(own))
  positions.min_by(at => ((at + 1 - to).abs(), -at)) else panic("the card is on the board")
}

pub fn Lineup.with_move(self, proposal: ProposalId, to: Place) -> Lineup {
  // A card that the chair has just placed shares that place with nobody.
  claim if to <= @entries.size { result.places(proposal) == some((Int(to), Int(to))) }

  var moved = copy self
  moved.move(proposal, to)
  moved
}

// Returns the first and last places that a proposal shares. They differ only in a dead heat.
pub fn Lineup.places(self, proposal: ProposalId) -> (Int, Int)? {
  claim (result is not none) == @shows(proposal)
  claim every at, entry in @entries {
    if entry.id == proposal { result is some((first, last)) and first <= at + 1 <= last }
  }

  own = try @entries.first_where(entry => entry.id == proposal)
  first = try @entries.find_where(entry => entry.is_level_with(own))
  last = try @entries.find_last_where(entry => entry.is_level_with(own))
  (first + 1, last + 1)
}

internal fn Entry.is_level_with(self, other: Entry) -> Bool {
  @id == other.id or (@rank is not none and @rank == other.rank)
}

internal spec fn shares_place(one: Entry, other: Entry) -> Bool {
  one.id == other.id or (one.rank is some(shared) and other.rank == shared)
}
