// All that a committee has entered. Everything else on the page is worked out from this.
import json { Json }
import unicode
import ./ballot { Ballot, Mark, ProposalId }
import ./budget { Budget }
import ./lineup { Move, Place, Reason }
import ./money { Amount }
import ./outcomes { Prizes }
import ./readers { eligible, is_eligible }

pub type JudgeId = distinct Int
pub type Name = Text where not it.is_blank(), "can't be blank"
pub type Awards = Int where it >= 1, "There has to be at least one award."
pub type ReadersNeeded = Int where it >= 1, "At least one reader is needed."

// The ballots can change only in the first stage, and are counted only in the second.
pub type Stage = ranking | discussion

pub data Proposal { title: Name, detail: Text = "", amount: Amount? = none }

pub data Offer { amount: Amount, reason: Reason }

pub type Judge {
  pub readonly name: Name,
  pub readonly is_handed_in: Bool = false,
  ballot: Ballot = Ballot {},
}

pub type Panel {
  // Tells this panel from any other, so that it can't be given another's ballots.
  pub readonly id: Text,
  pub readonly title: Text = "",
  pub readonly awards: Awards = 3,
  // A budget replaces the number of awards. The cut-off and the offers do nothing without one.
  pub readonly budget: Amount? = none,
  pub readonly cutoff: Place? = none,
  pub readonly readers_needed: ReadersNeeded = 1,
  pub readonly stage: Stage = :ranking,
  pub readonly proposals: Map<ProposalId, Proposal>,
  pub readonly judges: Map<JudgeId, Judge>,
  pub readonly moves: List<Move> = [],
  pub readonly offers: Map<ProposalId, Offer> = Map(),
  next_id: Int = 1,
}
  // An id is never used again, so a new proposal can't inherit the marks of one that was removed.
  claim every id, _ in @proposals { Int(id) < @next_id }
  claim every id, _ in @judges { Int(id) < @next_id }
  claim every method { @next_id >= old @next_id }
  claim @stage == :discussion or @moves.is_empty()
  claim every move in @moves { @proposals.has(move.proposal) }
  // A discussion can't have a budget while an amount is missing.
  claim if @stage == :discussion and @budget is not none {
    every _, proposal in @proposals { proposal.amount is not none }
  }
  // An offer is for less than its card asked.
  claim @stage == :discussion or @offers.is_empty()
  claim every id, offer in @offers {
    @proposals.get(id)?.amount is some(asked) and offer.amount < asked
  }
  // Nothing that's done during the discussion changes a ballot.
  claim every method {
    if old @stage == :discussion { identical(@judges, old @judges) }
  }
  // Nor does it change what the judges were asked to rank.
  claim every method {
    if old @stage == :discussion { identical(@proposals, old @proposals) }
  }
  // No move outlasts its card's leaving the computed ranking. So a card that's out of it has a
  // place only if the chair gave it one while it was.
  claim every method {
    every move in @moves {
      is_eligible(self, move.proposal) or not is_eligible(old self, move.proposal)
    }
  }

pub Judge is Json
pub Panel is Json

pub fn Panel.new(id: Str) -> Panel { Panel { id, proposals: Map(), judges: Map() } }

pub fn Panel.set_title(edit self, title: Str) {
  claim @title == title and identical(self, Panel { ..old self, title: @title })

  @title = title
}

pub fn Panel.set_awards(edit self, awards: Awards) {
  claim identical(self, Panel { ..old self, awards })

  @awards = awards
}

// Returns the proposals as the judges see them, which is with their amounts only if there's a
// budget.
pub fn Panel.ballot_cards(self) -> Map<ProposalId, Proposal> {
  var cards = @proposals
  if @budget is none {
    for _, edit card in cards { card.amount = none }
  }

  cards
}

// Names the proposals that have no amount.
pub fn Panel.unpriced(self) -> List<Name> {
  claim result.is_empty() == every _, proposal in @proposals { proposal.amount is not none }
  claim every title: Name {
    result.has(title)
      == any _, proposal in @proposals { proposal.title == title and proposal.amount is none }
  }

  @proposals.values().filter(proposal => proposal.amount is none).map(proposal => proposal.title)
}

// Returns false if the discussion has begun, and an amount is missing.
pub fn Panel.set_budget(edit self, budget: Amount?) -> Bool {
  claim result == (budget is none or @stage == :ranking or @unpriced().is_empty())
  claim identical(self, Panel { ..old self, budget: if result { budget } else { old @budget } })

  if budget is not none and @stage == :discussion and not @unpriced().is_empty() { return false }
  @budget = budget
  true
}

pub fn Panel.set_cutoff(edit self, cutoff: Place?) {
  claim identical(self, Panel { ..old self, cutoff })

  @cutoff = cutoff
}

spec fn Panel.would_unrank(self, card: ProposalId, readers_needed: ReadersNeeded) -> Bool {
  is_eligible(self, card) and not is_eligible(Panel { ..self, readers_needed }, card)
}

// Returns the moves of the cards that this number would take out of the computed ranking.
pub fn Panel.moves_lost_at(self, readers_needed: ReadersNeeded) -> List<Move> {
  claim result == @moves.filter(move => @would_unrank(move.proposal, readers_needed))

  (before, after) = (eligible(self), eligible(Panel { ..self, readers_needed }))
  @moves.filter(move => before.has(move.proposal) and not after.has(move.proposal))
}

// Returns false if that would withdraw any more moves than the chair has agreed to.
pub fn Panel.set_readers_needed(
  edit self,
  readers_needed: ReadersNeeded,
  agreed: [Move] = [],
) -> Bool {
  spec losing = (old self).moves_lost_at(readers_needed)
  claim result == (losing.size <= agreed.size and every move in losing { agreed.has(move) })
  claim result or identical(self, old self)

  // No ballot changes, and the offers and the other cards' moves stay.
  claim if result {
    identical(self, Panel { ..old self, readers_needed, moves: @moves })
      and @moves
        == (old @moves).filter(move => not (old self).would_unrank(move.proposal, readers_needed))
  }

  lost = @moves_lost_at(readers_needed)
  if lost.size > agreed.size or not lost.all(move => agreed.has(move)) { return false }
  @moves.retain(move => not lost.has(move))
  @readers_needed = readers_needed
  true
}

pub fn Panel.prizes(self) -> Prizes {
  claim match result {
    :awards(count) => @budget is none and count == @awards
    :budget(budget) => budget.total == @budget and budget.cutoff == @cutoff
  }

  // An offer stands in for its card's amount.
  claim if result is :budget(budget) {
    every id: ProposalId {
      budget.amounts.get(id)
        == if @offers.get(id) is some(offer) {
          some(offer.amount)
        } else {
          @proposals.get(id)?.amount
        }
    }
  }

  total = @budget else return :awards(@awards)
  var amounts = Map<ProposalId, Amount>()
  for id, proposal in @proposals {
    if proposal.amount is some(asked) { amounts[id] = @offers.get(id)?.amount else asked }
  }

  :budget(Budget { total, cutoff: @cutoff, amounts })
}

pub fn Panel.skip_ids(edit self, count: Size) {
  claim identical(self, Panel { ..old self, next_id: @next_id })
  claim @next_id == old @next_id + count

  @next_id += count
}

pub fn is_same_name(one: Str, other: Str) -> Bool {
  unicode.name_key(one) == unicode.name_key(other)
}

// Returns none if the title is taken, or the discussion has begun.
pub fn Panel.add_proposal(edit self, proposal: Proposal) -> ProposalId? {
  claim identical(self, Panel { ..old self, proposals: @proposals, next_id: @next_id })
  claim if result is some(added) {
    @proposals.entry_list()
      == (old @proposals).entry_list() + [MapEntry { key: added, value: proposal }]
  } else {
    identical(self, old self)
  }

  claim (result is not none)
    == (@stage == :ranking
      and every _, other in old @proposals { not is_same_name(other.title, proposal.title) })

  is_taken = @proposals.any((_, other) => is_same_name(other.title, proposal.title))
  if @stage != :ranking or is_taken { return none }
  id = ProposalId(@next_id)
  @next_id += 1
  @proposals[id] = proposal
  id
}

// Returns false if nothing could be changed, as when another proposal has that title.
pub fn Panel.reword_proposal(edit self, id: ProposalId, proposal: Proposal) -> Bool {
  claim identical(self, Panel { ..old self, proposals: @proposals })
  claim every card: ProposalId {
    @proposals.get(card)
      == if result and card == id { some(proposal) } else { (old @proposals).get(card) }
  }

  claim result
    == (@stage == :ranking and @proposals.has(id) and every card, other in old @proposals {
      card == id or not is_same_name(other.title, proposal.title)
    })

  is_taken = @proposals.any(
    (other_id, other) => other_id != id and is_same_name(other.title, proposal.title)
  )
  if @stage != :ranking or is_taken or not @proposals.has(id) { return false }
  @proposals[id] = proposal
  true
}

pub spec fn Panel.differs_only_in_proposals(self, before: Panel) -> Bool {
  identical(self, Panel { ..before, proposals: @proposals })
}

// Changes only these proposals' amounts, and not even those once the discussion has begun.
pub fn Panel.set_amounts(edit self, ids: [ProposalId], amount: Amount?) {
  claim @differs_only_in_proposals(old self)
  claim @proposals.keys() == (old @proposals).keys()
  claim every id, before in old @proposals {
    @proposals.get(id)
      == if @stage == :ranking and ids.has(id) { Proposal { ..before, amount } } else { before }
  }

  if @stage != :ranking { return }
  for id, edit proposal in @proposals {
    if ids.has(id) { proposal.amount = amount }
  }
}

pub fn Panel.remove_proposal(edit self, id: ProposalId) {
  claim identical(self, Panel { ..old self, proposals: @proposals })
  claim if @stage == :ranking { not @proposals.has(id) }
  claim every other: ProposalId {
    other == id or @proposals.get(other) == (old @proposals).get(other)
  }

  if @stage == :ranking { @proposals.retain((other, _) => other != id) }
}

// Returns none if the name is taken, or the discussion has begun.
pub fn Panel.add_judge(edit self, name: Name) -> JudgeId? {
  claim identical(self, Panel { ..old self, judges: @judges, next_id: @next_id })

  // A new judge starts with a blank ballot, and takes nobody's seat.
  claim if result is some(added) {
    @judges.entry_list()
      == (old @judges).entry_list() + [MapEntry { key: added, value: Judge { name } }]
  } else {
    identical(self, old self)
  }

  claim (result is not none)
    == (@stage == :ranking and every _, judge in old @judges { not is_same_name(judge.name, name) })

  if @stage != :ranking or @judges.any((_, judge) => is_same_name(judge.name, name)) { return none }
  id = JudgeId(@next_id)
  @next_id += 1
  @judges[id] = Judge { name }
  id
}

pub fn Panel.remove_judge(edit self, id: JudgeId) {
  claim identical(self, Panel { ..old self, judges: @judges })
  claim if @stage == :ranking { not @judges.has(id) }
  claim every other: JudgeId {
    other == id or @judges.get(other) == (old @judges).get(other)
  }

  if @stage == :ranking { @judges.retain((other, _) => other != id) }
}

spec fn Panel.may_rank(self, id: JudgeId) -> Bool {
  @stage == :ranking and @judges.get(id)?.is_handed_in == false
}

// Nothing differs from before, except perhaps what this judge has entered.
spec fn Panel.differs_only_in(self, id: JudgeId, before: Panel) -> Bool {
  identical(self, Panel { ..before, judges: @judges })
    and @judges.keys() == before.judges.keys()
    and @judges.get(id)?.name == before.judges.get(id)?.name
    and every other, judge in before.judges { other == id or @judges.get(other) == judge }
}

// A judge's ballot can be looked at only while they're still filling it in.
pub fn Panel.open_ballot(self, id: JudgeId) -> Ballot? {
  claim result == if @may_rank(id) { @judges.get(id)?.ballot } else { none }

  judge = try @judges.get(id)
  if @stage == :ranking and not judge.is_handed_in { judge.ballot } else { none }
}

pub fn Panel.mark(edit self, id: JudgeId, proposal: ProposalId, mark: Mark) {
  // Only an open ballot changes, and no other judge's.
  claim if old @may_rank(id) { @differs_only_in(id, old self) } else { identical(self, old self) }

  // The card is where the judge put it, and their other cards are where they were.
  claim if old @open_ballot(id) is some(before) {
    @open_ballot(id) is some(after) and every card: ProposalId {
      after.mark(card) == if card == proposal { mark } else { before.mark(card) }
    }
  }

  if @stage != :ranking { return }
  if edit @judges.get(id) is some(judge) {
    if not judge.is_handed_in { judge.ballot.place(proposal, mark) }
  }
}

// Hands in a ballot from elsewhere, in place of whatever the judge has here.
pub fn Panel.replace_ballot(edit self, id: JudgeId, ballot: Ballot) {
  claim @differs_only_in(id, old self)

  // The ballot is stored just as it's given, and none of an earlier one is left.
  claim if @stage == :ranking and @judges.get(id) is some(judge) {
    judge.is_handed_in and judge.ballot == ballot
  }

  if @stage != :ranking { return }
  if edit @judges.get(id) is some(judge) {
    judge.ballot = ballot
    judge.is_handed_in = true
  }
}

// Hands in a ballot from elsewhere, unless its judge has placed a card here or has handed in.
pub fn Panel.add_ballot(edit self, id: JudgeId, ballot: Ballot) -> Bool {
  claim result
    == (old @open_ballot(id) is some(before)
      and every card, _ in @proposals { before.mark(card) == :unplaced })
  claim if result { @differs_only_in(id, old self) } else { identical(self, old self) }
  claim if result {
    @judges.get(id) is some(judge) and judge.is_handed_in and judge.ballot == ballot
  }

  begun = @open_ballot(id) else return false
  if @proposals.any((card, _) => begun.mark(card) != :unplaced) { return false }
  @replace_ballot(id, ballot)
  true
}

// Hands in the ballot that the judge has been filling in here.
pub fn Panel.hand_in(edit self, id: JudgeId) {
  claim @differs_only_in(id, old self) and not @may_rank(id)
  claim @judges.get(id)?.ballot == (old @judges).get(id)?.ballot

  if @stage != :ranking { return }
  if edit @judges.get(id) is some(judge) { judge.is_handed_in = true }
}

pub fn Panel.take_back(edit self, id: JudgeId) {
  claim @differs_only_in(id, old self)
  claim if @stage == :ranking { @open_ballot(id) == (old @judges).get(id)?.ballot }

  if @stage != :ranking { return }
  if edit @judges.get(id) is some(judge) { judge.is_handed_in = false }
}

pub fn Panel.cards_placed(self, judge: Judge) -> Int {
  @proposals.count((id, _) => judge.ballot.mark(id) != :unplaced)
}

pub fn Panel.handed_in(self) -> Int { @judges.count((_, judge) => judge.is_handed_in) }

// Returns the ballots that count, each with its judge's name.
pub fn Panel.counted_ballots(self) -> List<(Text, Ballot)> {
  // No result can be worked out while anyone may still be ranking.
  claim if @stage == :ranking { result.is_empty() }

  // After that, every ballot that was handed in counts once, under its judge's name.
  claim if @stage == :discussion {
    result.size == @judges.values().count(judge => judge.is_handed_in)
      and every _, judge in @judges {
        if judge.is_handed_in { result.has((judge.name, judge.ballot)) }
      }
  }

  // No other ballot counts.
  claim every (name, ballot) in result {
    any _, judge in @judges {
      judge.is_handed_in and judge.name == name and judge.ballot == ballot
    }
  }

  if @stage == :ranking { return [] }
  @judges.values().filter(judge => judge.is_handed_in).map(judge => (judge.name, judge.ballot))
}

pub fn Panel.begin_discussion(edit self) {
  claim identical(self, Panel { ..old self, stage: @stage })
  claim (@stage == :discussion)
    == (old @stage == :discussion
      or ((any _, judge in @judges { judge.is_handed_in }) and not @lacks_amounts()))

  if @handed_in() > 0 and not @lacks_amounts() { @stage = :discussion }
}

pub fn Panel.lacks_amounts(self) -> Bool {
  claim result
    == (@budget is not none and any _, proposal in @proposals { proposal.amount is none })

  @budget is not none and not @unpriced().is_empty()
}

// The chair's moves and offers answered a ranking that may now change, so they're withdrawn.
pub fn Panel.reopen_ballots(edit self) {
  claim identical(self, Panel { ..old self, stage: :ranking, moves: [], offers: @offers })
  claim @offers.is_empty()

  @moves.clear()
  @offers.clear()
  @stage = :ranking
}

pub fn Panel.add_move(edit self, move: Move) {
  claim identical(self, Panel { ..old self, moves: @moves })
  claim if @stage == :discussion and @proposals.has(move.proposal) { @moves == old @moves + [move] }
  claim if not @proposals.has(move.proposal) { @moves == old @moves }

  if @stage == :discussion and @proposals.has(move.proposal) { @moves.push(move) }
}

// The move is named as well as its position, in case another tab has changed the list meanwhile.
pub fn Panel.withdraw_move(edit self, at: Size, move: Move) {
  claim identical(self, Panel { ..old self, moves: @moves })

  // Just that one move goes, even if another is the same in every way.
  claim @moves == if (old @moves).get(at) == move { (old @moves).without(at) } else { old @moves }

  if @moves.get(at) == move { _ = @moves.remove(at) }
}

// Returns false unless there's a discussion with a budget, and the card asked for more than this.
pub fn Panel.make_offer(edit self, id: ProposalId, offer: Offer) -> Bool {
  claim identical(self, Panel { ..old self, offers: @offers })
  claim result
    == (@stage == :discussion
      and @budget is not none
      and @proposals.get(id)?.amount is some(asked)
      and offer.amount < asked)

  // It replaces this card's old offer, and no other's.
  claim every card: ProposalId {
    @offers.get(card) == if result and card == id { some(offer) } else { (old @offers).get(card) }
  }

  asked = @proposals.get(id)?.amount else return false
  if @stage != :discussion or @budget is none or offer.amount >= asked { return false }
  @offers[id] = offer
  true
}

// The offer is named as well as its card, in case another tab has replaced it meanwhile.
pub fn Panel.withdraw_offer(edit self, id: ProposalId, offer: Offer) {
  claim identical(self, Panel { ..old self, offers: @offers })
  claim every card: ProposalId {
    spec before = (old @offers).get(card)
    @offers.get(card) == if card == id and before == offer { none } else { before }
  }

  @offers.retain((card, made) => card != id or made != offer)
}
