// What the combined board shows: the order, and where the judges disagree.
import ./ballot { Ballot, ProposalId, Tier }
import ./budget { Share }
import ./circles { Circle, find_circles }
import ./leader { beats_every_rival, beats_every_rival_if_any }
import ./lineup { Lineup, entries_after }
import ./outcomes {
  Outcome, Outcomes, Prizes, outcome_in, outcome_of, outcomes_of, share_in, shares_of,
}
import ./panel { Panel }
import ./ranking { Standing, computed_ranking, honors_wins, is_alone_in_first }
import ./readers {
  beats_those_left, circles_have_enough_readers, eligible, has_enough_readers, is_eligible,
  one_reader_holds_none_back,
}
import ./rulings { Ruling, rulings_of }
import ./tally { Score, head_to_head }

pub data Results {
  ballots: List<Ballot>,
  prizes: Prizes,
  standings: List<Standing>,
  lineup: Lineup,
  outcomes: Outcomes,
  // This is empty if there's no budget.
  shares: Map<ProposalId, Share>,
  rulings: List<Ruling>,
  circles: List<Circle>,
  // These are the proposals that aren't eligible, and that the chair hasn't placed.
  unranked: List<ProposalId>,
}

spec fn was_placed(panel: Panel, proposal: ProposalId) -> Bool {
  panel.moves.any(move => move.proposal == proposal) or is_eligible(panel, proposal)
}

pub fn Results.new(panel: Panel) -> Results {
  // The computed ranking comes from the counted ballots, and no move by the chair upsets its first
  // place.
  claim identical(result.ballots, panel.counted_ballots().map(((_, ballot)) => ballot))
  claim every winner in eligible(panel) {
    if beats_every_rival_if_any(result.ballots, eligible(panel), winner) {
      is_alone_in_first(result.standings, winner)
    }
  }

  // The readers needed never keep a proposal that beats every other from coming first.
  claim every winner in panel.proposals.keys() {
    if beats_every_rival(result.ballots, panel.proposals.keys(), winner) {
      is_alone_in_first(result.standings, winner)
    }
  }

  claim honors_wins(result.ballots, result.standings)

  // The board is the ranking of the eligible proposals, with all of the chair's moves made in
  // order.
  claim result.standings == computed_ranking(result.ballots, eligible(panel))
  claim result.lineup.entries == entries_after(result.standings, panel.moves)
  claim identical(result.prizes, panel.prizes())
  claim every id: ProposalId {
    result.outcome(id) == outcome_in(result.lineup.entries, id, panel.prizes())
  }

  claim result.rulings == rulings_of(result.standings, panel.moves, panel.prizes())

  claim if panel.prizes() is :budget(budget) {
    every id: ProposalId {
      result.share(id) == share_in(result.lineup.entries, id, budget)
    }
  }

  // The awards fit the budget. A winner gets its offer, or else what it asked, and no other card
  // gets anything.
  claim if panel.budget is some(total) {
    result.awarded() <= total and every id, proposal in panel.proposals {
      spec due = if panel.offers.get(id) is some(offer) {
        some(offer.amount)
      } else {
        proposal.amount
      }

      if result.outcome(id) == :wins {
        due is some(amount) and result.share(id).award() == amount
      } else {
        result.share(id).award() == 0
      }
    }
  }

  // A proposal is on the board if it's eligible or the chair placed it, and is otherwise unranked.
  claim every id: ProposalId {
    result.lineup.shows(id) == (panel.proposals.has(id) and was_placed(panel, id))
  }

  claim result.unranked == panel.proposals.keys().filter(id => not result.lineup.shows(id))

  // A card that too few judges read can't win, or be given money, unless it beats every rival or
  // the chair has moved it.
  claim every id: ProposalId {
    if not is_eligible(panel, id) and not panel.moves.any(move => move.proposal == id) {
      result.outcome(id) == :loses and result.share(id).award() == 0
    }
  }

  // Even then, it's in no circle.
  claim every circle in result.circles {
    every link in circle.links { has_enough_readers(panel, link.winner) }
  }

  // With one reader needed, no proposal is held back from the ranking.
  claim if computed_ranking(result.ballots, panel.proposals.keys()) returns of_all {
    panel.readers_needed > 1 or result.standings == of_all
  }

  claim result.circles == find_circles(result.ballots, result.standings)
  claim never panics
  claim terminates

  ballots = panel.counted_ballots().map(((_, ballot)) => ballot)
  standings = computed_ranking(ballots, eligible(panel))
  proof one_reader_holds_none_back(panel, ballots)
  prove every winner in panel.proposals.keys() {
    if beats_every_rival(ballots, panel.proposals.keys(), winner) {
      is_alone_in_first(standings, winner)
    }
  } by {
    beats_those_left(panel, ballots, winner)
  }

  lineup = Lineup(standings, panel.moves)
  prizes = panel.prizes()
  outcomes = outcomes_of(lineup, prizes)
  shares = if prizes is :budget(budget) {
    shares_of(lineup, budget)
  } else {
    Map<ProposalId, Share>()
  }

  rulings = rulings_of(standings, panel.moves, prizes)
  circles = find_circles(ballots, standings)
  prove every circle in circles {
    every link in circle.links { has_enough_readers(panel, link.winner) }
  } by {
    circles_have_enough_readers(panel, ballots, circle)
  }

  unranked = panel.proposals.keys().filter(id => lineup.places(id) is none)
  Results { ballots, prizes, standings, lineup, outcomes, shares, rulings, circles, unranked }
}

pub fn Results.outcome(self, id: ProposalId) -> Outcome { @outcomes.of(id) }

pub fn Results.share(self, id: ProposalId) -> Share { @shares.get(id) else :unreached }

pub fn Results.awarded(self) -> Int { @shares.values().sum(share => Int(share.award())) }

pub fn Results.is_chairs_decision(self, panel: Panel, id: ProposalId) -> Bool {
  @was_decided_by_its_move(id) or @needs_its_offer(panel, id)
}

// The card's latest move that changed its own outcome gave it the one that it has now.
fn Results.was_decided_by_its_move(self, id: ProposalId) -> Bool {
  latest = @rulings.last_where(ruling => ruling.move.proposal == id and ruling.gave is not none)
  latest?.gave == @outcome(id)
}

// The card wins, and wouldn't if it alone had to be given all that it asked.
fn Results.needs_its_offer(self, panel: Panel, id: ProposalId) -> Bool {
  :budget(budget) = @prizes else return false
  if not panel.offers.has(id) or @outcome(id) != :wins { return false }
  asked = panel.proposals.get(id)?.amount else panic("an offer is for less than was asked")
  outcome_of(@lineup, id, :budget(budget.with_amount(id, asked))) != :wins
}

pub fn Results.computed_rank(self, id: ProposalId) -> Int? {
  @standings.first_where(standing => standing.id == id)?.rank
}

// Returns a proposal's score against each of the others on the board, in order.
pub fn Results.scores_of(self, id: ProposalId) -> List<(ProposalId, Score)> {
  rivals = @lineup.entries.filter(entry => entry.id != id)
  rivals.map(rival => (rival.id, head_to_head(@ballots, id, rival.id)))
}

// `upper` is the one that's higher on the board, and the score is from its side.
pub data CloseCall { upper: ProposalId, lower: ProposalId, score: Score }

// Nearly every card is close to its neighbors, so this lists only the pairs with an award at stake.
// The winners' line runs between such a pair, or through a dead heat that one of them is in.
pub fn Results.close_calls(self) -> List<CloseCall> {
  order = @lineup.entries.map(entry => (entry.id, @outcome(entry.id)))
  var calls = List<CloseCall>()
  for at, (upper, upper_outcome) in order {
    for (lower, lower_outcome) in order[at + 1..] {
      if upper_outcome == lower_outcome and upper_outcome != :tied { continue }
      score = head_to_head(@ballots, upper, lower)
      if score.is_close() { calls.push(CloseCall { upper, lower, score }) }
    }
  }

  calls
}

// How many judges put a proposal in each tier, from the strongest down, and how many put it in
// none.
pub data Spread { tiers: List<Int>, skips: Int }

pub fn Results.spread(self, id: ProposalId) -> Spread {
  // Each judge shows up once, so a skip isn't counted in any tier.
  claim result.tiers.size == 5 and result.tiers.sum() + result.skips == @ballots.size

  Spread {
    tiers: Tier.all.map(tier => @ballots.count(ballot => ballot.mark(id) == :ranked(tier))),
    skips: @ballots.count(ballot => not ballot.ranks(id)),
  }
}

// The judges are split if over a quarter of those who ranked it are on each side of the middle.
pub fn Spread.is_split(self) -> Bool {
  middle = Int(Tier.middling)
  smaller_side = min(@tiers[..middle].sum(), @tiers[middle + 1..].sum())
  smaller_side * 4 > @tiers.sum()
}
