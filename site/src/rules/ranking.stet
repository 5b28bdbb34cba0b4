// The computed ranking, which follows the Split Cycle method.
//
// A win stands unless it's the weakest link of a circle, and a proposal is ranked below all that
// have a standing win over it. Where that leaves a choice, the better record of wins less losses
// goes first. Proposals that are level on that too share a rank.
import ./ballot { Ballot, ProposalId }
import ./chains {
  Chain, are_strongest, is_chain, is_square, leads_to, runs_between, strongest_chains,
}
import ./leader { beats_all_listed, beats_every_rival_if_any }
import ./readers { has_a_reader }
import ./tally { is_margin_table, margin, margin_table }

part proofs/ranking
part proofs/split_cycle

// Ranks run 1, 2, 2, 4 when there's a dead heat.
pub data Standing { id: ProposalId, rank: Int }

// `blockers` are the proposals that have a standing win over this one, and have no rank yet.
type Contender { id: ProposalId, record: Int, blockers: List<ProposalId> }

pub spec fn is_alone_in_first(standings: [Standing], winner: ProposalId) -> Bool {
  standings.size > 0
    and standings[0].rank == 1
    and every standing in standings { standing.rank > 1 or standing.id == winner }
}

pub spec fn has_place(standings: [Standing], proposal: ProposalId) -> Bool {
  any standing in standings { standing.id == proposal }
}

// Each rank is its place in the list, or is shared with the one before.
pub spec fn is_numbered(standings: [Standing]) -> Bool {
  every at, standing in standings {
    1 <= standing.rank <= at + 1
      and (standing.rank == at + 1 or standing.rank == standings[at - 1].rank)
  }
}

pub spec data Trail { cards: List<ProposalId> }

// The cards are ranked proposals, and each beats the next by at least `least` votes.
pub spec fn is_trail(
  ballots: [Ballot],
  standings: [Standing],
  cards: [ProposalId],
  from: ProposalId,
  to: ProposalId,
  least: Int,
) -> Bool {
  cards.size >= 2
    and cards[0] == from
    and cards[cards.size - 1] == to
    and (every card in cards { has_place(standings, card) })
    and every at in 1..cards.size { margin(ballots, cards[at - 1], cards[at]) >= least }
}

pub spec fn is_narrowest_in_a_circle(
  ballots: [Ballot],
  standings: [Standing],
  winner: ProposalId,
  loser: ProposalId,
) -> Bool {
  opaque

  any trail: Trail {
    is_trail(ballots, standings, trail.cards, loser, winner, margin(ballots, winner, loser))
  }
}

// The winner of each pair is ranked above the loser, unless that win is the narrowest in a circle.
pub spec fn honors_wins(ballots: [Ballot], standings: [Standing]) -> Bool {
  opaque

  every winner in standings {
    every loser in standings {
      if margin(ballots, winner.id, loser.id) > 0 and winner.rank >= loser.rank {
        is_narrowest_in_a_circle(ballots, standings, winner.id, loser.id)
      }
    }
  }
}

// A proposal that no judge put in a tier gets no rank at all, and not the last one.
pub fn computed_ranking(ballots: [Ballot], proposals: [ProposalId]) -> List<Standing> {
  claim every id: ProposalId {
    has_place(result, id) == (proposals.has(id) and any ballot in ballots { ballot.ranks(id) })
  }

  claim is_numbered(result)
  claim if proposals.all_distinct(id => id) { honors_wins(ballots, result) }
  claim if proposals.all_distinct(id => id) { result.all_distinct(standing => standing.id) }
  claim every winner in proposals {
    if beats_every_rival_if_any(ballots, proposals, winner) { is_alone_in_first(result, winner) }
  }

  rank(ballots, proposals.filter(proposal => has_a_reader(ballots, proposal)))
}

pub fn rank(ballots: [Ballot], proposals: [ProposalId]) -> List<Standing> {
  claim if proposals.all_distinct(id => id) { honors_wins(ballots, result) }
  claim every id: ProposalId { has_place(result, id) == proposals.has(id) }
  claim is_numbered(result)
  claim if proposals.all_distinct(id => id) { result.all_distinct(standing => standing.id) }
  claim every winner in proposals {
    if beats_all_listed(ballots, proposals, winner) { is_alone_in_first(result, winner) }
  }

  claim never panics
  claim terminates

  margins = margin_table(ballots, proposals)
  chains = strongest_chains(margins)
  contenders = contenders_of(proposals, margins, chains)
  prove every at, winner in proposals {
    if beats_all_listed(ballots, proposals, winner) { stands_out(contenders, at) }
  } by {
    if beats_all_listed(ballots, proposals, winner) {
      winner_stands_out(ballots, proposals, margins, contenders, at)
    }
  }

  standings = put_in_order(contenders)
  proof ranking_honors_wins(ballots, proposals, margins, chains, contenders, standings)
  standings
}

fn contenders_of(
  proposals: [ProposalId],
  margins: [List<Int>],
  chains: [List<Int>],
) -> List<Contender> {
  require margins.size == proposals.size
  proved require is_square(margins) and is_square(chains) and chains.size == margins.size
  claim describes(result, proposals, margins)
  claim lists_blockers(result, margins, chains)

  List.filled_by(proposals.size, at => Contender {
    id: proposals[at],
    record: record_of(margins[at]),
    blockers: blockers_of(proposals, margins[at], chains[at]),
  })
}

fn record_of(margins: [Int]) -> Int {
  Int(margins.count(lead => lead > 0)) - margins.count(lead => lead < 0)
}

// A loss is set aside if a chain of wins that's at least as strong leads back to the winner.
fn blockers_of(rivals: [ProposalId], margins: [Int], chains: [Int]) -> List<ProposalId> {
  proved require rivals.size == margins.size == chains.size
  claim if is_unbeaten(margins) { result.is_empty() }
  claim every id: ProposalId {
    result.has(id) == any at, lead in margins { rivals[at] == id and loss_stands(lead, chains[at]) }
  }

  var blockers = List<ProposalId>()
  for at, lead in margins {
    if lead < 0 and chains[at] < -lead { blockers.push(rivals[at]) }
  }

  blockers
}

fn Contender.priority(self) -> (Int, Int) { (-Int(@blockers.size), @record) }

fn put_in_order(contenders: [Contender]) -> List<Standing> {
  claim if can_be_ordered(contenders) { follows_blockers(result, contenders) }
  claim every id: ProposalId { has_place(result, id) == is_among(contenders, id) }
  claim is_numbered(result)
  claim if contenders.all_distinct(it => it.id) { result.all_distinct(it => it.id) }
  claim every at, contender in contenders {
    if stands_out(contenders, at) { is_alone_in_first(result, contender.id) }
  }

  var standings = List<Standing>(), waiting: List<Contender> = copy contenders
  while not waiting.is_empty() {
    decreases waiting.size

    // Nobody is lost along the way.
    invariant every id: ProposalId {
      is_among(contenders, id) == (has_place(standings, id) or is_among(waiting, id))
    }

    invariant if standings.is_empty() { identical(waiting[..], contenders) }
    invariant every at, contender in contenders {
      if stands_out(contenders, at) {
        standings.is_empty() or is_alone_in_first(standings, contender.id)
      }
    }

    invariant if contenders.all_distinct(it => it.id) {
      standings.all_distinct(it => it.id)
        and waiting.all_distinct(it => it.id)
        and every standing in standings {
          every contender in waiting { contender.id != standing.id }
        }
    }

    // Those with a rank are below all their blockers, and the rest still wait for theirs.
    invariant if can_be_ordered(contenders) {
      follows_blockers(standings, contenders) and are_still_blocked(waiting, contenders)
    }

    spec ranked = standings
    spec unranked = waiting
    leaders = leaders_of(waiting)
    next_rank = standings.size + 1
    standings.append(leaders.map(id => Standing { id, rank: next_rank }))
    waiting = without(waiting, leaders)
    prove if can_be_ordered(contenders) {
      follows_blockers(standings, contenders) and are_still_blocked(waiting, contenders)
    } by {
      someone_is_unblocked(unranked, contenders)
      leaders_follow_blockers(contenders, unranked, leaders, ranked, standings)
      others_stay_blocked(contenders, unranked, leaders, waiting)
    }
  }

  standings
}

fn leaders_of(waiting: [Contender]) -> List<ProposalId> {
  claim result.is_empty() == waiting.is_empty()
  claim if waiting.all_distinct(it => it.id) { result.all_distinct(id => id) }
  claim every leader in result {
    any contender in waiting { contender.id == leader }
  }

  claim every at, contender in waiting {
    if stands_out(waiting, at) {
      every leader in result { leader == contender.id }
    }
  }

  claim if any contender in waiting { contender.blockers.is_empty() } {
    are_unblocked(result, waiting)
  }

  best = waiting.max_by(contender => contender.priority()) else return []
  waiting.filter(contender => contender.priority() == best.priority()).map(leader => leader.id)
}

fn without(take waiting: List<Contender>, ranked: [ProposalId]) -> List<Contender> {
  claim if (old waiting).all_distinct(it => it.id) { result.all_distinct(it => it.id) }
  claim every left in result {
    not ranked.has(left.id) and any contender in old waiting { contender.id == left.id }
  }

  claim every contender in old waiting {
    ranked.has(contender.id) or is_among(result, contender.id)
  }

  claim if any contender in old waiting { ranked.has(contender.id) } {
    result.size < (old waiting).size
  }

  claim is_left_of(result, old waiting, ranked)

  waiting.retain(contender => not ranked.has(contender.id))
  for edit contender in waiting { contender.unblock(ranked) }
  waiting
}

fn Contender.unblock(edit self, ranked: [ProposalId]) {
  claim @id == old @id and @record == old @record
  claim every id: ProposalId {
    @blockers.has(id) == ((old @blockers).has(id) and not ranked.has(id))
  }

  @blockers.retain(blocker => not ranked.has(blocker))
}
