part of ranking

// This proves that a win is overruled only as the narrowest in a circle. The wins that stand form
// no circle of their own, so in every round somebody has no blockers left, and only such proposals
// are given a rank.

spec fn loss_stands(lead: Int, chain_back: Int) -> Bool { lead < 0 and chain_back < -lead }

spec fn lists_blockers(contenders: [Contender], margins: [List<Int>], chains: [List<Int>]) -> Bool {
  is_square(margins)
    and is_square(chains)
    and contenders.size == margins.size == chains.size
    and every own, contender in contenders {
      every id: ProposalId {
        contender.blockers.has(id) == any at, rival in contenders {
          rival.id == id and loss_stands(margins[own][at], chains[own][at])
        }
      }
    }
}

// If any contenders are in this group, one of them has no blocker in it.
spec fn is_not_stuck(group: [Contender], contenders: [Contender]) -> Bool {
  opaque

  (every contender in contenders { not is_among(group, contender.id) })
    or any contender in contenders {
      is_among(group, contender.id) and every id in contender.blockers { not is_among(group, id) }
    }
}

spec fn can_be_ordered(contenders: [Contender]) -> Bool {
  opaque

  contenders.all_distinct(it => it.id)
    and (every contender in contenders {
      every id in contender.blockers { is_among(contenders, id) }
    })
    and every group: List<Contender> { is_not_stuck(group, contenders) }
}

// Every win that stands is one of these, and they're transitive.
spec fn outranks(chains: [List<Int>], one: Int, other: Int) -> Bool {
  is_square(chains)
    and 0 <= one < chains.size
    and 0 <= other < chains.size
    and chains[one][other] > max(chains[other][one], 0)
}

proof fn outranking_is_transitive(
  margins: [List<Int>],
  chains: [List<Int>],
  first: Int,
  second: Int,
  third: Int,
) {
  require are_strongest(chains, margins)
  claim if outranks(chains, first, second) and outranks(chains, second, third) {
    outranks(chains, first, third)
  }
}

spec fn top_of(chains: [List<Int>], members: [Int]) -> Int {
  require members.size > 0
  claim members.has(result)

  if members.size == 1 { return members[0] }
  best = top_of(chains, members[1..])
  if outranks(chains, members[0], best) { members[0] } else { best }
}

proof fn nobody_outranks_the_top(margins: [List<Int>], chains: [List<Int>], members: [Int]) {
  require are_strongest(chains, margins) and members.size > 0
  claim every member in members { not outranks(chains, member, top_of(chains, members)) }

  if members.size > 1 {
    nobody_outranks_the_top(margins, chains, members[1..])
    prove every member in members { not outranks(chains, member, top_of(chains, members)) } by {
      outranking_is_transitive(margins, chains, member, members[0], top_of(chains, members[1..]))
    }
  }
}

proof fn standing_wins_form_no_circle(
  margins: [List<Int>],
  chains: [List<Int>],
  contenders: [Contender],
  group: [Contender],
) {
  require are_strongest(chains, margins) and lists_blockers(contenders, margins, chains)
  require every own, row in margins {
    every rival, lead in row { margins[rival][own] == -lead }
  }

  require contenders.all_distinct(it => it.id)
  require any contender in contenders { is_among(group, contender.id) }
  claim is_not_stuck(group, contenders)

  spec members = range_list(0, contenders.size)
    .filter(at => contenders.get(at) is some(it) and is_among(group, it.id))
  nobody_outranks_the_top(margins, chains, members)
  spec top = top_of(chains, members)
  prove every at in 0..contenders.size {
    if loss_stands(margins[top][at], chains[top][at]) { outranks(chains, at, top) }
  }

  prove every id in contenders[top].blockers { not is_among(group, id) }
}

spec fn follows_blockers(standings: [Standing], contenders: [Contender]) -> Bool {
  opaque

  every standing in standings {
    every contender in contenders {
      if contender.id == standing.id {
        every id in contender.blockers {
          any above in standings { above.id == id and above.rank < standing.rank }
        }
      }
    }
  }
}

// Each has just those of its first blockers that are waiting too.
spec fn are_still_blocked(waiting: [Contender], contenders: [Contender]) -> Bool {
  opaque

  every left in waiting {
    every contender in contenders {
      if contender.id == left.id {
        every id: ProposalId {
          left.blockers.has(id) == (contender.blockers.has(id) and is_among(waiting, id))
        }
      }
    }
  }
}

spec fn are_unblocked(leaders: [ProposalId], waiting: [Contender]) -> Bool {
  every leader in leaders {
    any contender in waiting { contender.id == leader and contender.blockers.is_empty() }
  }
}

spec fn is_left_of(rest: [Contender], waiting: [Contender], ranked: [ProposalId]) -> Bool {
  opaque

  every left in rest {
    any contender in waiting {
      contender.id == left.id and every id: ProposalId {
        left.blockers.has(id) == (contender.blockers.has(id) and not ranked.has(id))
      }
    }
  }
}

proof fn someone_is_unblocked(waiting: List<Contender>, contenders: [Contender]) {
  require can_be_ordered(contenders) and are_still_blocked(waiting, contenders)
  require waiting.size > 0 and is_among(contenders, waiting[0].id)
  claim any contender in waiting { contender.blockers.is_empty() }

  prove is_not_stuck(waiting, contenders)
  prove every left in waiting {
    left.blockers.is_empty() or left.blockers.has(left.blockers[0])
  }
}

proof fn leaders_follow_blockers(
  contenders: [Contender],
  waiting: [Contender],
  leaders: [ProposalId],
  before: [Standing],
  after: [Standing],
) {
  require can_be_ordered(contenders) and are_still_blocked(waiting, contenders)
  require follows_blockers(before, contenders)
    and is_numbered(before)
    and are_unblocked(leaders, waiting)
  require every id: ProposalId {
    is_among(contenders, id) == (has_place(before, id) or is_among(waiting, id))
  }

  require before.is_prefix_of(after)
  require every at in before.size..after.size {
    leaders.has(after[at].id) and after[at].rank > before.size
  }

  claim follows_blockers(after, contenders)
}

proof fn others_stay_blocked(
  contenders: [Contender],
  waiting: [Contender],
  leaders: [ProposalId],
  rest: [Contender],
) {
  require are_still_blocked(waiting, contenders) and is_left_of(rest, waiting, leaders)
  require every id: ProposalId {
    is_among(rest, id) == (is_among(waiting, id) and not leaders.has(id))
  }

  claim are_still_blocked(rest, contenders)
}

proof fn a_chain_back_makes_a_circle(
  ballots: [Ballot],
  proposals: [ProposalId],
  margins: [List<Int>],
  standings: [Standing],
  winner: Int,
  loser: Int,
) {
  require is_margin_table(margins, ballots, proposals)
  require every id in proposals { has_place(standings, id) }
  require 0 <= winner < proposals.size and 0 <= loser < proposals.size
  require leads_to(margins, loser, winner, margins[winner][loser])
  claim is_narrowest_in_a_circle(ballots, standings, proposals[winner], proposals[loser])

  prove every chain: Chain {
    if runs_between(chain.stops, loser, winner)
        and is_chain(margins, chain.stops, margins[winner][loser]) {
      is_narrowest_in_a_circle(ballots, standings, proposals[winner], proposals[loser])
    }
  } by {
    spec trail = Trail { cards: chain.stops.map(at => proposals[at]) }
    prove is_trail(
      ballots,
      standings,
      trail.cards,
      proposals[loser],
      proposals[winner],
      margins[winner][loser],
    )
  }
}

proof fn ranking_honors_wins(
  ballots: [Ballot],
  proposals: [ProposalId],
  margins: [List<Int>],
  chains: [List<Int>],
  contenders: [Contender],
  standings: [Standing],
) {
  require is_margin_table(margins, ballots, proposals) and are_strongest(chains, margins)
  require describes(contenders, proposals, margins) and lists_blockers(contenders, margins, chains)
  require every id: ProposalId { has_place(standings, id) == proposals.has(id) }
  require if can_be_ordered(contenders) {
    follows_blockers(standings, contenders) and standings.all_distinct(it => it.id)
  }

  claim if proposals.all_distinct(id => id) { honors_wins(ballots, standings) }

  if proposals.all_distinct(id => id) {
    prove contenders.all_distinct(it => it.id)
    prove every group: List<Contender> { is_not_stuck(group, contenders) } by {
      if any contender in contenders { is_among(group, contender.id) } {
        standing_wins_form_no_circle(margins, chains, contenders, group)
      }
    }

    prove can_be_ordered(contenders)
    prove every winner in standings {
      every loser in standings {
        if margin(ballots, winner.id, loser.id) > 0 and winner.rank >= loser.rank {
          is_narrowest_in_a_circle(ballots, standings, winner.id, loser.id)
        }
      }
    } by {
      prove has_place(standings, winner.id) and has_place(standings, loser.id)
      if proposals.find(winner.id) is some(won) and proposals.find(loser.id) is some(lost) {
        prove not contenders[lost].blockers.has(winner.id)
        prove chains[lost][won] >= margins[won][lost]
        prove leads_to(margins, lost, won, chains[lost][won])
        a_chain_back_makes_a_circle(ballots, proposals, margins, standings, won, lost)
      }
    }
  }
}
