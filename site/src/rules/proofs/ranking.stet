part of ranking

spec fn is_among(contenders: [Contender], id: ProposalId) -> Bool {
  any contender in contenders { contender.id == id }
}

// A proposal that beats all the others has no blockers and the best record, so it's the only leader
// in the first round.

spec fn is_unbeaten(margins: [Int]) -> Bool {
  every lead in margins { lead >= 0 }
}

spec fn describes(contenders: [Contender], proposals: [ProposalId], margins: [List<Int>]) -> Bool {
  contenders.size == proposals.size == margins.size and every at, contender in contenders {
    contender.id == proposals[at]
      and contender.record == record_of(margins[at])
      and if is_unbeaten(margins[at]) { contender.blockers.is_empty() }
  }
}

spec fn stands_out(contenders: [Contender], at: Int) -> Bool {
  0 <= at < contenders.size and contenders[at].blockers.is_empty() and every other in contenders {
    other.id == contenders[at].id or other.record < contenders[at].record
  }
}

proof fn winner_stands_out(
  ballots: [Ballot],
  proposals: [ProposalId],
  margins: [List<Int>],
  contenders: [Contender],
  at: Int,
) {
  require 0 <= at < proposals.size and beats_all_listed(ballots, proposals, proposals[at])
  require is_margin_table(margins, ballots, proposals) and describes(contenders, proposals, margins)
  claim stands_out(contenders, at)

  prove every other in 0..proposals.size {
    proposals[other] == proposals[at] or record_of(margins[other]) < record_of(margins[at])
  } by {
    if proposals[other] != proposals[at] { has_worse_record(margins[other], margins[at]) }
  }
}

proof fn has_worse_record(row: [Int], best: [Int]) {
  require row.size == best.size and is_unbeaten(best)
  require every at, lead in row {
    if lead > 0 { best[at] > 0 }
  }

  claim record_of(row) <= record_of(best)
  claim is_unbeaten(row) or record_of(row) < record_of(best)

  if row.size > 0 { has_worse_record(row[..row.size - 1], best[..row.size - 1]) }
}
