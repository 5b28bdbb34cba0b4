// Finds out which results depend on a single judge, by counting again without each ballot in turn.
// The chair's moves are made again on every recount, since they're part of the final list.
import ./ballot { ProposalId }
import ./lineup { Lineup, Outcome, computed_ranking }
import ./panel { Panel }

// `recounts` has each judge's name, and the proposal's outcome without their ballot.
pub data Verdict { key id: ProposalId, outcome: Outcome, recounts: List<(Text, Outcome)> }

// Names the judges without whom the outcome would be different.
pub fn Verdict.depends_on(self) -> List<Text> {
  @recounts.filter(((_, outcome)) => outcome != @outcome).map(((judge, _)) => judge)
}

// Returns a verdict for each proposal on the final list, in order.
pub fn verdicts_of(panel: Panel) -> List<Verdict> {
  counted = panel.counted_ballots()
  final = lineup_without(panel, none)
  recounts = List.filled_by(counted.size, at => (counted[at].0, lineup_without(panel, at)))
  final.entries.map(entry => Verdict {
    id: entry.id,
    outcome: final.outcome(entry.id, panel.awards),
    recounts: recounts.map(((judge, lineup)) => (judge, lineup.outcome(entry.id, panel.awards))),
  })
}

fn lineup_without(panel: Panel, absent: Int?) -> Lineup {
  var ballots = panel.counted_ballots().map(((_, ballot)) => ballot)
  if absent is some(at) { _ = ballots.remove(at) }
  Lineup(computed_ranking(ballots, panel.proposals.keys()), panel.moves)
}
