// The tiers of the combined board. The first has a place for each award, and so does the second.
import ./ballot { ProposalId }
import ./lineup { Lineup }

pub table Band | label: Str {
  winners      | "Winners"
  reserves     | "Reserves"
  rest         | "The rest"
}

// Returns the cards of each band, in order.
pub fn bands_of(lineup: Lineup, awards: Int) -> List<List<ProposalId>> {
  var bands = Band.all.map(_ => List<ProposalId>())
  for at, entry in lineup.entries { bands[min(at / awards, Int(Band.rest))].push(entry.id) }
  bands
}
