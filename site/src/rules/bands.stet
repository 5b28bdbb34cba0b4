// The tiers of the combined board. The first has a place for each award, and so does the second.
import ./ballot { ProposalId }
import ./lineup { Lineup }

pub table Band | label: Str {
  winners      | "Winners"
  reserves     | "Reserves"
  rest         | "The rest"
}

// Returns the cards of each band, in order.
pub fn bands_of(lineup: Lineup, awards: Int) -> List<List<ProposalId>> {
  proved require awards >= 1

  // A card is under Winners just if it has an award.
  claim every id: ProposalId { result[0].has(id) == (lineup.outcome(id, awards) == :wins) }

  // The bands hold the whole board, in its order.
  claim result.size == 3
    and result[0] + result[1] + result[2] == lineup.entries.map(entry => entry.id)
  claim result[0].size == min(awards, lineup.entries.size)
  claim result[1].size == min(awards, lineup.entries.size - result[0].size)

  var bands = Band.all.map(_ => List<ProposalId>())
  for at, entry in lineup.entries {
    invariant bands[0].size == min(awards, at) and bands[1].size == min(awards, at - bands[0].size)

    bands[min(at / awards, Int(Band.rest))].push(entry.id)
  }

  bands
}

// Returns the place for a card that's dropped in a band, after `index` other cards. The bands have
// fixed sizes, so a card that's dropped at the very edge of one is kept inside it.
pub fn place_of_drop(from: Band, to: Band, index: Int, awards: Int) -> Int {
  first = Int(to) * awards + 1

  // A card that comes from a higher band leaves a gap there, and the others move up to fill it.
  place = max(first, first + index - Int(Int(from) < Int(to)))
  if to == :rest { place } else { min(place, first - 1 + awards) }
}

expect place_of_drop(:winners, :winners, 1, 3) == 2
expect place_of_drop(:rest, :winners, 3, 3) == 3
expect place_of_drop(:rest, :reserves, 1, 3) == 5
expect place_of_drop(:winners, :reserves, 0, 3) == 4
expect place_of_drop(:winners, :reserves, 2, 3) == 5
expect place_of_drop(:winners, :rest, 5, 3) == 11
