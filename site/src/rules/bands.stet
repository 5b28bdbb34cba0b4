// The tiers of the combined board. Winners has a place for each award, and so does Reserves. Cards
// in a dead heat for an award are set apart, whichever places they hold.
import ./ballot { ProposalId }
import ./lineup { Lineup, Outcome, Place }

pub table Band | label: Str {
  winners      | "Winners"
  tied         | "Still to settle"
  reserves     | "Reserves"
  rest         | "The rest"
}

// Returns a band's cards.
pub fn Band.cards(self, lineup: Lineup, awards: Int) -> List<ProposalId> {
  proved require awards >= 1

  // A card is under Winners just if it has an award, and is still to settle just if it's tied.
  claim every id: ProposalId {
    result.has(id) == match lineup.outcome(id, awards) {
      :wins => self == :winners
      :tied => self == :tied
      :loses => any at, entry in lineup.entries {
        entry.id == id and self == if at < 2 * awards { Band.reserves } else { Band.rest }
      }
    }
  }

  // A band has each of its cards once, in the board's order.
  claim result == lineup.entries.map(entry => entry.id).filter(id => result.has(id))

  lineup.entries.map(entry => entry.id).filter(id => band_of_card(lineup, id, awards) == self)
}

fn band_of_card(lineup: Lineup, card: ProposalId, awards: Int) -> Band {
  if lineup.outcome(card, awards) == :tied { return :tied }
  at = lineup.entries.find_where(entry => entry.id == card) else panic("it's on the board")
  band_of_place(at + 1, awards)
}

fn band_of_place(place: Int, awards: Int) -> Band {
  if place <= awards { :winners } else if place - awards <= awards { :reserves } else { :rest }
}

// An empty band is drawn only so that the chair can settle a dead heat by dragging a card there.
pub fn Band.is_shown(self, lineup: Lineup, awards: Int) -> Bool {
  proved require awards >= 1

  not @cards(lineup, awards).is_empty()
    or (self is :winners | :reserves and not Band.tied.cards(lineup, awards).is_empty())
}

fn Band.places(self, lineup: Lineup, awards: Int) -> List<Place> {
  proved require awards >= 1
  claim every place in result {
    place <= lineup.entries.size and band_of_place(place, awards) == self
  }

  claim if @is_shown(lineup, awards) { result.is_empty() == (self == :tied) }

  places = List.filled_by(lineup.entries.size, at => Place(at + 1))
  prove if @is_shown(lineup, awards) and self != :tied {
    any place in places { band_of_place(place, awards) == self }
  } by {
    spec first = match self {
      :winners | :tied => 0
      :reserves => awards
      :rest => 2 * awards
    }

    prove first < lineup.entries.size
    prove band_of_place(places[first], awards) == self
  }

  places.filter(place => band_of_place(place, awards) == self)
}

// Suggests a place for a card that's dropped in a band, after `index` other cards. Cards in a dead
// heat can hold any of the band's places, so each place is tried, to see which comes closest.
pub fn place_of_drop(
  lineup: Lineup,
  awards: Int,
  card: ProposalId,
  band: Band,
  index: Size,
) -> Place? {
  proved require awards >= 1
  claim if band.is_shown(lineup, awards) { (result is none) == (band == :tied) }

  // The place is on the board, and has an award just if the card was dropped in Winners.
  claim if result is some(place) { place <= lineup.entries.size }
  claim if result is some(place) and lineup.with_move(card, place) returns moved {
    moved.outcome(card, awards) == if band == :winners { Outcome.wins } else { Outcome.loses }
  }

  neighbors = Set.of(band.cards(lineup, awards))
  is_tied = lineup.outcome(card, awards) == :tied
  band.places(lineup, awards).min_by(place => {
    // The gap that a tied card leaves isn't in any band, and depends on where the card is going.
    board = if is_tied { lineup.with_move(card, place) } else { lineup }
    above = board.entries.filter(entry => entry.id != card).first_items(place - 1)
    (above.count(entry => neighbors.has(entry.id)) - index).abs()
  })
}
