// The tiers of the combined board. Winners has the cards with an award. Reserves has a place for
// each award, or with a budget goes down to the cut-off. Cards in a dead heat for an award are set
// apart, whichever places they hold.
import ./ballot { ProposalId }
import ./lineup { Lineup, Place }
import ./outcomes { Outcome, Prizes, outcome_in, outcome_of, outcome_without_budget, outcomes_of }
import ./panel { Awards }

pub table Band | label: Str {
  winners      | "Winners"
  tied         | "Still to settle"
  reserves     | "Reserves"
  rest         | "The rest"
}

spec fn is_in_band(lineup: Lineup, prizes: Prizes, id: ProposalId, band: Band) -> Bool {
  match outcome_in(lineup.entries, id, prizes) {
    :wins => band == :winners
    :tied => band == :tied
    :loses => any at, entry in lineup.entries {
      spec is_reserve = match prizes {
        :awards(count) => at < 2 * count
        :budget(budget) => lineup.places(id) is some((first, _)) and budget.reaches(first)
      }

      entry.id == id and band == if is_reserve { Band.reserves } else { Band.rest }
    }
  }
}

// Returns a band's cards.
pub fn Band.cards(self, lineup: Lineup, prizes: Prizes) -> List<ProposalId> {
  // A card is under Winners just if it has an award, and is still to settle just if it's tied.
  claim every id: ProposalId { result.has(id) == is_in_band(lineup, prizes, id, self) }

  // A band has each of its cards once, in the board's order.
  claim result == lineup.entries.map(entry => entry.id).filter(id => result.has(id))

  outcomes = outcomes_of(lineup, prizes)
  cards = lineup.entries.map(entry => entry.id)
  cards.filter(id => band_of_card(lineup, id, outcomes.of(id), prizes) == self)
}

fn band_of_card(lineup: Lineup, card: ProposalId, outcome: Outcome, prizes: Prizes) -> Band {
  if outcome == :wins { return :winners }
  if outcome == :tied { return :tied }
  match prizes {
    :awards(count) => band_of_place(position_of(lineup, card) + 1, count)
    :budget(budget) => {
      (number, _) = lineup.places(card) else panic("it's on the board")
      if budget.reaches(number) { :reserves } else { :rest }
    }
  }
}

fn position_of(lineup: Lineup, card: ProposalId) -> Int {
  lineup.entries.find_where(entry => entry.id == card) else panic("it's on the board")
}

fn band_of_place(place: Int, awards: Int) -> Band {
  if place <= awards { :winners } else if place - awards <= awards { :reserves } else { :rest }
}

// An empty band is drawn only so that the chair can drag a card there: to settle a dead heat, or to
// find one that fits the budget.
pub fn Band.is_shown(self, lineup: Lineup, prizes: Prizes) -> Bool {
  not @cards(lineup, prizes).is_empty()
    or (self == :winners and not lineup.entries.is_empty())
    or (self == :reserves and not Band.tied.cards(lineup, prizes).is_empty())
}

fn Band.places(self, lineup: Lineup, awards: Awards) -> List<Place> {
  claim every place in result {
    place <= lineup.entries.size and band_of_place(place, awards) == self
  }

  claim if @is_shown(lineup, :awards(awards)) { result.is_empty() == (self == :tied) }

  places = List.filled_by(lineup.entries.size, at => Place(at + 1))
  prove if @is_shown(lineup, :awards(awards)) and self != :tied {
    any place in places { band_of_place(place, awards) == self }
  } by {
    spec first = match self {
      :winners | :tied => 0
      :reserves => awards
      :rest => 2 * awards
    }

    prove first < lineup.entries.size
    prove band_of_place(places[first], awards) == self
  }

  places.filter(place => band_of_place(place, awards) == self)
}

// Suggests a place for a card that's dropped in a band, after `index` other cards.
pub fn place_of_drop(
  lineup: Lineup,
  prizes: Prizes,
  card: ProposalId,
  band: Band,
  index: Size,
) -> Place? {
  claim if band == :tied { result is none }
  claim if prizes is :awards(_) and band.is_shown(lineup, prizes) {
    (result is none) == (band == :tied)
  }

  // The place is on the board, and has an award just if the card was dropped in Winners.
  claim if result is some(place) { place <= lineup.entries.size }
  claim if result is some(place) and lineup.with_move(card, place) returns moved {
    outcome_in(moved.entries, card, prizes)
      == if band == :winners { Outcome.wins } else { Outcome.loses }
  }

  match prizes {
    :awards(count) => place_among_awards(lineup, count, card, band, index)
    :budget(_) => nearest_place(lineup, prizes, card, band, index)
  }
}

// With a budget, a band's cards can be anywhere on the board, and a card's band depends on its
// amount. So each place is tried. Of those that are as near to the drop, this takes the shortest
// move.
fn nearest_place(
  lineup: Lineup,
  prizes: Prizes,
  card: ProposalId,
  band: Band,
  index: Size,
) -> Place? {
  claim if result is some(place) {
    place <= lineup.entries.size and is_in_band(lineup.with_move(card, place), prizes, card, band)
  }

  // The chair is told that no place would do only if that's so.
  claim (result is none)
    == (band == :tied or every place: Place {
      place > lineup.entries.size
        or not is_in_band(lineup.with_move(card, place), prizes, card, band)
    })

  if band == :tied { return none }
  neighbors = band.cards(lineup, prizes).filter(id => id != card)
  (above, below) = (neighbors.first_items(index).last(), neighbors.get(index))
  places = List.filled_by(lineup.entries.size, at => Place(at + 1))
  fitting = places.filter(place => band_after_move(lineup, prizes, card, place) == band)
  prove every place: Place {
    if place <= places.size and band_after_move(lineup, prizes, card, place) == band {
      fitting.has(place)
    }
  } by {
    prove places[place - 1] == place
  }

  fitting.min_by(place => {
    moved = lineup.with_move(card, place)
    too_high = if above is some(id) { position_of(moved, id) + 1 - place } else { 0 }
    too_low = if below is some(id) { place - 1 - position_of(moved, id) } else { 0 }
    (max(0, max(too_high, too_low)), (position_of(lineup, card) + 1 - place).abs())
  })
}

fn band_after_move(lineup: Lineup, prizes: Prizes, card: ProposalId, to: Place) -> Band {
  claim every band: Band {
    (result == band) == is_in_band(lineup.with_move(card, to), prizes, card, band)
  }

  moved = lineup.with_move(card, to)
  band_of_card(moved, card, outcome_of(moved, card, prizes), prizes)
}

// Cards in a dead heat can hold any of the band's places, so each is tried, to see which comes
// closest.
fn place_among_awards(
  lineup: Lineup,
  awards: Awards,
  card: ProposalId,
  band: Band,
  index: Size,
) -> Place? {
  neighbors = Set.of(band.cards(lineup, :awards(awards)))
  is_tied = outcome_without_budget(lineup, card, awards) == :tied
  band.places(lineup, awards).min_by(place => {
    // The gap that a tied card leaves isn't in any band, and depends on where the card is going.
    board = if is_tied { lineup.with_move(card, place) } else { lineup }
    above = board.entries.filter(entry => entry.id != card).first_items(place - 1)
    (above.count(entry => neighbors.has(entry.id)) - index).abs()
  })
}
