import random
import ./helpers {
  agreed_ballots, fund_of, id, letter, level_ballots, panel_of, random_fund, random_move,
  random_panel, with_moves,
}
import ./panel { Panel }
import ./results { Results }

fn bands(panel: Panel) -> List<Text> {
  lineup = Results(panel).lineup
  Band.all.filter(band => band.is_shown(lineup, panel.prizes())).map(band => {
    "{band.name} {band.cards(lineup, panel.prizes()).map(letter).join("")}".trim()
  })
}

fn suggested(panel: Panel, card: u8, band: Band, index: Size) -> Place? {
  place_of_drop(Results(panel).lineup, panel.prizes(), id(card), band, index)
}

test "only a dead heat for an award is set apart, and the other cards keep their bands" {
  expect bands(panel_of("abcdef", "ab>c>de>f")) == ["winners ab", "reserves cd", "rest ef"]
  expect bands(panel_of("abcdef", "a>bc>d>e>f"))
    == ["winners a", "tied bc", "reserves d", "rest ef"]
  expect bands(panel_of("abcdef", "abcdef")) == ["winners", "tied abcdef", "reserves"]
  expect bands(panel_of("ab", "ab")) == ["winners ab"]
  expect bands(panel_of("ab", "/ab")).is_empty()
}

test "a card lands where it's dropped, but is kept inside the band" {
  panel = panel_of("abcdefghijkl", "abc>def>ghijkl", awards: 3)
  expect suggested(panel, 'a', :winners, 1) == 2
  expect suggested(panel, 'l', :winners, 3) == 3
  expect suggested(panel, 'l', :reserves, 1) == 5
  expect suggested(panel, 'a', :reserves, 0) == 4
  expect suggested(panel, 'a', :reserves, 2) == 5
  expect suggested(panel, 'a', :rest, 5) == 11
}

test "a drop allows for the places that a dead heat holds" {
  panel = panel_of("abcdefgh", "a>bcd>e>f>gh", awards: 3)
  expect suggested(panel, 'd', :winners, 1) == 2
  expect suggested(panel, 'b', :reserves, 0) == 4
  expect suggested(panel, 'b', :reserves, 1) == 5
  expect suggested(panel, 'g', :reserves, 1) == 6
  expect suggested(panel, 'e', :tied, 1) is none
}

test "a drop beside a winner in the middle of a dead heat doesn't take its award" {
  panel = with_moves(panel_of("abc", "ab>c"), [("Choir", 2)])
  expect suggested(panel, each('a', 'b'), :winners, each(0, 1)) == 1
}

test "a reserve can be dragged down one, though it's level with a card in The rest" {
  panel = with_moves(panel_of("abcde", "ab>cd>e"), [("Elms", 4)])
  expect bands(panel) == ["winners ab", "reserves ce", "rest d"]
  expect suggested(panel, 'c', :reserves, 1) == 4
}

test "with no dead heat for an award, a drop suggests the position of its gap" (seed: u64) {
  var dice = random.new(seed)
  var panel = random_panel(edit dice)
  for _ in 0..dice.below(4) { panel.add_move(random_move(edit dice)) }
  (lineup, awards) = (Results(panel).lineup, Int(panel.awards))
  shown = Band.all.filter(band => band.is_shown(lineup, panel.prizes()))
  if shown.has(:tied) { return }
  for from, entry in lineup.entries {
    for row, band in shown {
      size = band.cards(lineup, panel.prizes()).size
      for index in 0..=size - Int(band.cards(lineup, panel.prizes()).has(entry.id)) {
        // A card that comes from a higher band leaves a gap there, and the others move up.
        gap = (index - Int(from < row * awards)).clamp(0, size - 1)
        expect place_of_drop(lineup, panel.prizes(), entry.id, band, Size(index))
          == Place(row * awards + gap + 1)
      }
    }
  }
}

test "with a budget, Reserves goes down to the cut-off, and Winners shows even if nothing fits" {
  expect bands(fund_of(agreed_ballots)) == ["winners acd", "reserves b"]
  expect bands(fund_of(agreed_ballots, cutoff: 3)) == ["winners ac", "reserves b", "rest d"]
  expect bands(fund_of(agreed_ballots, cutoff: 1)) == ["winners a", "rest bcd"]
  expect bands(fund_of(agreed_ballots, budget: 999)) == ["winners", "reserves abcd"]
  expect bands(fund_of(level_ballots)) == ["winners", "tied ab", "reserves cd"]
  expect bands(fund_of(level_ballots, budget: 5500, cutoff: 1))
    == ["winners b", "reserves a", "rest cd"]
  expect bands(fund_of("/abcd")).is_empty()
}

test "with a budget, a drop suggests the nearest place that puts the card in that band" {
  fund = fund_of(agreed_ballots)
  for index in 0..=3 { expect suggested(fund, 'b', :winners, Size(index)) == 1 }
  expect suggested(fund, 'd', :winners, 0) == 1
  expect suggested(fund, 'd', :winners, 1) == 3
  expect suggested(fund, 'a', :winners, 2) == 1
  expect suggested(fund, 'a', :reserves, 0) == 2
  expect suggested(fund, 'd', :reserves, 0) is none
  expect suggested(fund_of(agreed_ballots, budget: 5999), 'a', :winners, 0) is none
  expect suggested(fund_of(agreed_ballots, cutoff: 2), 'a', :rest, 0) == 3
  expect suggested(fund_of(agreed_ballots, cutoff: 2), 'a', :rest, 2) == 4
  expect suggested(fund_of(agreed_ballots, cutoff: 3), 'd', :winners, 2) == 3
  expect suggested(fund_of(level_ballots), 'b', :winners, 0) == 1
  expect suggested(fund_of(level_ballots), 'b', :reserves, 0) == 2
  expect suggested(fund_of(level_ballots), 'c', :tied, 0) is none
}

test "a card lands between the two that it's dropped between, if a place there will do" (
  seed: u64,
) {
  var dice = random.new(seed)
  var panel = random_fund(edit dice)
  for _ in 0..dice.below(4) { panel.add_move(random_move(edit dice)) }
  (lineup, prizes) = (Results(panel).lineup, panel.prizes())
  card = lineup.entries.get(dice.below(6))?.id else return
  for band in Band.all {
    others = band.cards(lineup, prizes).filter(other => other != card)
    places = List.filled_by(lineup.entries.size, at => Place(at + 1))
    fitting = places.filter(to => band.cards(lineup.with_move(card, to), prizes).has(card))
    for index in 0..=others.size {
      exact = fitting.filter(to => {
        above = lineup.with_move(card, to).entries[..to - 1].map(entry => entry.id)
        (index == 0 or above.has(others[index - 1]))
          and (index == others.size or not above.has(others[index]))
      })

      if place_of_drop(lineup, prizes, card, band, Size(index)) is some(place) {
        expect fitting.has(place) and (exact.is_empty() or exact.has(place))
      } else {
        expect fitting.is_empty()
      }
    }
  }
}
