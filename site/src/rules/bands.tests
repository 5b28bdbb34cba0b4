import random
import ./helpers { id, letter, panel_of, random_move, random_panel, with_moves }
import ./panel { Panel }
import ./results { Results }

fn bands(panel: Panel) -> List<Text> {
  lineup = Results(panel).lineup
  Band.all.filter(band => band.is_shown(lineup, panel.awards)).map(band => {
    "{band.name} {band.cards(lineup, panel.awards).map(letter).join("")}".trim()
  })
}

fn suggested(panel: Panel, card: u8, band: Band, index: Size) -> Place? {
  place_of_drop(Results(panel).lineup, panel.awards, id(card), band, index)
}

test "only a dead heat for an award is set apart, and the other cards keep their bands" {
  expect bands(panel_of("abcdef", "ab>c>de>f")) == ["winners ab", "reserves cd", "rest ef"]
  expect bands(panel_of("abcdef", "a>bc>d>e>f"))
    == ["winners a", "tied bc", "reserves d", "rest ef"]
  expect bands(panel_of("abcdef", "abcdef")) == ["winners", "tied abcdef", "reserves"]
  expect bands(panel_of("ab", "ab")) == ["winners ab"]
  expect bands(panel_of("ab", "/ab")).is_empty()
}

test "a card lands where it's dropped, but is kept inside the band" {
  panel = panel_of("abcdefghijkl", "abc>def>ghijkl", awards: 3)
  expect suggested(panel, 'a', :winners, 1) == 2
  expect suggested(panel, 'l', :winners, 3) == 3
  expect suggested(panel, 'l', :reserves, 1) == 5
  expect suggested(panel, 'a', :reserves, 0) == 4
  expect suggested(panel, 'a', :reserves, 2) == 5
  expect suggested(panel, 'a', :rest, 5) == 11
}

test "a drop allows for the places that a dead heat holds" {
  panel = panel_of("abcdefgh", "a>bcd>e>f>gh", awards: 3)
  expect suggested(panel, 'd', :winners, 1) == 2
  expect suggested(panel, 'b', :reserves, 0) == 4
  expect suggested(panel, 'b', :reserves, 1) == 5
  expect suggested(panel, 'g', :reserves, 1) == 6
  expect suggested(panel, 'e', :tied, 1) is none
}

test "a drop beside a winner in the middle of a dead heat doesn't take its award" {
  panel = with_moves(panel_of("abc", "ab>c"), [("Choir", 2)])
  expect suggested(panel, each('a', 'b'), :winners, each(0, 1)) == 1
}

test "a reserve can be dragged down one, though it's level with a card in The rest" {
  panel = with_moves(panel_of("abcde", "ab>cd>e"), [("Elms", 4)])
  expect bands(panel) == ["winners ab", "reserves ce", "rest d"]
  expect suggested(panel, 'c', :reserves, 1) == 4
}

test "with no dead heat for an award, a drop suggests the position of its gap" (seed: u64) {
  var dice = random.new(seed)
  var panel = random_panel(edit dice)
  for _ in 0..dice.below(4) { panel.add_move(random_move(edit dice)) }
  (lineup, awards) = (Results(panel).lineup, Int(panel.awards))
  shown = Band.all.filter(band => band.is_shown(lineup, awards))
  if shown.has(:tied) { return }
  for from, entry in lineup.entries {
    for row, band in shown {
      size = band.cards(lineup, awards).size
      for index in 0..=size - Int(band.cards(lineup, awards).has(entry.id)) {
        // A card that comes from a higher band leaves a gap there, and the others move up.
        gap = (index - Int(from < row * awards)).clamp(0, size - 1)
        expect place_of_drop(lineup, awards, entry.id, band, Size(index))
          == Place(row * awards + gap + 1)
      }
    }
  }
}
