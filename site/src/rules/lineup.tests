import random
import ./helpers { letter, lineup_of, random_field }
import ./ranking { computed_ranking }

fn order(lineup: Lineup) -> Text { lineup.entries.map(entry => letter(entry.id)).join("") }

test "a proposal that everyone skipped is left out, and not put last" {
  expect order(lineup_of("a>c>d/b a>c>d/b")) == "acd"
}

test "the chair can give a place to a proposal that everyone skipped" {
  expect order(lineup_of("a>c>d/b", [('b', 2)])) == "abcd"
}

test "moves are made one after another" {
  expect order(lineup_of("a>b>c>d", [('d', 2)])) == "adbc"
  expect order(lineup_of("a>b>c>d", [('d', 2), ('a', 3)])) == "dbac"
  expect order(lineup_of("a>b>c>d", [('a', 99)])) == "bcda"
}

test "a card leaves a shared place from the position that's nearest to its new one" {
  expect order(lineup_of("abc>d", [('d', 2), ('c', 1)])) == "cdab"
  expect order(lineup_of("abc>d", [('d', 2), ('a', 3)])) == "bdac"
  expect order(lineup_of("abc>d", [('d', 2), ('a', 99)])) == "bdca"
}

// A slow model of README.md's rule. Each position of the board holds a whole place, with all of its
// cards, so nothing here can tell which of them was listed first.
fn model_move(edit board: List<List<ProposalId>>, card: ProposalId, to: Int) {
  var exit: Int? = none
  for at, place in board {
    if not place.has(card) { continue }
    if exit is some(best) and (best + 1 - to).abs() < (at + 1 - to).abs() { continue }
    exit = at
  }

  if exit is some(at) { _ = board.remove(at) }
  for edit place in board { place.retain(other => other != card) }
  board.insert(min(to - 1, board.size), [card])
}

test "any moves leave the board as a slow model does" (seed: u64) {
  set_time_limit(2m)
  (proposals, ballots) = random_field(seed)

  // With few judges, many cards are level.
  standings = computed_ranking(ballots.first_items(2), proposals)
  var dice = random.new(seed), lineup = Lineup(standings, [])
  var board = standings.map(own => standings.filter(it => it.rank == own.rank).map(it => it.id))
  for _ in proposals {
    (card, to) = (proposals[dice.below(proposals.size)], 1 + dice.below(proposals.size + 1))
    lineup.move(card, to)
    model_move(edit board, card, to)
    expect lineup.entries.map(entry => entry.id)
      == List.filled_by(board.size, at => board[at][board[..at].count(it => it == board[at])])
  }
}
