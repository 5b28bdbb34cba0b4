import random
import ./helpers { ballots_of, id, ids, letter, random_field }
import ./ranking { computed_ranking }

fn lineup_of(ballots: Str, moves: [(u8, Place)] = []) -> Lineup {
  standings = computed_ranking(ballots_of(ballots), ids("abcd"))
  Lineup(standings, moves.map(((card, to)) => Move { proposal: id(card), to, reason: "Because" }))
}

fn order(lineup: Lineup) -> Text { lineup.entries.map(entry => letter(entry.id)).join("") }

// Gives the outcomes of a, b, c and d when there are two awards.
fn outcomes(lineup: Lineup) -> Text { ids("abcd").map(it => lineup.outcome(it, 2).name).join(" ") }

test "a proposal that everyone skipped is left out, and not put last" {
  expect order(lineup_of("a>c>d/b a>c>d/b")) == "acd"
}

test "the chair can still give it a place" {
  expect order(lineup_of("a>c>d/b", [('b', 2)])) == "abcd"
}

test "moves are made one after another" {
  expect order(lineup_of("a>b>c>d", [('d', 2)])) == "adbc"
  expect order(lineup_of("a>b>c>d", [('d', 2), ('a', 3)])) == "dbac"
  expect order(lineup_of("a>b>c>d", [('a', 99)])) == "bcda"
}

test "a dead heat matters only if it lies across the line" {
  expect outcomes(lineup_of("ab>cd")) == "wins wins loses loses"
  expect outcomes(lineup_of("a>bc>d")) == "wins tied tied loses"
}

test "the chair settles a dead heat by moving either card" {
  expect outcomes(lineup_of("a>bc>d", [('b', 2)])) == "wins wins loses loses"
  expect outcomes(lineup_of("a>bc>d", [('c', 2)])) == "wins loses wins loses"
  expect outcomes(lineup_of("a>bc>d", [('b', 3)])) == "wins loses wins loses"
}

test "putting another card between the two doesn't settle it" {
  expect outcomes(lineup_of("a>bc>d", [('d', 3)])) == "wins tied tied loses"
}

test "a card leaves a shared place from the position that's nearest to its new one" {
  expect order(lineup_of("abc>d", [('d', 2), ('c', 1)])) == "cdab"
  expect order(lineup_of("abc>d", [('d', 2), ('a', 3)])) == "bdac"
  expect order(lineup_of("abc>d", [('d', 2), ('a', 99)])) == "bdca"
}

// A slow model of README.md's rule. Each position of the board holds a whole place, with all of its
// cards, so nothing here can tell which of them was listed first.
fn model_move(edit board: List<List<ProposalId>>, card: ProposalId, to: Int) {
  var exit: Int? = none
  for at, place in board {
    if not place.has(card) { continue }
    if exit is some(best) and (best + 1 - to).abs() < (at + 1 - to).abs() { continue }
    exit = at
  }

  if exit is some(at) { _ = board.remove(at) }
  for edit place in board { place.retain(other => other != card) }
  board.insert(min(to - 1, board.size), [card])
}

test "any moves leave the board as a slow model does" (seed: u64) {
  set_time_limit(2m)
  (proposals, ballots) = random_field(seed)

  // With few judges, many cards are level.
  standings = computed_ranking(ballots.first_items(2), proposals)
  var dice = random.new(seed), lineup = Lineup(standings, [])
  var board = standings.map(own => standings.filter(it => it.rank == own.rank).map(it => it.id))
  for _ in proposals {
    (card, to) = (proposals[dice.below(proposals.size)], 1 + dice.below(proposals.size + 1))
    lineup.move(card, to)
    model_move(edit board, card, to)
    expect lineup.entries.map(entry => entry.id)
      == List.filled_by(board.size, at => board[at][board[..at].count(it => it == board[at])])
  }
}
