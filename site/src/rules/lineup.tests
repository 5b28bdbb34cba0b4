import ./helpers { ballots_of, id, ids, letter }

fn lineup_of(ballots: Str, moves: [(u8, Place)] = []) -> Lineup {
  standings = computed_ranking(ballots_of(ballots), ids("abcd"))
  Lineup(standings, moves.map(((card, to)) => Move { proposal: id(card), to, reason: "Because" }))
}

fn order(lineup: Lineup) -> Text { lineup.entries.map(entry => letter(entry.id)).join("") }

// Gives the outcomes of a, b, c and d when there are two awards.
fn outcomes(lineup: Lineup) -> Text { ids("abcd").map(it => lineup.outcome(it, 2).name).join(" ") }

test "a proposal that everyone skipped is left out, and not put last" {
  expect order(lineup_of("a>c>d/b a>c>d/b")) == "acd"
}

test "the chair can still give it a place" {
  expect order(lineup_of("a>c>d/b", [('b', 2)])) == "abcd"
}

test "moves are made one after another" {
  expect order(lineup_of("a>b>c>d", [('d', 2)])) == "adbc"
  expect order(lineup_of("a>b>c>d", [('d', 2), ('a', 3)])) == "dbac"
  expect order(lineup_of("a>b>c>d", [('a', 99)])) == "bcda"
}

test "a dead heat matters only if it lies across the line" {
  expect outcomes(lineup_of("ab>cd")) == "wins wins loses loses"
  expect outcomes(lineup_of("a>bc>d")) == "wins tied tied loses"
}

test "the chair settles a dead heat by moving either card" {
  expect outcomes(lineup_of("a>bc>d", [('b', 2)])) == "wins wins loses loses"
  expect outcomes(lineup_of("a>bc>d", [('c', 2)])) == "wins loses wins loses"
  expect outcomes(lineup_of("a>bc>d", [('b', 3)])) == "wins loses wins loses"
}

test "putting another card between the two doesn't settle it" {
  expect outcomes(lineup_of("a>bc>d", [('d', 3)])) == "wins tied tied loses"
}
