import ./helpers { ids, lineup_of }

// Gives the outcomes of a, b, c and d when there are two awards.
fn outcomes(lineup: Lineup) -> Text {
  ids("abcd").map(card => outcome_of(lineup, card, :awards(2)).name).join(" ")
}

test "a dead heat matters only if it lies across the line" {
  expect outcomes(lineup_of("ab>cd")) == "wins wins loses loses"
  expect outcomes(lineup_of("a>bc>d")) == "wins tied tied loses"
}

test "the chair settles a dead heat by moving either card" {
  expect outcomes(lineup_of("a>bc>d", [('b', 2)])) == "wins wins loses loses"
  expect outcomes(lineup_of("a>bc>d", [('c', 2)])) == "wins loses wins loses"
  expect outcomes(lineup_of("a>bc>d", [('b', 3)])) == "wins loses wins loses"
}

test "putting another card between two that are level doesn't settle their dead heat" {
  expect outcomes(lineup_of("a>bc>d", [('d', 3)])) == "wins tied tied loses"
}
