import ./helpers { ballots_of, id }

fn a_against_b(ballots: Str) -> Score { head_to_head(ballots_of(ballots), id('a'), id('b')) }

test "each judge has one vote on a pair, however far apart their tiers are" {
  expect a_against_b("a>b a>b b>>>>a ab") == Score { higher: 2, lower: 1, tied: 1 }
}

test "each tier beats all those below it" {
  for upper in 0..5 {
    for lower in upper + 1..5 {
      expect a_against_b("{">".repeat(upper)}a{">".repeat(lower - upper)}b")
        == Score { higher: 1, lower: 0, tied: 0 }
    }
  }
}

test "a judge who skipped either card, or never placed it, has no vote" {
  expect a_against_b("a>b b/a a/b b") == Score { higher: 1, lower: 0, tied: 0 }
}

test "a close call is level or won by one vote" {
  expect a_against_b("a>b a>b b>a").is_close() and a_against_b("b>a").is_close()
  expect a_against_b("ab").is_close()
  expect not a_against_b("a>b a>b").is_close() and not a_against_b("b>a b>a").is_close()
}

test "a pair that nobody compared isn't a close call" {
  expect not a_against_b("a/b b/a").is_close()
}
