import ./helpers {
  Marks, ballot_from, ballots_of, ids, letter, random_ballots, random_field, reached_from,
}

fn ranks(proposals: Str, ballots: Str) -> Text {
  rank(ballots_of(ballots), ids(proposals)).map(it => "{it.rank}{letter(it.id)}").join(" ")
}

expect ranks("", "") == ""
expect ranks("a", "a") == "1a"

test "the proposal that beats all the others is first, though another has a better average tier" {
  expect ranks("bca", "a>b>c a>b>c b>c>>>a") == "1a 2b 3c"
}

test "a skip by most of the judges doesn't sink a proposal" {
  expect ranks("abc", "c>a>b a>b/c a>b/c") == "1c 2a 3b"
}

test "proposals that nothing separates share a rank" {
  expect ranks("abcd", "a>bc>d a>bc>d a>b>d/c") == "1a 2b 2c 4d"
}

test "a circle is broken at its weakest link" {
  // a beats b by 3, b beats c by 3, and c beats a by 1.
  expect ranks("cba", "a>b>c a>b>c a>b>c b>c>a b>c>a c>a>b c>a>b") == "1a 2b 3c"
}

test "an even circle is a dead heat" {
  expect ranks("abcd", "a>b>c>d b>c>a>d c>a>b>d") == "1a 1b 1c 4d"
}

test "of two that are level head to head, the better record goes first" {
  expect ranks("bac", "a>c>b b>a>c") == "1a 2b 3c"
}

fn expect_fair_ranking(ballots: [Ballot]) {
  standings = rank(ballots, ids("abcdef"))
  for winner in standings {
    expect winner.rank == 1 + standings.count(other => other.rank < winner.rank)
    for loser in standings {
      lead = margin(ballots, winner.id, loser.id)

      // A win is overruled only if it's the weakest link of a circle.
      if lead > 0 and winner.rank >= loser.rank {
        expect reached_from(ballots, ids("abcdef"), loser.id, lead).has(winner.id)
      }
    }
  }

  // The order in which proposals and judges were entered gives nobody an edge.
  backwards = rank(ballots.reversed(), ids("fedcba"))
  expect standings.size == 6 and backwards.all(standing => standings.has(standing))
}

test "any ballots are ranked fairly" (marks: List<Marks>) {
  expect_fair_ranking(marks.map(ballot_from))
}

test "full ballots, which make more circles, are ranked fairly" {
  for seed in 0..500 { expect_fair_ranking(random_ballots(seed)) }
}

// A slow model of README.md's "How it counts".
fn model_ranking(ballots: [Ballot], proposals: [ProposalId]) -> List<Standing> {
  var standing_wins = Set<(ProposalId, ProposalId)>(), records = Map.of(proposals, id => (id, 0))
  for winner in proposals {
    for loser in proposals {
      lead = margin(ballots, winner, loser)
      if lead <= 0 { continue }
      records.get_or_insert(winner, 0) += 1
      records.get_or_insert(loser, 0) -= 1
      if not reached_from(ballots, proposals, loser, lead).has(winner) {
        standing_wins.add((winner, loser))
      }
    }
  }

  var standings = List<Standing>()
  for _ in proposals {
    left = proposals.filter(id => standings.all(it => it.id != id))
    free = left.filter(id => not left.any(rival => standing_wins.has((rival, id))))
    best = free.filter(id => free.all(rival => records[rival] <= records[id]))
    place = standings.size + 1
    for id in best { standings.push(Standing { id, rank: place }) }
  }

  standings
}

test "up to thirty proposals are ranked as a slow model does it, in any order" (seed: u64) {
  set_time_limit(2m)
  (proposals, ballots) = random_field(seed)
  expected = model_ranking(ballots, proposals)
  expect rank(ballots, proposals) == expected
  expect Set.of(rank(ballots.reversed(), proposals.reversed())) == Set.of(expected)
}
