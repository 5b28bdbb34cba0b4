import ./helpers { ballots_of, ids, letter, random_ballots, random_field, reached_from }
import ./ranking { rank }
import ./tally { margin }

// Writes each circle as its links, with a ! after those that are overruled.
fn circles(proposals: Str, text: Str) -> List<Text> {
  ballots = ballots_of(text)
  find_circles(ballots, rank(ballots, ids(proposals)))
    .map(circle => circle.links.map(describe).join(" "))
}

fn describe(link: Link) -> Text {
  "{letter(link.winner)}{link.score.higher}-{link.score.lower}{letter(link.loser)}"
    + if link.is_overruled { "!" } else { "" }
}

test "judges who agree make no circle, and nor do ties" {
  expect circles("abc", "a>b>c a>b>c").is_empty()
  expect circles("abc", "a>b>c c>b>a").is_empty()
}

test "a circle starts at its best member, and its narrowest win is overruled" {
  expect circles("dcba", "d>a>b>c a>b>c a>b>c b>c>a b>c>a c>a>b c>a>b") == ["a5-2b b5-2c c4-3a!"]
}

test "an even circle is listed once" {
  expect circles("abc", "a>b>c b>c>a c>a>b") == ["a2-1b! b2-1c! c2-1a!"]
}

test "skips can make a circle of four that has no shorter one inside it" {
  expect circles("abcd", "a>b a>b b>c b>c c>d c>d d>a") == ["a2-0b b2-0c c2-0d d1-0a!"]
}

test "a circle can run through all the proposals" {
  alphabet = "abcdefghijklmnopqrstuvwxyz"
  wins = List.filled_by(25, at => "{alphabet[at..at + 1]}>{alphabet[at + 1..at + 2]}")
  expect circles(alphabet, "{(wins + wins).join(" ")} z>a")
    == ["{wins.join(" ").replace(">", "2-0")} z1-0a!"]
}

fn expect_true_circles(proposals: [ProposalId], ballots: [Ballot]) {
  standings = rank(ballots, proposals)
  found = find_circles(ballots, standings)
  var set_aside = Set<(ProposalId, ProposalId)>(), explained = Set<(ProposalId, ProposalId)>()
  for circle in found {
    expect Set.of(circle.links.map(link => link.winner)).size == circle.links.size
    for at, link in circle.links {
      expect margin(ballots, link.winner, link.loser) > 0
      expect link.loser == circle.links[(at + 1) % circle.links.size].winner
      if link.is_overruled { set_aside.add((link.winner, link.loser)) }
      if circle.links.all(other => other.score.margin() >= link.score.margin()) {
        explained.add((link.winner, link.loser))
      }
    }
  }

  for winner in standings {
    expect found.any(circle => circle.has(winner.id))
      == reached_from(ballots, proposals, winner.id, 1).has(winner.id)

    // Just the overruled wins are marked, and each is shown as the narrowest of some circle.
    for loser in standings {
      is_overruled = margin(ballots, winner.id, loser.id) > 0 and winner.rank >= loser.rank
      expect set_aside.has((winner.id, loser.id)) == is_overruled
      expect not is_overruled or explained.has((winner.id, loser.id))
    }
  }
}

test "every circle is real, and every proposal that's in a circle is shown in one" {
  for seed in 0..300 { expect_true_circles(ids("abcdef"), random_ballots(seed)) }
}

test "the circles are real and leave no member out, for up to thirty proposals with any skips" (
  seed: u64,
) {
  (proposals, ballots) = random_field(seed)
  expect_true_circles(proposals, ballots)
}
