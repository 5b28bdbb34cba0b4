import ./helpers { ballots_of, ids, letter, random_ballots }
import ./ranking { rank }
import ./tally { margin }

// Writes each circle as its links, with a ! after those that are overruled.
fn circles(proposals: Str, text: Str) -> List<Text> {
  ballots = ballots_of(text)
  find_circles(ballots, rank(ballots, ids(proposals)))
    .map(circle => circle.links.map(describe).join(" "))
}

fn describe(link: Link) -> Text {
  "{letter(link.winner)}{link.score.higher}-{link.score.lower}{letter(link.loser)}"
    + if link.is_overruled { "!" } else { "" }
}

test "judges who agree make no circle, and nor do ties" {
  expect circles("abc", "a>b>c a>b>c").is_empty()
  expect circles("abc", "a>b>c c>b>a").is_empty()
}

test "a circle starts at its best member, and its narrowest win is overruled" {
  expect circles("dcba", "d>a>b>c a>b>c a>b>c b>c>a b>c>a c>a>b c>a>b") == ["a5-2b b5-2c c4-3a!"]
}

test "an even circle is listed once" {
  expect circles("abc", "a>b>c b>c>a c>a>b") == ["a2-1b! b2-1c! c2-1a!"]
}

test "skips can make a circle of four that has no shorter one inside it" {
  expect circles("abcd", "a>b a>b b>c b>c c>d c>d d>a") == ["a2-0b b2-0c c2-0d d1-0a!"]
}

test "every circle is real, and every proposal that's in a circle is shown in one" {
  for seed in 0..300 {
    ballots = random_ballots(seed)
    found = find_circles(ballots, rank(ballots, ids("abcdef")))
    for circle in found {
      for at, link in circle.links {
        expect margin(ballots, link.winner, link.loser) > 0
        expect link.loser == circle.links[(at + 1) % circle.links.size].winner
      }
    }

    for start in ids("abcdef") {
      var beaten = List<ProposalId>()
      for _ in 0..6 {
        beaten =
          ids("abcdef").filter(next => (beaten + [start]).any(it => margin(ballots, it, next) > 0))
      }

      expect found.any(circle => circle.has(start)) == beaten.has(start)
    }
  }
}
