import random
import ./helpers {
  amended, ballot_of, id, ids, letter, needing, panel_of, random_move, random_panel_or_fund,
  with_moves,
}
import ./leader { Leader, leader_of }
import ./results { Results }
import ./verdicts { verdicts_of }

test "a reader put the card in any tier, on a ballot that's counted" {
  panel = amended(needing(panel_of("abcde", "a>b>c>d/e >>>>ab/c"), 2), it => {
    cy = it.add_judge("Cy") else panic("the name is free")
    it.replace_ballot(cy, ballot_of("abcde"))
    it.take_back(cy)
  })

  expect eligible(panel) == ids("ab") and Results(panel).unranked == ids("cde")
}

test "a card that beats every other comes first though too few read it" {
  panel = needing(panel_of("abc", "c>a>b a>b/c a>b/c", awards: 1), each(1, 2, 3))
  results = Results(panel)
  expect results.unranked.is_empty() and results.standings[0].id == id('c')
  expect leader_of(panel, results) == Leader { id: id('c'), is_outright: true }
}

test "to beat every rival, a card needs a rival, and has to beat those with too few readers too" {
  expect eligible(needing(panel_of("ab", "a/b"), 2)).is_empty()
  expect eligible(needing(panel_of("abcd", "c>a>b a>b>d"), 2)) == ids("ab")
  expect eligible(needing(panel_of("abcd", "cd>a>b a>b"), 2)) == ids("ab")
}

test "a proposal that was removed is no rival" {
  panel = amended(needing(panel_of("abc", "a>b>c"), 2), it => it.remove_proposal(id('a')))
  expect eligible(panel) == ids("b")
}

test "if more readers are needed than there are judges, only one that beats every rival is ranked" {
  expect eligible(needing(panel_of("ab", "a>b a>b"), Int.max_value())) == ids("a")
  panel = needing(panel_of("ab", "a>b b>a"), each(3, Int.max_value()))
  expect Results(panel).unranked == ids("ab") and verdicts_of(panel).is_empty()
  placed = verdicts_of(with_moves(panel, [("Bakery", 2)]))
  expect placed.map(it => "{letter(it.id)} {it.outcome.name}") == ["b wins"]
}

test "a recount doesn't unrank a card for the reader that it leaves out" {
  verdicts = verdicts_of(needing(panel_of("abc", "a>b>c a>b>c b>c/a", awards: 1), 2))
  expect verdicts[0].id == id('a') and verdicts[0].depends_on().is_empty()
}

fn beats_each_rival(panel: Panel, card: ProposalId) -> Bool {
  var rivals = 0, wins = 0
  for other in panel.proposals.keys() {
    if other == card { continue }
    var is_rival = false, lead = 0
    for (_, ballot) in panel.counted_ballots() {
      :ranked(theirs) = ballot.mark(other) else continue
      is_rival = true
      :ranked(own) = ballot.mark(card) else continue
      lead += (Int(theirs) - Int(own)).clamp(-1, 1)
    }

    rivals += Int(is_rival)
    wins += Int(lead > 0)
  }

  wins == rivals > 0
}

// A slow model, which needs one reader, and has the thinly read cards struck off every ballot,
// unless one beats each rival.
fn struck_off(panel: Panel, needed: Int) -> Panel {
  var model = amended(panel, it => {
    for judge in panel.judges.keys() { it.take_back(judge) }
    for card in panel.proposals.keys() {
      readers = panel.counted_ballots().filter(((_, ballot)) => ballot.mark(card) is :ranked(_))
      if readers.size >= needed or beats_each_rival(panel, card) { continue }
      for judge in panel.judges.keys() { it.mark(judge, card, :unplaced) }
    }

    for judge in panel.judges.keys() { it.hand_in(judge) }
  })

  for move in panel.moves { model.add_move(move) }
  for card, offer in panel.offers { expect model.make_offer(card, offer) }
  model
}

test "a card with too few readers counts as one that nobody ranked, unless it beats every rival" (
  seed: u64,
) {
  var dice = random.new(seed)
  var panel = random_panel_or_fund(edit dice, each(false, true))
  needed = 1 + dice.below(panel.judges.size + 1)
  var real = needing(panel, needed)
  for _ in 0..dice.below(5) {
    move = random_move(edit dice)
    panel.add_move(move)
    real.add_move(move)
  }

  model = struck_off(panel, needed)
  expect Results(real) == Results { ..Results(model), ballots: Results(panel).ballots }
  expect verdicts_of(real) == verdicts_of(model)
  expect needing(real, 1) == panel
}

test "cards are ranked and recounted as if those with too few readers had never been entered" (
  seed: u64,
) {
  var dice = random.new(seed)
  whole = random_panel_or_fund(edit dice, false)
  panel = needing(whole, 1 + dice.below(whole.judges.size))
  fewer = amended(whole, it => {
    for card in Results(panel).unranked { it.remove_proposal(card) }
  })

  expect Results(panel).standings == Results(fewer).standings
  expect Results(panel).circles == Results(fewer).circles
  expect verdicts_of(panel) == verdicts_of(fewer)
}
