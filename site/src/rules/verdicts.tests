import random
import ./helpers {
  entered_as, id, ids, letter, panel_of, random_move, random_panel, random_panel_or_fund, titled,
  with_moves,
}
import ./lineup { Place }
import ./outcomes { changes_if_moved, outcome_without_budget }
import ./results { Results }

fn summary(panel: Panel) -> List<Text> {
  verdicts_of(panel).map(it => ([letter(it.id), "{it.outcome.name}"] + it.depends_on()).join(" "))
}

test "a unanimous panel depends on nobody" {
  expect summary(panel_of("abc", "a>b>c a>b>c")) == ["a wins", "b wins", "c loses"]
}

test "a win by one vote depends on each judge in the majority" {
  expect summary(panel_of("abc", "a>b>c a>c>b a>b>c"))
    == ["a wins", "b wins Ana Cy", "c loses Ana Cy"]
}

test "a winner that only one judge ranked depends on that judge" {
  expect summary(panel_of("abc", "b>c/a a>b>c b>c/a")) == ["a wins Ben", "b wins", "c loses Ben"]
}

test "every winner of a panel of one depends on its judge" {
  expect summary(panel_of("abc", "a>b>c")) == ["a wins Ana", "b wins Ana", "c loses"]
}

test "a card that the chair gave an award keeps it in every recount" {
  var panel = panel_of("abc", "a>b>c a>c>b a>b>c")
  panel.add_move(Move { proposal: id('c'), to: 2, reason: "Urgent" })
  expect summary(panel) == ["a wins", "c wins", "b loses"]
}

test "reordering the winners doesn't give an award to a card that a recount leaves unranked" {
  panel = with_moves(panel_of("abc", "a>b>c b>c/a b>c/a"), [("Apiary", 2)])
  expect summary(panel) == ["b wins", "a wins Ana", "c loses Ana"]
  expect verdicts_of(panel)[2].recounts[0] == ("Ana", :wins)
}

test "taking a card out of a dead heat decides, whether it goes up or down" {
  level = panel_of("ab", "a>b b>a", awards: 1)
  expect summary(with_moves(level, [("Bakery", 1)])) == ["b wins", "a loses"]
  expect summary(with_moves(level, [("Apiary", 2)])) == ["b wins", "a loses"]
}

test "a move that only reorders doesn't settle a recount's dead heat" {
  panel = panel_of("abcd", "a>b>c>d a>c>b>d a>b>c>d")
  expect summary(with_moves(panel, [("Bakery", 1)]))
    == ["b wins Ana Cy", "a wins", "c loses Ana Cy", "d loses"]
  expect summary(with_moves(panel, [("Choir", 4)]))
    == ["a wins", "b wins Ana Cy", "d loses", "c loses Ana Cy"]
}

test "placing an unranked card decides only if it gets an award" {
  panel = panel_of("abc", "a>b/c b/ac")
  expect summary(with_moves(panel, [("Choir", 3)])) == ["a wins Ana", "b wins", "c loses"]
  expect summary(with_moves(panel, [("Choir", 2)])) == ["a wins Ana", "c wins", "b loses Ana"]
}

test "whether a move decides follows the present number of awards" {
  var panel = with_moves(panel_of("abc", "a>b>c b>c/a b>c/a", awards: 1), [("Apiary", 2)])
  expect summary(panel) == ["b wins", "a loses", "c loses"]
  panel.set_awards(2)
  expect summary(panel) == ["b wins", "a wins Ana", "c loses Ana"]
}

test "withdrawing a move can change whether a later one decides" {
  var panel = with_moves(panel_of("abc", "a>b>c b>c/a b>c/a"), [("Apiary", 3), ("Apiary", 2)])
  expect summary(panel) == ["b wins", "a wins", "c loses"]
  panel.withdraw_move(0, copy panel.moves[0])
  expect summary(panel) == ["b wins", "a wins Ana", "c loses Ana"]
}

fn outcome_after(panel: Panel, absent: Int?, moves: [Move], proposal: ProposalId) -> Outcome {
  var ballots = panel.counted_ballots().map(((_, ballot)) => ballot)
  if absent is some(at) { _ = ballots.remove(at) }
  board = Lineup(computed_ranking(ballots, panel.proposals.keys()), moves)
  outcome_without_budget(board, proposal, panel.awards)
}

fn changes_own_outcome(panel: Panel, absent: Int?, earlier: [Move], move: Move) -> Bool {
  outcome_after(panel, absent, earlier + [move], move.proposal)
    != outcome_after(panel, absent, earlier, move.proposal)
}

// A slow model of which moves a recount makes, which counts from the ballots for every question.
fn moves_made_without(panel: Panel, absent: Int) -> List<Move> {
  var made = List<Move>()
  for at, move in panel.moves {
    decides = changes_own_outcome(panel, none, panel.moves[..at], move)
    if decides or not changes_own_outcome(panel, absent, made, move) { made.push(move) }
  }

  made
}

test "any mix of moves is recounted as a slow model does it" (seed: u64) {
  var dice = random.new(seed)
  var panel = random_panel(edit dice)
  for _ in 0..=dice.below(6) { panel.add_move(random_move(edit dice)) }
  verdicts = verdicts_of(panel)
  expect verdicts.map(verdict => verdict.id) == Results(panel).lineup.entries.map(entry => entry.id)
  for absent in 0..panel.judges.size {
    made = moves_made_without(panel, absent)
    for verdict in verdicts {
      expect verdict.outcome == outcome_after(panel, none, panel.moves, verdict.id)
      expect verdict.recounts[absent].1 == outcome_after(panel, absent, made, verdict.id)
    }
  }
}

test "moves that change nobody's award change no verdict" (seed: u64) {
  var dice = random.new(seed)
  var panel = random_panel_or_fund(edit dice, each(false, true))
  unmoved = verdicts_of(panel)
  for _ in 0..8 {
    move = random_move(edit dice)
    if changes_if_moved(Results(panel).lineup, move.proposal, move.to, panel.prizes()).is_empty() {
      panel.add_move(move)
    }
  }

  verdicts = verdicts_of(panel)
  expect unmoved.all(verdict => verdicts.has(verdict))
}

// Says all that the committee is told of each proposal, and what this next move would change.
fn facts_of(panel: Panel, title: Str, to: Place) -> List<Text> {
  results = Results(panel)
  var facts = List<Text>()
  for verdict in verdicts_of(panel) {
    (first, last) = results.lineup.places(verdict.id) else panic("it's on the board")
    recounts = verdict.recounts.map(((judge, outcome)) => "{outcome.name} without {judge}")
    facts.push("{title_of(panel, verdict.id)} {first}-{last} {verdict.outcome.name}")
    facts.push("{title_of(panel, verdict.id)} {recounts.join(", ")}")
    if results.share(verdict.id) is :passed_over(left) {
      facts.push("{title_of(panel, verdict.id)} passed over with {left}")
    }
  }

  for call in results.close_calls() {
    facts.push([title_of(panel, call.upper), title_of(panel, call.lower)].sorted().join(" near "))
  }

  for (card, outcome) in changes_if_moved(
    results.lineup,
    titled(panel, title),
    to,
    panel.prizes(),
  ) {
    facts.push("{title_of(panel, card)} would be {outcome.name}")
  }

  facts.sorted()
}

fn title_of(panel: Panel, card: ProposalId) -> Text { panel.proposals[card].title }

test "whatever the moves, the order of entry changes nothing that's said of a card" (seed: u64) {
  var dice = random.new(seed)
  var panel = random_panel_or_fund(edit dice, each(false, true)), order = ids("abcdef")
  expect panel.set_readers_needed(each(1, 2))
  for _ in 0..8 {
    move = random_move(edit dice)
    title = title_of(panel, move.proposal)
    dice.shuffle(edit order)
    expect facts_of(entered_as(panel, order), title, move.to) == facts_of(panel, title, move.to)
    panel.add_move(move)
  }
}
