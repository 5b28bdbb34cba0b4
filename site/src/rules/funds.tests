// Compares panels that have a budget with a slow model, which counts from the ballots each time.
import random
import ./ballot { ProposalId }
import ./budget { Share }
import ./helpers { ids, random_fund, random_move, random_panel }
import ./lineup { Lineup, Move }
import ./money { Amount }
import ./outcomes { Outcome }
import ./panel { Panel }
import ./ranking { computed_ranking }
import ./results { Results }
import ./verdicts { verdicts_of }

fn due(panel: Panel, card: ProposalId) -> Amount {
  panel.offers.get(card)?.amount else panel.proposals[card].amount else panic("each has an amount")
}

// Gives the shares of a to f after these moves, with or without one judge's ballot.
fn model_shares(panel: Panel, absent: Int?, moves: [Move]) -> List<Share> {
  var ballots = panel.counted_ballots().map(((_, ballot)) => ballot)
  if absent is some(at) { _ = ballots.remove(at) }
  board = Lineup(computed_ranking(ballots, ids("abcdef")), moves)
  var left: Int = panel.budget else panic("it's a fund"), shares = Map<ProposalId, Share>()
  for number in 1..=(panel.cutoff else 6) {
    place = ids("abcdef").filter(card => board.places(card)?.0 == number)
    for card in place.filter(it => due(panel, it) > left) { shares[card] = :passed_over(left) }
    others = place.filter(card => not shares.has(card))
    together = others.sum(card => Int(due(panel, card)))
    if together > left {
      for card in others { shares[card] = :tied }
      break
    }

    for card in others { shares[card] = :awarded(due(panel, card)) }
    left -= together
  }

  ids("abcdef").map(card => shares.get(card) else :unreached)
}

fn model_outcomes(panel: Panel, absent: Int?, moves: [Move]) -> List<Outcome> {
  model_shares(panel, absent, moves).map(share => {
    if share is :awarded(_) { Outcome.wins } else if share == :tied { :tied } else { :loses }
  })
}

fn changes_a_result(panel: Panel, absent: Int?, earlier: [Move], move: Move) -> Bool {
  model_outcomes(panel, absent, earlier + [move]) != model_outcomes(panel, absent, earlier)
}

fn moved_fund(seed: u64) -> Panel {
  var dice = random.new(seed)
  var panel = random_fund(edit dice)
  for _ in 0..dice.below(7) { panel.add_move(random_move(edit dice)) }
  panel
}

test "the board's shares are the model's, and fit the budget" (seed: u64) {
  panel = moved_fund(seed)
  results = Results(panel)
  expect ids("abcdef").map(card => results.share(card)) == model_shares(panel, none, panel.moves)
  expect ids("abcdef").map(card => results.outcome(card))
    == model_outcomes(panel, none, panel.moves)
  winners = ids("abcdef").filter(card => results.outcome(card) == :wins)
  expect results.awarded() == winners.sum(card => Int(due(panel, card)))
  expect results.awarded() <= (panel.budget else 0)
}

test "a move decides just if it changes some card's result" (seed: u64) {
  panel = moved_fund(seed)
  expect Results(panel).rulings.map(ruling => ruling.is_deciding) == List.filled_by(
    panel.moves.size,
    at => changes_a_result(panel, none, panel.moves[..at], panel.moves[at]),
  )
}

test "each recount shares out the budget afresh, and fits it" (seed: u64) {
  panel = moved_fund(seed)
  verdicts = verdicts_of(panel)
  for absent in 0..panel.judges.size {
    var made = List<Move>()
    for at, move in panel.moves {
      decides = changes_a_result(panel, none, panel.moves[..at], move)
      if decides or not changes_a_result(panel, absent, made, move) { made.push(move) }
    }

    expected = model_outcomes(panel, absent, made)
    for verdict in verdicts {
      expect verdict.recounts[absent].1 == expected[Int(verdict.id) - 1]
    }

    winners = verdicts.filter(verdict => verdict.recounts[absent].1 == :wins)
    expect winners.sum(verdict => Int(due(panel, verdict.id))) <= (panel.budget else 0)
  }
}

test "money changes no ballot or ranking, and does nothing once the budget is cleared" (seed: u64) {
  fund = moved_fund(seed)
  var cleared = copy fund
  expect cleared.set_budget(none)

  // The same seed gives the same ballots, with no money at all.
  var dice = random.new(seed)
  var plain = random_panel(edit dice)
  for move in fund.moves { plain.add_move(move) }
  expect fund.judges == plain.judges and Results(fund).standings == Results(plain).standings
  expect verdicts_of(cleared) == verdicts_of(plain)
  expect Results(cleared).rulings == Results(plain).rulings
}
