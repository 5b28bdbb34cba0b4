import ./helpers {
  agreed_ballots, ballot_of, fund_of, id, panel_of, reopened, with_moves, with_offer,
}

const ana = JudgeId(3)

// Has the proposals a and b, and a judge who hasn't started.
fn fresh_panel() -> Panel {
  var panel = panel_of("ab", "")
  expect panel.add_judge("Ana") == ana
  panel
}

test "a name or a title can't be used twice, however it's capitalized" {
  var panel = fresh_panel()
  expect panel.add_judge("ANA") is none
  expect panel.add_proposal(Proposal { title: "apiary" }) is none
  expect not panel.reword_proposal(id('b'), Proposal { title: "Apiary" })
  expect panel.reword_proposal(id('a'), Proposal { title: "APIARY" })
}

test "a ballot that's handed in is hidden and fixed until it's taken back" {
  var panel = fresh_panel()
  panel.replace_ballot(ana, ballot_of("a>b"))
  panel.mark(ana, id('a'), :skipped)
  expect panel.open_ballot(ana) is none
  panel.take_back(ana)
  expect panel.open_ballot(ana) == ballot_of("a>b")
}

test "a second ballot replaces all of the first" {
  var panel = fresh_panel()
  panel.replace_ballot(ana, ballot_of("a>b"))
  panel.replace_ballot(ana, ballot_of("b"))
  panel.begin_discussion()
  expect panel.counted_ballots() == [("Ana", ballot_of("b"))]
}

test "the discussion needs a ballot, and counts only those that were handed in" {
  var panel = fresh_panel()
  panel.mark(ana, id('a'), :ranked(:weak))
  panel.begin_discussion()
  expect panel.stage == :ranking

  ben = panel.add_judge("Ben") else panic("the name is free")
  panel.replace_ballot(ben, ballot_of("b>a"))
  panel.begin_discussion()
  expect panel.counted_ballots() == [("Ben", ballot_of("b>a"))]
  expect panel.open_ballot(ana) is none
}

test "a large panel counts every ballot but the one that was taken back" {
  var panel = reopened(panel_of("ab", "a/b " + "a>b ".repeat(19) + "b>a ".repeat(20)))
  panel.take_back(ana)
  expect panel.counted_ballots().is_empty()
  panel.begin_discussion()
  expect panel.counted_ballots().map(((_, ballot)) => ballot)
    == List.filled(19, ballot_of("a>b")) + List.filled(20, ballot_of("b>a"))
}

test "reopening the ballots withdraws the chair's moves" {
  var panel = panel_of("ab", "a>b")
  panel.add_move(Move { proposal: id('b'), to: 1, reason: "Urgent" })
  expect panel.moves.size == 1
  panel.reopen_ballots()
  expect panel.moves.is_empty() and panel.handed_in() == 1
}

test "withdrawing a move leaves its twin, and a stale request withdraws nothing" {
  unmoved = panel_of("ab", "a>b")
  var panel = with_moves(unmoved, [("Bakery", 1), ("Apiary", 1), ("Bakery", 1)])
  twin = copy panel.moves[2]
  for at in [2, 2, 1] {
    panel.withdraw_move(at, twin)
    expect panel == with_moves(unmoved, [("Bakery", 1), ("Apiary", 1)])
  }
}

test "a saved panel reads back, unless it has been altered to break a rule" {
  var panel = panel_of("ab", "a>b b/a")
  panel.add_move(Move { proposal: id('b'), to: 1, reason: "Urgent" })
  saved = json.encode(panel)
  expect json.try_decode<Panel>(saved) == panel
  expect json.try_decode<Panel>(saved.replace("Urgent", " ")) is none
  expect json.try_decode<Panel>(saved.replace("discussion", "ranking")) is none
  expect json.try_decode<Panel>(saved.replace(`"next_id":5`, `"next_id":2`)) is none
}

test "a file that has already been saved still reads" {
  file = """
    \{"id":"test","title":"","awards":2,"stage":"discussion",
    "proposals":[[1,\{"title":"Apiary","detail":""}],[2,\{"title":"Bakery","detail":""}]],
    "judges":[[3,\{"name":"Ana","is_handed_in":true,
    "ballot":\{"marks":[[1,\{"ranked":"strongest"}],[2,"skipped"]]}}]],
    "moves":[\{"proposal":2,"to":1,"reason":"Less urgent"}],"next_id":4}
    """
  expect json.try_decode<Panel>(file) == with_moves(panel_of("ab", "a/b"), [("Bakery", 1)])
  expect json.try_decode<Panel>(file)?.readers_needed == 1
}

test "the number of readers needed is saved, and is a whole number from 1 up" {
  var panel = panel_of("ab", "a>b")
  expect panel.readers_needed == 1
  expect panel.set_readers_needed(3)
  saved = json.encode(panel)
  expect json.try_decode<Panel>(saved)?.readers_needed == 3
  altered = saved.replace(`"readers_needed":3`, `"readers_needed":` + each("0", "-1", "2.5"))
  expect json.try_decode<Panel>(altered) is none
}

test "a panel that was saved with a move on a card with too few readers keeps it" {
  panel = with_moves(panel_of("abc", "a>c>b a>b"), [("Choir", 3)])
  saved = json.encode(panel).replace(`"readers_needed":1`, `"readers_needed":2`)
  opened = json.try_decode<Panel>(saved) else panic("it breaks no rule")
  expect opened.readers_needed == 2 and opened.moves == panel.moves
}

test "a discussion can't have a budget while an amount is missing, whichever comes first" {
  var panel = panel_of("abc", "a>b/c")
  expect not panel.set_budget(100) and panel.budget is none
  panel.reopen_ballots()
  expect panel.set_budget(100)
  for card, proposal in copy panel.proposals {
    panel.begin_discussion()
    expect panel.stage == :ranking and panel.unpriced().first() == proposal.title
    expect panel.reword_proposal(card, Proposal { ..proposal, amount: 50 })
  }

  panel.begin_discussion()
  expect panel.stage == :discussion and panel.set_budget(200) and panel.set_budget(none)
}

test "an offer needs a discussion, a budget and a card that asked for more" {
  offer = Offer { amount: 4999, reason: "Ovens only" }
  var panel = fund_of(agreed_ballots, budget: none)
  expect not panel.make_offer(id('b'), offer)
  expect panel.set_budget(10_000)
  expect not panel.make_offer(id('b'), Offer { ..offer, amount: 5000 })
  expect not panel.make_offer(id('z'), offer)
  expect panel.make_offer(id('b'), offer)
  panel.reopen_ballots()
  expect not panel.make_offer(id('b'), offer) and panel.offers.is_empty()
}

test "a new offer replaces the old, which a stale request then can't withdraw" {
  others = with_offer(fund_of(agreed_ballots), "Apiary", 4000)
  var panel = with_offer(with_offer(others, "Bakery", 4000), "Bakery", 4500)
  panel.withdraw_offer(id('b'), Offer { amount: 4000, reason: "Ovens only" })
  expect panel == with_offer(others, "Bakery", 4500)
  panel.withdraw_offer(id('b'), Offer { amount: 4500, reason: "Ovens only" })
  expect panel == others
}

test "a saved fund reads back, unless it has been altered to break a rule" {
  panel = with_offer(fund_of(agreed_ballots, cutoff: 3), "Bakery", 4000)
  saved = json.encode(panel)
  expect json.try_decode<Panel>(saved) == panel
  for (whole, altered) in [
    (`"amount":4000`, `"amount":5000`),
    (`"amount":4000`, `"amount":0`),
    (`,"amount":3000`, ""),
    (`"budget":10000`, `"budget":1000000000`),
    (`"cutoff":3`, `"cutoff":0`),
    ("Ovens only", " "),
    ("discussion", "ranking"),
  ] {
    expect json.try_decode<Panel>(saved.replace(whole, altered)) is none
  }
}
