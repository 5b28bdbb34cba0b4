import random
import ../rules/helpers {
  id, needing, panel_of, random_move, random_fund, random_panel, random_panel_or_fund, with_moves,
}
import ../rules/lineup { Move, Place, Reason }
import ../rules/sample { sample_panel }

// Gives the place, title and finding of each result that depends on a single judge.
fn warnings(panel: Panel) -> List<Text> {
  fragile = report(panel, Results(panel)).filter(line => line.is_fragile)
  fragile.map(line => "{line.place} {line.title}: {line.finding}")
}

// The lists below were checked against a separate program, from the sample's marks.
fn sample_warnings(moves: [(Str, Place)]) -> List<Text> {
  warnings(with_moves(sample_panel(), moves))
}

test "moving a winner down among the winners changes no finding" {
  expect sample_warnings([("Free Swim Lessons", 8)]) == [
    "6 Step-Free Shopfronts: Depends on Bruno and on Gita",
    "7 Repair Café: Depends on Emeka and on Gita",
    "8 Free Swim Lessons: Depends on Amara",
    "9 Skate Bowl: Wins without Amara, Bruno or Gita",
    "10 Bike Bus to School: Wins without Emeka or Gita",
  ]
}

test "moving a winner up changes no finding" {
  expect sample_warnings([("Repair Café", 7)]) == [
    "6 Free Swim Lessons: Depends on Amara",
    "7 Repair Café: Depends on Emeka and on Gita",
    "8 Step-Free Shopfronts: Depends on Bruno and on Gita",
    "9 Skate Bowl: Wins without Amara, Bruno or Gita",
    "10 Bike Bus to School: Wins without Emeka or Gita",
  ]
}

test "reordering the reserves changes no finding" {
  expect sample_warnings([("Bike Bus to School", 9)]) == [
    "6 Free Swim Lessons: Depends on Amara",
    "7 Step-Free Shopfronts: Depends on Bruno and on Gita",
    "8 Repair Café: Depends on Emeka and on Gita",
    "9 Bike Bus to School: Wins without Emeka or Gita",
    "10 Skate Bowl: Wins without Amara, Bruno or Gita",
  ]
}

test "a reserve that the chair gives an award wins in every recount" {
  expect sample_warnings([("Skate Bowl", 8)]) == [
    "6 Free Swim Lessons: Depends on Amara and on Freya",
    "7 Step-Free Shopfronts: Depends on Bruno, on Emeka and on Gita",
    "9 Repair Café: Wins without Amara, Bruno or Freya",
    "10 Bike Bus to School: Wins without Gita. Dead heat without Emeka",
  ]
}

test "a reordering counts in the recounts when a later move pushes its card out" {
  expect sample_warnings([("Free Swim Lessons", 8), ("Skate Bowl", 3)]) == [
    "7 Step-Free Shopfronts: Depends on Bruno and on Gita",
    "8 Repair Café: Depends on Emeka and on Gita",
    "9 Free Swim Lessons: Wins without Bruno or Gita",
    "10 Bike Bus to School: Wins without Emeka or Gita",
  ]
}

test "no finding in the sample rests on which of two level cards was entered first" {
  found = sample_warnings([("Skate Bowl", 8), ("Bike Bus to School", 8)])
  expect found.has("7 Step-Free Shopfronts: Depends on Bruno and on Gita")
  expect found.has("9 Skate Bowl: Wins without Gita")
}

fn sample_line(title: Str, moves: [(Str, Place)]) -> Line {
  panel = with_moves(sample_panel(), moves)
  report(panel, Results(panel)).first_where(line => line.title == title) else panic("it's listed")
}

test "a winner that the chair moves out, and then back in, is there by the chair's decision" {
  swim = "Free Swim Lessons"
  out = sample_line(swim, [(swim, 9)])
  expect out.outcome == :loses and out.finding.starts_with("By the chair's decision")
  back = sample_line(swim, [(swim, 9), (swim, 6)])
  expect back.outcome == :wins and back.finding == "By the chair's decision"
  expect back.chairs_note.moves
    == "Moved from 6: “Less urgent” (decides), then “Less urgent” (decides)"
  expect sample_line("Repair Café", [(swim, 9), (swim, 6)]).finding
    == "Depends on Amara, on Emeka and on Gita"
}

test "a move that only reorders is marked so, and isn't the chair's decision" {
  line = sample_line("Free Swim Lessons", [("Free Swim Lessons", 8)])
  expect line.chairs_note.moves == "Moved from 6: “Less urgent” (only reorders)"
  expect line.finding == "Depends on Amara"
}

test "a result that another card's move has since changed isn't the chair's decision" {
  line = sample_line("Skate Bowl", [("Skate Bowl", 8), ("Bike Bus to School", 8)])
  expect line.place == "9" and line.finding == "Wins without Gita"
  expect line.chairs_note.moves == "Moved from 9: “Less urgent” (decides)"
}

test "any other finding follows the chair's decision, after a full stop" {
  recounts: List<(Text, Outcome)> = [("Ana", :wins), ("Ben", :tied)]
  expect finding(Verdict { id: id('a'), outcome: :wins, recounts }, is_chairs_decision: true)
    == "By the chair's decision. Depends on Ben"
  expect finding(Verdict { id: id('a'), outcome: :loses, recounts }, is_chairs_decision: true)
    == "By the chair's decision. Wins without Ana. Dead heat without Ben"
}

// The model here only watches the board before and after each move.
test "whatever the moves, the list tells the chair's decisions from the judges'" (seed: u64) {
  var dice = random.new(seed)
  var panel = random_panel(edit dice)
  var given = Map<ProposalId, Outcome>(), reasons = Map<ProposalId, List<Text>>()
  for at in 0..dice.below(10) {
    move = Move { ..random_move(edit dice), reason: Reason("No. {at}") }
    before = Results(panel).outcome(move.proposal)
    panel.add_move(move)
    after = Results(panel).outcome(move.proposal)
    if after != before { given[move.proposal] = after }
    kind = if after != before { "decides" } else { "only reorders" }
    reasons.get_or_insert(move.proposal, []).push("“No. {at}” ({kind})")
  }

  for line in report(panel, Results(panel)) {
    card = ProposalId(line.id)
    expect (line.chairs_note.moves.cut_text(": ").1 else "")
      == (reasons.get(card) else []).join(", then ")
    is_chairs = given.has(card) and given.get(card) == line.outcome
    (first, others) = line.finding.cut_text(". ")
    expect (first == "By the chair's decision") == is_chairs
    expect line.finding.contains("Wins without any one judge")
      == (line.outcome == :wins and not line.is_fragile and not is_chairs)
    if is_chairs { expect (others is not none) == line.is_fragile }
  }
}

fn outcomes_in(panel: Panel) -> List<Outcome> {
  results = Results(panel)
  panel.proposals.keys().map(card => results.outcome(card))
}

// This one also withdraws each winner's offer, to see whether it still wins.
test "with a budget, the list tells the chair's decisions from the judges'" (seed: u64) {
  var dice = random.new(seed)
  var panel = random_fund(edit dice)
  var given = Map<ProposalId, Outcome>(), reasons = Map<ProposalId, List<Text>>()
  for at in 0..dice.below(8) {
    move = Move { ..random_move(edit dice), reason: Reason("No. {at}") }
    before = outcomes_in(panel)
    panel.add_move(move)
    (after, own) = (outcomes_in(panel), Int(move.proposal) - 1)
    if after[own] != before[own] { given[move.proposal] = after[own] }
    kind = if after != before { "decides" } else { "only reorders" }
    reasons.get_or_insert(move.proposal, []).push("“No. {at}” ({kind})")
  }

  for line in report(panel, Results(panel)) {
    card = ProposalId(line.id)
    expect (line.chairs_note.moves.cut_text(": ").1 else "")
      == (reasons.get(card) else []).join(", then ")
    var unoffered = copy panel
    if panel.offers.get(card) is some(offer) { unoffered.withdraw_offer(card, offer) }
    needs_offer = line.outcome == :wins and Results(unoffered).outcome(card) != :wins
    expect line.finding.starts_with("By the chair's decision")
      == (needs_offer or (given.has(card) and given.get(card) == line.outcome))
    due = if line.chairs_note.offer is some(offer) { Int(offer.amount) } else { line.asked else 0 }
    expect line.awarded == if line.outcome == :wins { due } else { 0 }
  }

  // Once the budget is cleared, the list has no trace of it.
  expect panel.set_budget(none)
  var same_dice = random.new(seed)
  var plain = random_panel(edit same_dice)
  for move in panel.moves { plain.add_move(move) }
  expect report(panel, Results(panel)) == report(plain, Results(plain))
}

test "a finding ends with its readers just if there are some, but too few" (seed: u64) {
  var dice = random.new(seed)
  var panel = random_panel_or_fund(edit dice, each(false, true))
  needed = 1 + dice.below(5)
  expect panel.set_readers_needed(needed)
  for _ in 0..dice.below(5) { panel.add_move(random_move(edit dice)) }
  for line in report(panel, Results(panel)) {
    card = ProposalId(line.id)
    readers = panel.counted_ballots().count(((_, ballot)) => ballot.mark(card) is :ranked(_))
    if 0 < readers < needed {
      expect line.finding.split_text(". ").list().last()
        == "Read by {readers} of the {needed} needed"
    } else {
      expect not line.finding.contains("Read by")
    }

    expect line.finding.contains("No judge ranked it") == (readers == 0 and line.outcome is none)
  }
}

test "a placed card's readers follow any other finding, after a full stop" {
  panel = needing(panel_of("abcd", "a>c>b>d a>b>d/c a>b>d/c"), 2)
  for (moves, expected) in [
    (1, "Read by 1 of the 2 needed"),
    (2, "Wins without any one judge. Read by 1 of the 2 needed"),
  ] {
    moved = with_moves(panel, [("Choir", Place(3)), ("Apiary", Place(4))][..moves])
    expect report(moved, Results(moved)).first_where(line => line.title == "Choir")?.finding
      == expected
  }
}

test "each judge that a winner depends on gets an “on” of their own" (outcomes: List<Outcome>) {
  recounts = List.filled_by(outcomes.size, at => ("Judge {at}.", outcomes[at]))
  text = finding(Verdict { id: ProposalId(1), outcome: :wins, recounts })
  for (judge, outcome) in recounts { expect text.contains(" on {judge}") == (outcome != :wins) }
}

test "a card's line has all of the chair's reasons, in order" {
  var panel = with_moves(panel_of("abc", "a>b/c"), [("Choir", 3)])
  panel.add_move(Move { proposal: id('c'), to: 1, reason: "Urgent after all" })
  expect report(panel, Results(panel)).map(line => line.chairs_note.moves) == [
    "Added by the chair: “Less urgent” (only reorders), then “Urgent after all” (decides)",
    "",
    "",
  ]
}

test "an applicant's words can't add a cell or a formula to the spreadsheet" {
  line = Line { id: 1, place: "1", title: `Tea, "cake"`, detail: "=1+1" }
  expect spreadsheet([line]).lines()[1].contains(`"Tea, ""cake""","'=1+1"`)
}
