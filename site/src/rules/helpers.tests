import random
import ./ballot { Ballot, Mark, ProposalId, Tier }
import ./lineup { Lineup, Move, Place }
import ./money { Amount }
import ./panel { Name, Offer, Panel, Proposal, ReadersNeeded }
import ./ranking { computed_ranking }
import ./tally { margin }

// In tests, the proposals are called a, b, c and so on.
pub fn id(letter: u8) -> ProposalId { ProposalId(Int(letter) - 96) }

pub fn ids(letters: Str) -> List<ProposalId> { letters.bytes.map(id) }

// Reads a ballot such as "ab>c/d", which ties a with b, puts c a tier lower, and skips d.
pub fn ballot_of(text: Str) -> Ballot {
  (tiers, skips) = text.cut('/')
  var ballot = Ballot {}
  for level, letters in tiers.split('>').list() {
    for proposal in ids(letters) { ballot.place(proposal, :ranked(Tier.all[level])) }
  }

  for proposal in ids(skips else "") { ballot.place(proposal, :skipped) }
  ballot
}

pub fn ballots_of(text: Str) -> List<Ballot> { text.words().list().map(ballot_of) }

pub fn letter(proposal: ProposalId) -> Text { "{Char(u8(Int(proposal) + 96))}" }

// Generated marks for the proposals a to f. With so few, circles and ties come up often.
pub type Marks = [Mark; 6]

pub fn ballot_from(marks: Marks) -> Ballot {
  var ballot = Ballot {}
  for at, proposal in ids("abcdef") { ballot.place(proposal, marks[at]) }
  ballot
}

// Seven ballots that put each of a to f in a tier.
pub fn random_ballots(seed: Int) -> List<Ballot> {
  var dice = random.new(u64(seed))
  List.filled_by(7, _ => {
    Ballot { marks: Map.of(ids("abcdef"), each_id => (each_id, :ranked(Tier.all[dice.below(5)]))) }
  })
}

// Up to thirty proposals and fifteen judges. In some fields nearly every card is skipped, which
// makes long circles, and pairs that nobody compared.
pub fn random_field(seed: u64) -> (List<ProposalId>, List<Ballot>) {
  var dice = random.new(seed)
  proposals = List.filled_by(dice.below(31), at => ProposalId(at + 1))
  percent_ranked = [10, 25, 60, 90][dice.below(4)]
  var ballots = List.filled(1 + dice.below(15), Ballot {})
  for edit ballot in ballots {
    for proposal in proposals {
      if dice.below(100) < percent_ranked {
        ballot.place(proposal, :ranked(Tier.all[dice.below(5)]))
      } else if dice.below(2) == 0 {
        ballot.place(proposal, :skipped)
      }
    }
  }

  (proposals, ballots)
}

// A slow search for all that a chain of wins leads to, where each is by at least `least` votes.
pub fn reached_from(
  ballots: [Ballot],
  proposals: [ProposalId],
  from: ProposalId,
  least: Int,
) -> List<ProposalId> {
  var reached = List<ProposalId>(), to_visit: List<ProposalId> = [from]
  while to_visit.pop() is some(winner) {
    beaten = proposals.filter(it => not reached.has(it) and margin(ballots, winner, it) >= least)
    reached.extend(beaten)
    to_visit.extend(beaten)
  }

  reached
}

const titles: List<Name> = ["Apiary", "Bakery", "Choir", "Dance", "Elms", "Ferry"]
const judges: List<Name> = ["Ana", "Ben", "Cy", "Di", "Ed", "Flo", "Gus"]

// A large panel runs out of names, and numbers the rest.
fn name_at(names: [Name], at: Int) -> Name {
  names.get(at) else Name.of("No. {at + 1}") else panic("it isn't blank")
}

// Makes a panel in which each ballot has been handed in, and the discussion has begun if it can.
pub fn panel_of(proposals: Str, ballots: Str, awards: Int = 2) -> Panel {
  var made = Panel("test")
  made.set_awards(awards)
  for at in 0..proposals.size {
    _ = made.add_proposal(Proposal { title: name_at(titles, at) })
  }

  for at, ballot in ballots_of(ballots) {
    judge = made.add_judge(name_at(judges, at)) else panic("the names differ")
    made.replace_ballot(judge, ballot)
  }

  made.begin_discussion()
  made
}

// Reopens the ballots for a change that the discussion wouldn't allow, and then begins it again.
pub fn amended(take panel: Panel, change: fn(edit Panel)) -> Panel {
  panel.reopen_ballots()
  change(edit panel)
  panel.begin_discussion()
  panel
}

pub fn reopened(take panel: Panel) -> Panel {
  panel.reopen_ballots()
  panel
}

// These are three judges' ballots, for a fund.
pub const agreed_ballots = "a>b>c>d a>b>c>d a>b>c>d"
pub const level_ballots = "ab>c>d ab>c>d ab>c>d"
pub const divided_ballots = "a>b>c>d a>b>c>d b>a>c>d"

// Makes a panel with a proposal for each amount, and begins its discussion.
pub fn fund_of(
  ballots: Str,
  budget: Amount? = 10_000,
  cutoff: Place? = none,
  amounts: List<Amount> = [6000, 5000, 3000, 1000],
) -> Panel {
  amended(panel_of("abcd"[..amounts.size], ballots), made => {
    for at, amount in amounts { made.set_amounts([ProposalId(at + 1)], amount) }
    expect made.set_budget(budget)
    made.set_cutoff(cutoff)
  })
}

pub fn with_offer(take panel: Panel, title: Str, amount: Amount) -> Panel {
  expect panel.make_offer(titled(panel, title), Offer { amount, reason: "Ovens only" })
  panel
}

pub fn needing(take panel: Panel, readers: ReadersNeeded) -> Panel {
  expect panel.set_readers_needed(readers)
  panel
}

pub fn titled(panel: Panel, title: Str) -> ProposalId {
  panel.proposals.keys().first_where(key => panel.proposals[key].title == title)
    else panic("no such title")
}

// Makes the chair's moves in order. Each gives a proposal's title, and its new place.
pub fn with_moves(take panel: Panel, moves: [(Str, Place)]) -> Panel {
  for (title, to) in moves {
    panel.add_move(Move { proposal: titled(panel, title), to, reason: "Less urgent" })
  }

  panel
}

// Makes the same panel again, with its proposals entered in this order, and so with other ids.
pub fn entered_as(panel: Panel, order: [ProposalId]) -> Panel {
  var made = Panel(panel.id), new_ids = Map<ProposalId, ProposalId>()
  made.set_awards(panel.awards)
  expect made.set_budget(panel.budget)
  made.set_cutoff(panel.cutoff)
  expect made.set_readers_needed(panel.readers_needed)
  for old_id in order {
    new_ids[old_id] = made.add_proposal(panel.proposals[old_id]) else panic("the titles differ")
  }

  for (name, ballot) in panel.counted_ballots() {
    judge = made.add_judge(Name(name)) else panic("the names differ")
    made.replace_ballot(judge, Ballot {
      marks: Map.of(order, it => (new_ids[it], ballot.mark(it))),
    })
  }

  made.begin_discussion()
  for move in panel.moves {
    made.add_move(Move { ..move, proposal: new_ids[move.proposal] })
  }

  for card, offer in panel.offers { expect made.make_offer(new_ids[card], offer) }

  made
}

// Up to four judges put six cards in three tiers or skip them, so there are often dead heats, and
// cards that one judge or nobody ranked.
pub fn random_panel(edit dice: random.Rng) -> Panel {
  ballots = List.filled_by(1 + dice.below(4), _ => {
    var piles: List<Text> = ["", "", "", ""]
    for card in "abcdef".chars { piles[dice.below(4)].push_char(card) }
    "{piles[..3].join(">")}/{piles[3]}"
  })

  panel_of("abcdef", ballots.join(" "), awards: 1 + dice.below(6))
}

// The sums are small, so that cards often fit exactly, or just fail to.
pub fn random_fund(edit dice: random.Rng) -> Panel {
  var panel = amended(random_panel(edit dice), made => {
    for card in ids("abcdef") { made.set_amounts([card], Amount(1 + dice.below(6))) }
    expect made.set_budget(Amount(1 + dice.below(16)))
    made.set_cutoff(Place.of(dice.below(8) - 1))
  })

  for _ in 0..dice.below(5) {
    offer = Offer { amount: 1 + dice.below(3), reason: "In part" }
    _ = panel.make_offer(ids("abcdef")[dice.below(6)], offer)
  }

  panel
}

pub fn random_panel_or_fund(edit dice: random.Rng, has_budget: Bool) -> Panel {
  if has_budget { random_fund(edit dice) } else { random_panel(edit dice) }
}

pub fn random_move(edit dice: random.Rng) -> Move {
  Move { proposal: ids("abcdef")[dice.below(6)], to: 1 + dice.below(7), reason: "Because" }
}

// Makes a board of a to d. Each move gives a card's letter, and its new place.
pub fn lineup_of(ballots: Str, moves: [(u8, Place)] = []) -> Lineup {
  standings = computed_ranking(ballots_of(ballots), ids("abcd"))
  Lineup(standings, moves.map(((card, to)) => Move { proposal: id(card), to, reason: "Because" }))
}
