// The panel that this browser keeps, and what's worked out from it.
import storage
import ./rules/ballot { Ballot, Mark, ProposalId }
import ./rules/lineup { Move, Place }
import ./rules/money { Amount }
import ./rules/panel { Awards, JudgeId, Name, Offer, Panel, Proposal, ReadersNeeded }
import ./rules/pasting { Leftover }
import ./rules/results { Results }
import ./rules/sample { sample_panel }

// This area outlasts a crash of the browser, which would otherwise cost someone their ballot.
live saved = storage.slot("panel", sample_panel(), area: :unsent)

pub live panel = @saved.value
pub live is_unreadable = @saved.is_unreadable
pub live title = if @panel.title.is_blank() { "Untitled panel" } else { @panel.title }
pub live is_ranking = @panel.stage == :ranking
pub live has_budget = @panel.budget is not none
pub live results = Results(@panel)
pub live close_calls = @results.close_calls()

pub fn title_of(id: ProposalId) -> Text { @panel.proposals.get(id)?.title else "" }

pub fn detail_of(id: ProposalId) -> Text { @panel.proposals.get(id)?.detail else "" }

// Without a budget, no amount is shown.
pub fn asked_by(id: ProposalId) -> Amount? {
  if @has_budget { @panel.proposals.get(id)?.amount } else { none }
}

pub fn open(other: Panel) { @saved.set(other) }

pub fn set_title(typed: Str) { @saved.change(it => it.set_title(typed)) }

pub fn set_awards(awards: Awards) { @saved.change(it => it.set_awards(awards)) }

pub fn set_budget(budget: Amount?) -> Bool { @saved.change(it => it.set_budget(budget)) }

pub fn set_cutoff(cutoff: Place?) { @saved.change(it => it.set_cutoff(cutoff)) }

pub fn set_readers_needed(count: ReadersNeeded, agreed: [Move]) -> Bool {
  @saved.change(it => it.set_readers_needed(count, agreed: agreed))
}

// Another copy of this panel, such as a later save, may have given out the next ids, and links and
// codes still use them. So each addition first skips a random number of ids.
fn skip_ids() {
  count = Size(Random.below(1_000_000_000))
  @saved.change(it => it.skip_ids(count))
}

// The rows are read with amounts if the chair was shown a budget as they typed.
pub fn add_paste(typed: Str) -> List<Leftover>? {
  has_amounts = copy @has_budget
  skip_ids()
  @saved.change(it => pasting.add_paste(edit it, typed, has_amounts))
}

pub fn reword_proposal(id: ProposalId, proposal: Proposal) -> Bool {
  @saved.change(it => it.reword_proposal(id, proposal))
}

pub fn remove_proposal(id: ProposalId) { @saved.change(it => it.remove_proposal(id)) }

pub fn add_judge(name: Name) -> JudgeId? {
  skip_ids()
  @saved.change(it => it.add_judge(name))
}

pub fn remove_judge(id: JudgeId) { @saved.change(it => it.remove_judge(id)) }

pub fn mark(judge: JudgeId, proposal: ProposalId, new_mark: Mark) {
  @saved.change(it => it.mark(judge, proposal, new_mark))
}

pub fn hand_in(judge: JudgeId) { @saved.change(it => it.hand_in(judge)) }

pub fn add_ballot(judge: JudgeId, ballot: Ballot) -> Bool {
  @saved.change(it => it.add_ballot(judge, ballot))
}

pub fn replace_ballot(judge: JudgeId, ballot: Ballot) {
  @saved.change(it => it.replace_ballot(judge, ballot))
}

pub fn take_back(judge: JudgeId) { @saved.change(it => it.take_back(judge)) }

pub fn begin_discussion() { @saved.change(it => it.begin_discussion()) }

pub fn reopen_ballots() { @saved.change(it => it.reopen_ballots()) }

pub fn add_move(move: Move) { @saved.change(it => it.add_move(move)) }

pub fn withdraw_move(at: Size, move: Move) { @saved.change(it => it.withdraw_move(at, move)) }

pub fn make_offer(id: ProposalId, offer: Offer) -> Bool {
  @saved.change(it => it.make_offer(id, offer))
}

pub fn withdraw_offer(id: ProposalId, offer: Offer) {
  @saved.change(it => it.withdraw_offer(id, offer))
}
