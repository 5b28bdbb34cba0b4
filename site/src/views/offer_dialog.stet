// Lets the chair offer a card less than it asked, once they've seen whose result would change.
import widgets/dialog
import ../rules/ballot { ProposalId }
import ../rules/budget { Budget }
import ../rules/lineup { Reason }
import ../rules/money { Amount, amount_in, problem_with }
import ../rules/outcomes { changes_if_offered }
import ../rules/panel { Offer }
import ../session
import ./move_dialog { Consequences }

var offered_to: ProposalId? = none

pub fn ask_to_offer(proposal: ProposalId) { @offered_to = proposal }

// Another tab may end the discussion, clear the budget or open another panel meanwhile.
task drop_stale_offer {
  restart on session.panel.id, session.panel.stage, session.has_budget

  @offered_to = none
}

pub view OfferDialog() {
  if @offered_to is some(proposal)
      and session.asked_by(proposal) is some(asked)
      and session.results.prizes is :budget(budget) {
    <dialog.AlertDialog aria-label="Make an offer" on.close={@offered_to = none}>
      <OfferForm proposal={proposal} asked={asked} budget={budget} on.done={@offered_to = none}/>
    </dialog.AlertDialog>
  }
}

view OfferForm(proposal: ProposalId, asked: Amount, budget: Budget, on.done) {
  var typed = ""
  var reason = ""
  live amount = if amount_in(@typed) is some(sum) and sum < asked { some(sum) } else { none }

  fn submit() {
    offer = Offer { amount: @amount else return, reason: Reason.of(@reason.trim()) else return }
    if session.make_offer(proposal, offer) { on.done() }
  }

  <form on.submit={submit()}>
    <h2>"Offer {session.title_of(proposal)} less"</h2>
    <p>
      "It asked for {asked.with_commas()}."
      if session.panel.offers.get(proposal) is some(earlier) {
        " This replaces the offer of {earlier.amount.with_commas()}."
      }
    </p>
    <label>
      "Amount offered"
      <input autofocus inputmode="numeric" autocomplete="off" value={edit @typed}/>
    </label>
    if @amount is some(amount) {
      <Consequences changes={changes_if_offered(session.results.lineup, proposal, amount, budget)}/>
    } else if not @typed.is_blank() {
      <p class="danger" role="alert">
        {problem_with(@typed)?.advice else "An offer has to be less than was asked."}
      </p>
    }
    <label>"Reason" <input autocomplete="off" value={edit @reason}/></label>
    <p class="muted">"The offer and its reason go on the final list. Nobody's ballot changes."</p>
    <footer>
      <button type="button" on.click={on.done()}>"Cancel"</button>
      <button class="primary" disabled={@amount is none or @reason.is_blank()}>"Offer it"</button>
    </footer>
  </form>
}
