// What the committee should talk about, shown beside the combined board.
import icons { Icon }
import ../rules/ballot { ProposalId }
import ../rules/lineup { Move }
import ../rules/panel { Offer }
import ../rules/results { CloseCall }
import ../session
import ./circle_figure { CircleFigure }
import ./questions { confirm }
import ./words { score_text }

const circles_at_first = 2
const close_calls_at_first = 6

pub view Moves() {
  <section class="box chair" aria-label="The chair's moves" tabindex="-1">
    <h3><Icon name={icons.gavel}/>"The chair's moves"</h3>
    if session.panel.moves.is_empty() {
      <p>"None so far. Drag a card to move it, and give a reason."</p>
    }
    for at, move in session.panel.moves key at {
      <DecisionRow
        class="move"
        proposal={move.proposal}
        effect="to place {move.to}"
        reason={move.reason}
        button_label="Withdraw move {at + 1}"
        on.withdraw={withdraw(:move(at, move))}
      />
    }
  </section>
}

// Offers outlast a budget that's cleared, so they stay in sight.
pub view Offers() {
  if not session.has_budget and session.panel.offers.is_empty() { return }
  <section class="box chair" aria-label="The chair's offers" tabindex="-1">
    <h3><Icon name={icons.coins}/>"The chair's offers"</h3>
    if not session.has_budget {
      <p>"These do nothing without a budget."</p>
    } else if session.panel.offers.is_empty() {
      <p>"None so far. Open a card to offer it less than it asked."</p>
    }
    for id, offer in session.panel.offers {
      <DecisionRow
        class="offer"
        proposal={id}
        effect="is offered {offer.amount.with_commas()}"
        reason={offer.reason}
        button_label="Withdraw the offer to {session.title_of(id)}"
        on.withdraw={withdraw(:offer(id, offer))}
      />
    }
  </section>
}

view DecisionRow(
  proposal: ProposalId,
  effect: Str,
  reason: Str,
  button_label: Str,
  on.withdraw,
  ...div,
) {
  <div class="decision" ...>
    <div>
      <p><b>{session.title_of(proposal)}</b> " {effect}"</p>
      <p class="muted">{reason}</p>
    </div>
    <button class="ghost small" aria-label={button_label} on.click={on.withdraw()}>
      "Withdraw"
    </button>
  </div>
}

type Decision = move(at: Size, move: Move) | offer(id: ProposalId, offer: Offer)

action withdraw(decision: Decision) {
  skip if running

  question = match decision {
    :move(_, move) => "Withdraw the move of {session.title_of(move.proposal)}?"
    :offer(id, _) => "Withdraw the offer to {session.title_of(id)}?"
  }

  detail = "Its reason is taken off the record too."
  if not await confirm(question, detail: detail, accept: "Withdraw it") { return }
  match decision {
    :move(at, move) => session.withdraw_move(at, move)
    :offer(id, offer) => session.withdraw_offer(id, offer)
  }
}

pub view Circles() {
  var shows_all = false
  live circles = session.results.circles

  <section class="box circle" aria-label="Circles">
    <h3><Icon name={icons.refresh_cw}/>"Circles"</h3>
    if @circles.is_empty() {
      <p>"There are none. No chain of wins leads back to where it began."</p>
    } else {
      <p>"Each beats the next, so no order can honor them all. The narrowest win gives way."</p>
    }
    for at, circle in @circles if @shows_all or at < circles_at_first key at {
      <CircleFigure circle={circle}/>
    }
    if @circles.size > circles_at_first {
      <MoreButton is_open={edit @shows_all} all="{@circles.size} circles"/>
    }
  </section>
}

pub view CloseCalls() {
  var shows_all = false

  <section class="box close" aria-label="Close calls">
    <h3><Icon name={icons.scale}/>"Close calls"</h3>
    if session.close_calls.is_empty() {
      <p>"No winner is within a vote of a proposal that missed out."</p>
    } else {
      <p>"These pairs are within one vote, and have an award at stake."</p>
    }
    for at, call in session.close_calls if @shows_all or at < close_calls_at_first key at {
      <Duel call={call}/>
    }
    if session.close_calls.size > close_calls_at_first {
      <MoreButton is_open={edit @shows_all} all="{session.close_calls.size} close calls"/>
    }
  </section>
}

view Duel(call: CloseCall) {
  <div class="duel">
    <span>{session.title_of(call.upper)}</span>
    <span class="flag">{score_text(call.score)}</span>
    <span>{session.title_of(call.lower)}</span>
  </div>
}

view MoreButton(edit is_open: Bool, all: Str) {
  <button class="ghost small" aria-expanded={@is_open} on.click={@is_open = not @is_open}>
    if @is_open { "Show fewer" } else { "Show all {all}" }
  </button>
}
