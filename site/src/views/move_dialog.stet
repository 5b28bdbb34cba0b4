// Asks the chair for a reason. A card doesn't move until it has one.
import widgets/dialog
import ../rules/ballot { ProposalId }
import ../rules/lineup { Move, Place, Reason }
import ../rules/outcomes { Outcome, changes_if_moved }
import ../session

data Request { proposal: ProposalId, to: Int }

var request: Request? = none

pub fn ask_to_move(proposal: ProposalId, to: Int) { @request = Request { proposal, to } }

// Another tab may end the discussion, or open another panel, while the chair is still typing.
task drop_stale_request {
  restart on session.panel.id, session.panel.stage

  @request = none
}

pub view MoveDialog() {
  if @request is some(request) {
    <dialog.AlertDialog aria-label="Move a card" on.close={@request = none}>
      <MoveForm proposal={request.proposal} suggested={request.to} on.done={@request = none}/>
    </dialog.AlertDialog>
  }
}

view MoveForm(proposal: ProposalId, suggested: Int, on.done) {
  var typed_place: Int? = suggested
  var reason = ""
  live last_place = session.results.lineup.entries.count(entry => entry.id != proposal) + 1
  live place = if @typed_place is some(number) and number <= @last_place {
    Place.of(number)
  } else {
    none
  }

  fn submit() {
    session.add_move(Move {
      proposal,
      to: @place else return,
      reason: Reason.of(@reason.trim()) else return,
    })

    on.done()
  }

  <form on.submit={submit()}>
    <h2>"Move {session.title_of(proposal)}"</h2>
    <label>
      "New place"
      <input type="number" min="1" max={@last_place} value={edit @typed_place}/>
    </label>
    if @place is some(to) {
      <Consequences
        changes={changes_if_moved(session.results.lineup, proposal, to, session.results.prizes)}
      />
    } else {
      <p class="danger" role="alert">"Choose a place from 1 to {@last_place}."</p>
    }
    <label>"Reason" <input autofocus autocomplete="off" value={edit @reason}/></label>
    <p class="muted">"The reason goes on the final list. Nobody's ballot changes."</p>
    <footer>
      <button type="button" on.click={on.done()}>"Cancel"</button>
      <button class="primary" disabled={@place is none or @reason.is_blank()}>"Move it"</button>
    </footer>
  </form>
}

pub view Consequences(changes: List<(ProposalId, Outcome)>) {
  <div class="consequences" role="status">
    for (id, outcome) in changes key id {
      <p><b>{session.title_of(id)}</b> " {change_text(outcome)}"</p>
    }
    if changes.is_empty() { <p>"The winners would stay the same."</p> }
  </div>
}

table change_text(outcome: Outcome) -> Str {
  :wins  => "would win an award."
  :tied  => "would be in a dead heat for an award."
  :loses => "would miss out."
}
