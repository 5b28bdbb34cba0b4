// Where the chair says what there is to give out: a number of awards, or a budget. And how many
// judges have to read a proposal before it can have any.
import widgets/toasts
import ../rules/lineup { Place }
import ../rules/money { read_amount }
import ../rules/panel { ReadersNeeded }
import ../session
import ./questions { confirm }
import ./words { list_text, unpriced_text }

pub view PrizeFields() {
  live number = if session.has_budget {
    session.panel.cutoff
  } else {
    Place.of(session.panel.awards)
  }

  <label>
    "Budget"
    <input
      inputmode="numeric"
      autocomplete="off"
      placeholder="None"
      value={session.panel.budget.map(total => total.with_commas()) else ""}
      on.change={set_budget(value)}
    />
  </label>

  // One field serves for both, so that it keeps the focus when Tab saves the budget.
  <label>
    if session.has_budget { "Cut-off" } else { "Number of awards" }
    <input type="number" min="1" value={@number} on.change={set_number(value)}/>
  </label>
  <p>
    if session.has_budget {
      "The cut-off is the lowest place worth funding, and can be left blank."
    } else {
      "If the proposals ask for money, a budget replaces the number of awards."
    }
  </p>
}

// A refused entry leaves the field, so it's quoted.
fn set_budget(typed: Str) {
  tell_refusal.stop()
  refused = "“{typed.trim()}” can't be the budget"
  budget = if typed.is_blank() {
    none
  } else {
    some(read_amount(typed) catch problem { return tell_refusal("{refused}. {problem.advice}") })
  }

  if not session.set_budget(budget) {
    advice = "Reopen the ballots, and then set the budget and the amounts."
    tell_refusal("{refused} while amounts are missing. {unpriced_text(session.panel)} {advice}")
  }
}

// The click that leaves the field may leave the screen too, so this is a toast. It has a button,
// since that's the kind which goes when this is stopped.
action tell_refusal(text: Text) {
  restart if running

  _ = await toasts.show_with_button(text, "OK", kind: :error, duration: 0s)
}

// The entry is read as text, so that the field goes back to the number in force as soon as one is
// refused.
pub view ReadersField() {
  fn set_readers(typed: Str) {
    number = typed.to_int() else return
    need_readers(ReadersNeeded.of(number) else return)
  }

  <label>
    "Readers needed"
    <input
      type="number"
      min="1"
      value="{session.panel.readers_needed}"
      on.change={set_readers(value)}
    />
  </label>
  <p>
    "A proposal is ranked only if at least this many judges put it in a tier, or it beats every rival head to head."
  </p>
}

action need_readers(count: ReadersNeeded) {
  skip if running

  if session.set_readers_needed(count, []) { return }

  // Another tab may move a card while the question is up.
  loop {
    lost = session.panel.moves_lost_at(count)
    cards = session.panel.proposals.keys().filter(id => lost.any(move => move.proposal == id))
    moves = if lost.size == 1 { "move" } else { "{lost.size} moves" }
    those = if cards.size == 1 { "that card" } else { "those cards" }
    if not await confirm(
      "Withdraw the {moves} of {list_text(cards.map(id => session.title_of(id)))}?",
      detail: "Needing {count} readers would leave {those} unranked. If you cancel, the number stays as it is.",
      accept: if lost.size == 1 { "Withdraw it" } else { "Withdraw them" },
      is_destructive: true,
    ) {
      return
    }

    if session.set_readers_needed(count, lost) { return }
  }
}

fn set_number(number: Place?) {
  if session.has_budget {
    session.set_cutoff(number)
  } else {
    session.set_awards(number else return)
  }
}
