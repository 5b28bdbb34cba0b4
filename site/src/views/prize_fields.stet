// Where the chair says what there is to give out: a number of awards, or a budget.
import widgets/toasts
import ../rules/lineup { Place }
import ../rules/money { read_amount }
import ../session
import ./words { unpriced_text }

pub view PrizeFields() {
  live number = if session.has_budget {
    session.panel.cutoff
  } else {
    Place.of(session.panel.awards)
  }

  <label>
    "Budget"
    <input
      inputmode="numeric"
      autocomplete="off"
      placeholder="None"
      value={session.panel.budget.map(total => total.with_commas()) else ""}
      on.change={set_budget(value)}
    />
  </label>

  // One field serves for both, so that it keeps the focus when Tab saves the budget.
  <label>
    if session.has_budget { "Cut-off" } else { "Number of awards" }
    <input type="number" min="1" value={@number} on.change={set_number(value)}/>
  </label>
  <p>
    if session.has_budget {
      "The cut-off is the lowest place worth funding, and can be left blank."
    } else {
      "If the proposals ask for money, a budget replaces the number of awards."
    }
  </p>
}

fn set_number(number: Place?) {
  if session.has_budget {
    session.set_cutoff(number)
  } else {
    session.set_awards(number else return)
  }
}

// A refused entry leaves the field, so it's quoted.
fn set_budget(typed: Str) {
  tell_refusal.stop()
  refused = "“{typed.trim()}” can't be the budget"
  budget = if typed.is_blank() {
    none
  } else {
    some(read_amount(typed) catch problem { return tell_refusal("{refused}. {problem.advice}") })
  }

  if not session.set_budget(budget) {
    advice = "Reopen the ballots, and then set the budget and the amounts."
    tell_refusal("{refused} while amounts are missing. {unpriced_text(session.panel)} {advice}")
  }
}

// The click that leaves the field may leave the screen too, so this is a toast. It has a button,
// since that's the kind which goes when this is stopped.
action tell_refusal(text: Text) {
  restart if running

  _ = await toasts.show_with_button(text, "OK", kind: :error, duration: 0s)
}
