// Where the chair says what there is to give out: a number of awards, or a budget.
import ../rules/money { read_amount }
import ../session
import ./words { unpriced_text }

pub view PrizeFields() {
  var refusal = ""

  // A refused entry leaves the field, so it's quoted.
  fn set_budget(typed: Str) {
    budget = if typed.is_blank() {
      none
    } else {
      some(read_amount(typed) catch problem {
        @refusal = "“{typed.trim()}” can't be the budget. {problem.advice}"
        return
      })
    }

    @refusal = if session.set_budget(budget) {
      ""
    } else {
      "{unpriced_text(session.panel)} Reopen the ballots, and then set the budget and the amounts."
    }
  }

  <label>
    "Budget"
    <input
      inputmode="numeric"
      autocomplete="off"
      placeholder="None"
      value={session.panel.budget.map(total => total.with_commas()) else ""}
      on.change={set_budget(value)}
    />
  </label>
  if not @refusal.is_empty() { <div class="danger" role="alert">{@refusal}</div> }
  if session.has_budget {
    <label>
      "Cut-off"
      <input
        type="number"
        min="1"
        placeholder="None"
        value={session.panel.cutoff}
        on.change={session.set_cutoff(value)}
      />
    </label>
    <p>
      "The cut-off is the lowest place worth funding. Clear the budget to go back to a number of awards."
    </p>
  } else {
    <label>
      "Number of awards"
      <input
        type="number"
        min="1"
        value={session.panel.awards}
        on.change={session.set_awards(value)}
      />
    </label>
    <p>"If the proposals ask for money, a budget replaces the number of awards."</p>
  }
}
