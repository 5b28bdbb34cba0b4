// Where the chair names the panel and lists its proposals.
import icons { Icon }
import storage
import widgets/dialog
import ../rules/ballot { ProposalId }
import ../rules/money { amount_in, problem_with }
import ../rules/panel { Name, Proposal }
import ../rules/pasting { Leftover, RowProblem }
import ../rules/rows { read_rows, write_lines }
import ../screens
import ../session
import ./prize_fields { PrizeFields }
import ./questions { confirm }
import ./readers_field { ReadersField }

pub view Proposals() {
  <div class="with-aside">
    <section class="box" tabindex="-1">
      <h3>{session.panel.proposals.size.with_noun("proposal", "proposals")}</h3>
      if session.is_ranking {
        <NewProposals/>
      } else {
        <p>"These are fixed during the discussion. To change them, reopen the ballots."</p>
      }
      <ul>
        for id, proposal in session.panel.proposals { <ProposalRow id={id} proposal={proposal}/> }
      </ul>
    </section>
    <aside class="box">
      <h3>"The panel"</h3>
      <label>"Name" <input value={session.panel.title} on.input={session.set_title(value)}/></label>
      <PrizeFields/>
      <ReadersField/>
      <button
        class="primary"
        disabled={session.panel.proposals.is_empty()}
        on.click={screens.go_to(:ballots)}
      >
        "Go to the ballots"
      </button>
    </aside>
  </div>
}

view NewProposals() {
  // A list takes a while to type, so it's kept until it has been added.
  live typed = storage.slot<Text>("new proposals", "", area: :unsent)
  var leftovers = List<Leftover>()
  live count = read_rows(@typed.value).size

  fn add() {
    @leftovers.clear()
    left = session.add_paste(@typed.value) else return
    @typed.set(write_lines(left.map(row => row.line)))
    @leftovers = left
  }

  <form on.submit={add()}>
    <label>
      "New proposals"
      <textarea
        rows="4"
        placeholder="Pocket Orchard | Tree Wardens{if session.has_budget { " | 2,500" } else { "" }}"
        value={@typed.value}
        on.input={
          @typed.set(value)
          @leftovers.clear()
        }
      ></textarea>
    </label>
    <small class="muted">
      "Put one on each line, with any detail after a bar. Rows from a spreadsheet can be pasted too."
      if session.has_budget {
        " End each with its amount. A title that's already listed gets only its amount set, if the details agree."
      }
    </small>
    if not @leftovers.is_empty() { <Leftovers rows={@leftovers}/> }
    <div>
      <button disabled={@count == 0}>
        <Icon name={icons.plus}/>
        if @count == 0 { "Add" } else { "Add {@count.with_noun("proposal", "proposals")}" }
      </button>
    </div>
  </form>
}

// Without a budget, rows are left for only one reason, so one sentence does for them all.
view Leftovers(rows: List<Leftover>) {
  live left_here = "{rows.size.with_noun("line was", "lines were")} left here."

  if rows.all(row => row.problem == :duplicate) {
    <div class="danger" role="alert">"Titles have to differ, so {@left_here}"</div>
  } else if session.has_budget {
    <div class="danger leftovers" role="alert">
      <p>{@left_here}</p>
      for at, row in rows key at {
        <p><b>"“{row.line}”"</b> " " {advice_for(row.problem)}</p>
      }
    </div>
  }
}

fn advice_for(problem: RowProblem) -> Text {
  match problem {
    :amount(fault) => fault.advice
    :duplicate => "Titles have to differ."
    :taken => "Titles have to differ, and a proposal with another detail has this one."
    :repeated => "An earlier line had the same title. Add it again to replace that amount."
  }
}

view ProposalRow(id: ProposalId, proposal: Proposal) {
  var is_editing = false

  <li class="proposal">
    <div class="card-text"><strong>{proposal.title}</strong><small>{proposal.detail}</small></div>
    if session.has_budget {
      <span class="amount" class.danger={proposal.amount is none}>
        {proposal.amount.map(asked => asked.with_commas()) else "No amount"}
      </span>
    }
    if session.is_ranking {
      <button
        class="ghost icon"
        aria-label="Edit {proposal.title}"
        data-tip="Edit"
        on.click={@is_editing = true}
      >
        <Icon name={icons.pencil}/>
      </button>
      <button
        class="ghost icon"
        aria-label="Remove {proposal.title}"
        data-tip="Remove"
        on.click={remove(id)}
      >
        <Icon name={icons.trash_2}/>
      </button>
      if @is_editing {
        <Rewording id={id} proposal={proposal} on.close={@is_editing = false}/>
      }
    }
  </li>
}

action remove(id: ProposalId) {
  skip if running

  question = "Remove {session.title_of(id)}?"
  if await confirm(
    question,
    detail: "It comes off every ballot.",
    accept: "Remove",
    is_destructive: true,
  ) {
    session.remove_proposal(id)
  }
}

view Rewording(id: ProposalId, proposal: Proposal, on.close) {
  var title: Text = proposal.title
  var detail = proposal.detail
  var typed_amount = proposal.amount.map(asked => asked.with_commas()) else ""
  var is_taken = false
  live problem = if session.has_budget and not @typed_amount.is_blank() {
    problem_with(@typed_amount)
  } else {
    none
  }

  fn save() {
    if @problem is not none { return }
    var reworded = Proposal {
      ..proposal,
      title: Name.of(@title.trim()) else return,
      detail: @detail.trim(),
    }

    if session.has_budget { reworded.amount = amount_in(@typed_amount) }
    if session.reword_proposal(id, reworded) { on.close() } else { @is_taken = true }
  }

  <dialog.AlertDialog aria-label="Edit a proposal" on.close={on.close()}>
    <form on.submit={save()}>
      <h2>"Edit a proposal"</h2>
      <label>"Title" <input value={edit @title} on.input={@is_taken = false}/></label>
      if @is_taken {
        <p class="danger" role="alert">"Another proposal has that title."</p>
      }
      <label>"Detail" <input value={edit @detail}/></label>
      if session.has_budget {
        <label>
          "Amount" <input inputmode="numeric" autocomplete="off" value={edit @typed_amount}/>
        </label>
      }
      if @problem is some(problem) { <p class="danger" role="alert">{problem.advice}</p> }
      <footer>
        <button type="button" on.click={on.close()}>"Cancel"</button>
        <button class="primary" disabled={@title.is_blank() or @problem is not none}>"Save"</button>
      </footer>
    </form>
  </dialog.AlertDialog>
}
