// The tier board that one judge fills in. It covers the whole page, so nothing else shows.
import icons { Icon }
import extra/sortable
import widgets/dialog
import widgets/shortcuts { Command }
import ../rules/ballot { Ballot, Mark, ProposalId, Tier }
import ../rules/panel { Proposal }

pub data Placement { proposal: ProposalId, mark: Mark }

data Card { id: ProposalId, proposal: Proposal }

// The board has a list for each of these, in this order.
const marks: List<Mark> = Tier.all.map(tier => Mark.ranked(tier)) + [Mark.skipped, Mark.unplaced]
const skipped_list = marks.size - 2
const pile_list = marks.size - 1

type Shortcut = deal(Mark) | undo

const commands: List<Command<Shortcut>> = [
  Command { id: :deal(:ranked(:strongest)), label: "Strongest", keys: "1" },
  Command { id: :deal(:ranked(:strong)), label: "Strong", keys: "2" },
  Command { id: :deal(:ranked(:middling)), label: "Middling", keys: "3" },
  Command { id: :deal(:ranked(:weak)), label: "Weak", keys: "4" },
  Command { id: :deal(:ranked(:weakest)), label: "Weakest", keys: "5" },
  Command { id: :deal(:skipped), label: "Skip", keys: "s" },
  Command { id: :undo, label: "Undo", keys: "mod+z" },
]

// `children` are more buttons for the top of the page.
pub view BallotPaper(
  panel_title: Str,
  judge: Str,
  proposals: Map<ProposalId, Proposal>,
  ballot: Ballot,
  on.place: Placement,
  on.hand_in,
  children: view(),
) {
  // This has where each card was before it was moved, with the latest move last.
  var history = List<Placement>()
  var is_handing_in = false
  var listener = shortcuts.Listener()
  live cards = proposals.map((id, proposal) => Card { id, proposal })
  live lists = marks.map(mark => @cards.filter(card => ballot.mark(card.id) == mark))
  live pile = @lists[pile_list]
  live board = sortable.board(
    @lists,
    card => card.id,
    card => card.proposal.title,
    flow: :across,
    on.move: place(value.id, marks[value.to.list]),
  )

  fn place(proposal: ProposalId, mark: Mark) {
    if ballot.mark(proposal) == mark { return }
    @history.push(Placement { proposal, mark: ballot.mark(proposal) })
    on.place(Placement { proposal, mark })
  }

  fn run(shortcut: Shortcut) {
    if @board.holding is not none { return }
    match shortcut {
      :deal(mark) => place(@pile.first()?.id else return, mark)
      :undo => on.place(@history.pop() else return)
    }
  }

  // Another tab may add a proposal while the question is up. A task sees that, but an action keeps
  // the parameters that it began with.
  task hand_in {
    run while @is_handing_in

    if await agrees_to_skip_pile() { on.hand_in() }
    @is_handing_in = false
  }

  fn agrees_to_skip_pile() -> Bool {
    var counted = 0
    while @pile.size > counted {
      counted = @pile.size
      if not await confirm_unfinished(counted) { return false }
    }

    true
  }

  <div
    tabindex="-1"
    autofocus
    class="paper"
    on.keydown={
      // A key that's held down would otherwise deal the whole pile.
      if not event.repeat and @listener.press(event, commands) is some(shortcut) { run(shortcut) }
    }
  >
    <header class="masthead">
      <hgroup><p>{panel_title}</p><h1>"{judge}'s ballot"</h1></hgroup>
      <button class="ghost" disabled={@history.is_empty()} on.click={run(:undo)}>
        <Icon name={icons.undo_2}/>"Undo"
      </button>
      children()
      <button class="primary" disabled={@pile.size == @cards.size} on.click={@is_handing_in = true}>
        "Hand in"
      </button>
    </header>
    <main class.is-holding={@board.holding is not none}>
      <Dealer pile={@pile} total={@cards.size} on.deal={run(:deal(value))}/>
      <Tiers board={@board}/>
      <section class="pile">
        <h3 class="eyebrow">"Still to place"</h3>
        <Cards board={@board} list={pile_list} label="Still to place"/>
      </section>
    </main>
  </div>
}

fn confirm_unfinished(left: Int) -> Bool {
  question = "Hand in with {left.with_noun("card", "cards")} not placed?"
  await dialog.confirm(
    question,
    detail: "A card that's in no tier counts as skipped, and not as last.",
    accept: "Hand in anyway",
  )
}

view Tiers(board: sortable.board<Card, ProposalId>) {
  <div class="tiers">
    for at, tier in Tier.all key tier {
      <section class="tier tier-{tier.name}">
        <h3>{tier.label}</h3>
        <Cards board={board} list={at} label={tier.label}/>
      </section>
    }
    <section class="tier no-tier">
      <h3>"Skipped" <small>"I have an interest"</small></h3>
      <Cards board={board} list={skipped_list} label="Skipped"/>
    </section>
  </div>
}

view Cards(board: sortable.board<Card, ProposalId>, list: Size, label: Str) {
  <sortable.Column board={board} index={list} label={label} class="cards">
    view row(card) {
      <div class="card-text">
        <strong>{card.proposal.title}</strong><small>{card.proposal.detail}</small>
        <Asked proposal={card.proposal}/>
      </div>
    }
  </sortable.Column>
}

view Asked(proposal: Proposal) {
  if proposal.amount is some(amount) { <p class="amount">{amount.with_commas()}</p> }
}

// Offers the top card of the pile, which is quicker than dragging thirty of them.
view Dealer(pile: List<Card>, total: Int, on.deal: Mark) {
  <section class="box dealer" aria-label="Next card" tabindex="-1">
    <div class="eyebrow">"{total - pile.size} of {total} placed"</div>
    <progress aria-label="Cards placed" value={total - pile.size} max={max(1, total)}></progress>
    if pile.first() is some(card) {
      <hgroup aria-live="polite">
        <h2>{card.proposal.title}</h2><p>{card.proposal.detail}</p>
        <Asked proposal={card.proposal}/>
      </hgroup>
      <div class="choices">
        for at, tier in Tier.all key tier {
          <button
            class="tier-{tier.name}"
            aria-label="Rank as {tier.name}"
            on.click={on.deal(:ranked(tier))}
          >
            {tier.label} <kbd>"{at + 1}"</kbd>
          </button>
        }
        <button class="no-tier" aria-label="Skip" on.click={on.deal(:skipped)}>
          "Skip" <kbd>"S"</kbd>
        </button>
      </div>
    } else {
      <hgroup>
        <h2>"Every card is placed"</h2><p>"Look over your tiers, and then hand in."</p>
      </hgroup>
    }
    <p>
      "You can drag any card. Those in one tier are tied, and a skipped one never counts as last."
    </p>
  </section>
}
