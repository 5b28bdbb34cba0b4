// A sheet about one proposal: its tiers, and how it fared against each rival.
import fields
import icons { Icon }
import extra/data_table
import widgets/dialog
import ../rules/ballot { ProposalId, Tier }
import ../rules/money { Amount }
import ../rules/results { Spread }
import ../rules/tally { Score }
import ../session
import ./move_dialog { ask_to_move }
import ./offer_dialog { ask_to_offer }
import ./words { passed_over_text, place_text, readers_text, score_text, split_text }

var shown: ProposalId? = none

pub fn show_details(id: ProposalId) { @shown = id }

task close_when_stale {
  restart on session.panel.id, session.panel.stage

  @shown = none
}

pub view DetailsSheet() {
  if @shown is some(id) {
    <dialog.Sheet
      side={:right}
      class="details"
      aria-label={session.title_of(id)}
      on.close={@shown = none}
    >
      <Details id={id}/>
    </dialog.Sheet>
  }
}

fn start_move(id: ProposalId) {
  @shown = none
  ask_to_move(id, session.results.lineup.places(id)?.0 else 1)
}

fn start_offer(id: ProposalId) {
  @shown = none
  ask_to_offer(id)
}

view Details(id: ProposalId) {
  <div class="stack">
    <header>
      <hgroup>
        <p class="eyebrow">
          if session.results.unranked.has(id) {
            "Unranked"
          } else {
            "Place {place_text(session.results.lineup, id)}"
          }
        </p>
        <h2>{session.title_of(id)}</h2>
        <p>{session.detail_of(id)}</p>
      </hgroup>
      <button on.click={start_move(id)}><Icon name={icons.gavel}/>"Move…"</button>
      <button class="ghost icon" aria-label="Close" autofocus on.click={@shown = none}>
        <Icon name={icons.x}/>
      </button>
    </header>
    if session.asked_by(id) is some(asked) { <Money id={id} asked={asked}/> }
    <h3>"Where the judges put it"</h3>
    <SpreadDots spread={session.results.spread(id)}/>
    if readers_text(session.panel, session.results, id) is some(text) {
      <p class="few-readers">{text}</p>
    }
    <h3>"Head to head"</h3>
    <Rivals scores={session.results.scores_of(id)}/>
  </div>
}

view Money(id: ProposalId, asked: Amount) {
  <div class="money">
    <div>
      <p>
        "It asked for {asked.with_commas()}"
        if session.panel.offers.get(id) is some(offer) {
          ", and is offered {offer.amount.with_commas()}"
        }
        "."
      </p>
      if passed_over_text(session.results.share(id)) is some(text) {
        <p class="passed-over">{text}</p>
      }
    </div>
    <button on.click={start_offer(id)}><Icon name={icons.coins}/>"Offer less…"</button>
  </div>
}

view SpreadDots(spread: Spread) {
  <dl class="spread">
    for at, tier in Tier.all key tier {
      <div class="tier-{tier.name}"><dt>{tier.label}</dt><Dots count={spread.tiers[at]}/></div>
    }
    <div class="no-tier"><dt>"Skipped"</dt><Dots count={spread.skips}/></div>
  </dl>
  if spread.is_split() { <p>"Split: {split_text}."</p> }
}

view Dots(count: Int) {
  <dd>
    for _ in 0..count { <i></i> } "{count}"
  </dd>
}

data RivalRow { id: Int, rival: Text, result: Text, votes: Text, ties: Int, is_close: Bool }
RivalRow is fields.Fields

view Rivals(scores: List<(ProposalId, Score)>) {
  live rows = scores.map(((rival, score)) => RivalRow {
    id: Int(rival),
    rival: session.title_of(rival),
    result: result_text(score),
    votes: score_text(score),
    ties: score.tied,
    is_close: score.is_close(),
  })

  live columns = [
    data_table.column("rival", "Against", cell_class: "wrap"),
    data_table.column("result", "Result", width: 96, cell_class: "wrap"),
    data_table.column("votes", "Votes", sortable: false, width: 104),
    data_table.column("ties", "Ties", sortable: false, width: 48),
  ]
  live table = data_table.table(@rows, row => "{row.id}", @columns, is_paged: false)
  live wins = scores.count(((_, score)) => score.margin() > 0)
  live losses = scores.count(((_, score)) => score.margin() < 0)

  <p>"It has {@wins.with_noun("win", "wins")} and {@losses.with_noun("loss", "losses")}."</p>
  <data_table.Table table={@table} label="Head to head" cards={false}>
    view cell(row, field) {
      if field == "votes" and row.is_close {
        <span class="flag close">"{row.votes}, close"</span>
      } else {
        "{@table.cell_text(row, field)}"
      }
    }
  </data_table.Table>
}

fn result_text(score: Score) -> Text {
  if not score.was_compared() { return "Not compared" }
  if score.margin() == 0 { "Level" } else if score.margin() > 0 { "Won" } else { "Lost" }
}
