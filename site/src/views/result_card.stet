import icons { Icon }
import ../rules/ballot { ProposalId, Tier }
import ../rules/money { Amount }
import ../rules/results { Spread }
import ../session
import ./details { show_details }
import ./words { moved_text, passed_over_text, place_text, readers_text, split_text }

pub view ResultCard(id: ProposalId) {
  live spread = session.results.spread(id)

  // A click anywhere on the card opens its details. The button is there for the keyboard.
  <div class="result-card" on.click={show_details(id)}>
    <span class="place">{place_text(session.results.lineup, id)}</span>
    <div class="card-text">
      <strong>{session.title_of(id)}</strong>
      <small>{session.detail_of(id)}</small>
      if session.asked_by(id) is some(asked) { <Asked id={id} asked={asked}/> }
    </div>
    if passed_over_text(session.results.share(id)) is some(text) {
      <p class="passed-over">{text}</p>
    }
    if readers_text(session.panel, session.results, id) is some(text) {
      <p class="few-readers">{text}</p>
    }
    <div class="card-foot">
      <button
        class="plain"
        aria-label="Details of {session.title_of(id)}"
        data-tip={spread_text(@spread)}
      >
        <SpreadBars spread={@spread}/>
      </button>
      <div class="flags"><Flags id={id} is_split={@spread.is_split()}/></div>
    </div>
  </div>
}

view Asked(id: ProposalId, asked: Amount) {
  if session.panel.offers.get(id) is some(offer) {
    <p class="amount offered">"Offered {offer.amount.with_commas()} of {asked.with_commas()}"</p>
  } else {
    <p class="amount">{asked.with_commas()}</p>
  }
}

view Flags(id: ProposalId, is_split: Bool) {
  if session.panel.moves.any(move => move.proposal == id) {
    <span class="flag chair">
      <Icon name={icons.gavel}/>{moved_text(session.results.computed_rank(id))}
    </span>
  }
  if session.results.outcome(id) == :tied {
    <span class="flag divided dead-heat"><Icon name={icons.equal}/>"Dead heat"</span>
  }
  if session.results.circles.any(circle => circle.has(id)) {
    <span class="flag circle" data-tip="A chain of wins leads from it back to itself">
      <Icon name={icons.refresh_cw}/>"Circle"
    </span>
  }
  if session.close_calls.any(call => call.upper == id or call.lower == id) {
    <span class="flag close" data-tip="Within one vote of a rival for an award">
      <Icon name={icons.scale}/>"Close"
    </span>
  }
  if is_split {
    <span class="flag divided" data-tip={split_text}>
      <Icon name={icons.split}/>"Split"
    </span>
  }
}

view SpreadBars(spread: Spread) {
  live judges = max(1, spread.tiers.sum() + spread.skips)

  <span class="spread-bars" role="img" aria-label={spread_text(spread)}>
    for at, tier in Tier.all key tier {
      <i class="tier-{tier.name}" style.height="{spread.tiers[at] * 100 / @judges}%"></i>
    }
  </span>
}

fn spread_text(spread: Spread) -> Text {
  used = Tier.all.filter(tier => spread.tiers[Int(tier)] > 0)
  var parts = used.map(tier => "{tier.label} {spread.tiers[Int(tier)]}")
  if spread.skips > 0 { parts.push("Skipped {spread.skips}") }
  parts.join(", ")
}
