// A heat map of every head-to-head result.
import ../rules/ballot { ProposalId }
import ../rules/tally { Score, head_to_head }
import ../session
import ./details { show_details }
import ./words { place_text, score_text }

pub view Pairs() {
  live order = session.results.lineup.entries.map(entry => entry.id)

  // A line through a dead heat would show whichever card is listed first as a winner.
  // With a budget there's no line at all, since a winner can be below a card that's passed over.
  live has_line = not session.has_budget and @order.all(id => session.results.outcome(id) != :tied)

  <div class="with-aside">
    <div class="box heat-map">
      <div class="heat-row heading" aria-hidden="true">
        <span></span>
        for id in @order { <span>{place_text(session.results.lineup, id)}</span> }
      </div>
      for at, id in @order key id {
        is_marked = session.has_budget and session.results.outcome(id) == :wins
        <div
          class="heat-row"
          class.winner={is_marked}
          class.last-winner={@has_line and at + 1 == session.panel.awards}
        >
          <button class="plain" on.click={show_details(id)}>
            <b>{place_text(session.results.lineup, id)}</b>
            if is_marked { " " <span role="img" aria-label="Wins">"✓"</span> }
            " {session.title_of(id)}"
          </button>
          for rival in @order {
            if rival == id { <span class="own"></span> } else { <Cell id={id} rival={rival}/> }
          }
        </div>
      }
    </div>
    <aside class="stack"><Key/><Method/></aside>
  </div>
}

view Cell(id: ProposalId, rival: ProposalId) {
  live score = head_to_head(session.results.ballots, id, rival)
  live lead = @score.margin()

  <span
    class="cell"
    class.won={@lead > 0}
    class.lost={@lead < 0}
    style.--depth="{15 + 55 * @lead.abs() / max(1, session.results.ballots.size)}%"
    data-tip={sentence(session.title_of(id), session.title_of(rival), @score)}
  >
    if @score.was_compared() { "{@lead}" } else { "·" }
  </span>
}

fn sentence(title: Str, rival: Str, score: Score) -> Text {
  if not score.was_compared() { return "No judge ranked both {title} and {rival}" }
  verb = if score.margin() == 0 {
    "is level with"
  } else if score.margin() > 0 {
    "beats"
  } else {
    "loses to"
  }

  "{title} {verb} {rival} {score_text(score)}, with {score.tied.with_noun("tie", "ties")}"
}

view Key() {
  <section class="box">
    <h3>"Every pair at once"</h3>
    <p>
      "Read along a row. Each square is that proposal's lead in votes over a rival: green if it wins, and orange if it loses."
    </p>
    <p>
      "Look for orange above the diagonal. That's a card sitting above one that beats it, because of a circle or a move by the chair."
    </p>
    if session.has_budget { <p>"The winners' rows have a ✓."</p> }
  </section>
}

view Method() {
  <section class="box">
    <h3>"How it's counted"</h3>
    <ol>
      if session.panel.readers_needed > 1 {
        <li>
          "A proposal is ranked only if at least {session.panel.readers_needed} judges put it in a tier, or it beats every rival head to head."
        </li>
      }
      <li>
        "For each pair, a judge votes for the one in their higher tier. If they tied the two or skipped either, they don't vote."
      </li>
      <li>
        "The winner of a pair is ranked above the loser, unless that win is the narrowest in a circle."
      </li>
      <li>"Where that leaves a choice, the better record of wins less losses goes first."</li>
      <li>
        "Proposals that are still level share a place, and the chair decides if an award is at stake."
      </li>
    </ol>
  </section>
}
