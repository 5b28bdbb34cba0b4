// The combined board, which the committee looks at together.
import extra/sortable
import ../rules/ballot { ProposalId }
import ../rules/bands { Band, bands_of, place_of_drop }
import ../session
import ./agenda { Circles, CloseCalls, Moves }
import ./move_dialog { ask_to_move }
import ./result_card { ResultCard }

pub view Board() {
  <div class="with-aside">
    <div class="tiers"><Intro/><Bands/><Unranked/></div>
    <aside class="stack"><Moves/><Circles/><CloseCalls/></aside>
  </div>
}

view Intro() {
  <header class="intro">
    <hgroup>
      <h2>
        if session.results.champion() is some(champion) {
          "{session.title_of(champion)} beats every rival head to head"
        } else {
          "The combined board"
        }
      </h2>
      <p>
        "A card's bars are the judges' tiers, from strongest to weakest. Open a card to see its results."
      </p>
    </hgroup>
  </header>
}

view Bands() {
  // Only the last bands can be empty. They aren't drawn, so the arrow keys mustn't reach them.
  live bands =
    bands_of(session.results.lineup, session.panel.awards).filter(cards => not cards.is_empty())
  live board = sortable.board(
    @bands,
    id => id,
    id => session.title_of(id),
    flow: :across,
    on.move: ask_about(value),
  )

  for at, band in Band.all if at < @bands.size key band {
    <section class="tier band-{band.name}">
      <h3>{band.label}</h3>
      <sortable.Column board={@board} index={at} label={band.label} class="cards">
        view row(id) { <ResultCard id={id}/> }
      </sortable.Column>
    </section>
  }
}

fn ask_about(drop: sortable.Move<ProposalId>) {
  (from, to) = (Band.all[drop.from.list], Band.all[drop.to.list])
  ask_to_move(drop.id, place_of_drop(from, to, drop.to.index, session.panel.awards))
}

view Unranked() {
  if not session.results.unranked.is_empty() {
    <section class="tier no-tier">
      <h3>"Unranked" <small>"In no judge's tiers"</small></h3>
      <ul class="cards">
        for id in session.results.unranked { <li><ResultCard id={id}/></li> }
      </ul>
    </section>
  }
}
