// The combined board, which the committee looks at together.
import extra/sortable
import widgets/toasts
import ../rules/ballot { ProposalId }
import ../rules/bands { Band, place_of_drop }
import ../rules/leader { leader_of }
import ../session
import ./agenda { Circles, CloseCalls, Moves, Offers }
import ./move_dialog { ask_to_move }
import ./result_card { ResultCard }
import ./words { awards_left_text, spending_text }

pub view Board() {
  <div class="with-aside">
    <div class="tiers"><Intro/><Bands/><Unranked/></div>
    <aside class="stack"><Moves/><Offers/><Circles/><CloseCalls/></aside>
  </div>
}

view Intro() {
  <header class="intro">
    <hgroup>
      <h2>{heading_text()}</h2>
      <p>
        "A card's bars are the judges' tiers, from strongest to weakest. Open a card to see its results."
      </p>
      if spending_text(session.results) is some(spending) { <p class="spending">{spending}</p> }
    </hgroup>
  </header>
}

fn heading_text() -> Text {
  leader = leader_of(session.panel, session.results) else return "The combined board"
  rivals = if leader.is_outright { "head to head" } else { "that has enough readers" }
  "{session.title_of(leader.id)} beats every rival {rivals}"
}

view Bands() {
  // The arrow keys reach every list that they're given, so they're given only those that are drawn.
  live bands =
    Band.all.filter(band => band.is_shown(session.results.lineup, session.results.prizes))
  live lists = @bands.map(band => band.cards(session.results.lineup, session.results.prizes))
  live board = sortable.board(
    @lists,
    id => id,
    id => session.title_of(id),
    flow: :across,
    on.move: ask_about(value.id, @bands[value.to.list], value.to.index),
  )

  for at, band in @bands key band {
    <section class="tier band-{band.name}">
      <h3>
        {band.label}
        if band == :tied { " " <small>{awards_left_text(session.results)}</small> }
      </h3>
      <sortable.Column board={@board} index={at} label={band.label} class="cards">
        view row(id) { <ResultCard id={id}/> }
      </sortable.Column>
    </section>
  }
}

fn ask_about(card: ProposalId, band: Band, index: Size) {
  if place_of_drop(session.results.lineup, session.results.prizes, card, band, index)
      is some(place) {
    ask_to_move(card, place)
  } else if band != :tied {
    toasts.show("No place would put {session.title_of(card)} in {band.label}.")
  }
}

view Unranked() {
  if not session.results.unranked.is_empty() {
    <section class="tier no-tier">
      <h3>"Unranked" <small>"Too few readers"</small></h3>
      <ul class="cards">
        for id in session.results.unranked { <li><ResultCard id={id}/></li> }
      </ul>
    </section>
  }
}
