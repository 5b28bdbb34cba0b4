// The combined board, which the committee looks at together.
import ../rules/bands { Band, bands_of }
import ../session
import ./agenda { Circles, CloseCalls }
import ./result_card { ResultCard }

pub view Board() {
  <div class="with-aside">
    <Bands/>
    <aside class="stack"><Circles/><CloseCalls/></aside>
  </div>
}

view Bands() {
  live bands = bands_of(session.results.lineup, session.panel.awards)

  <div class="tiers">
    for at, band in Band.all key band {
      <section class="tier band-{band.name}">
        <h3>{band.label}</h3>
        <ul class="cards">
          for id in @bands[at] { <li><ResultCard id={id}/></li> }
        </ul>
      </section>
    }
    if not session.results.unranked.is_empty() {
      <section class="tier no-tier">
        <h3>"Unranked" <small>"No judge put these in a tier"</small></h3>
        <ul class="cards">
          for id in session.results.unranked { <li><ResultCard id={id}/></li> }
        </ul>
      </section>
    }
  </div>
}
