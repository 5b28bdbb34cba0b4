// The combined board, which the committee looks at together.
import ../rules/bands { Band, bands_of }
import ../session
import ./result_card { ResultCard }

pub view Board() {
  live bands = bands_of(session.results.lineup, session.panel.awards)

  <div class="tiers">
    for at, band in Band.all key band {
      <section class="tier band-{band.name}">
        <h3>{band.label}</h3>
        <ul class="cards">
          for id in @bands[at] { <li><ResultCard id={id}/></li> }
        </ul>
      </section>
    }
  </div>
}
