// Draws a circle as a ring of places, with an arrow from each winner to the proposal that it beats.
import ../rules/circles { Circle, Link }
import ../session
import ./words { place_text, score_text }

const radius = 44.0

// An arrow stops this many degrees short of each place, to clear its disc.
const clearance = 23.0

pub view CircleFigure(circle: Circle) {
  live step = 360.0 / F64(circle.links.size)

  <figure>
    <svg viewBox="-64 -64 128 128" aria-hidden="true">
      for at, link in circle.links key link.winner {
        <Leg link={link} start={F64(at) * @step} step={@step}/>
      }
    </svg>
    <ul>
      for link in circle.links key link.winner {
        <li class="circle-link">
          <b>{session.title_of(link.winner)}</b>
          " beats {session.title_of(link.loser)} "
          <span class="score">{score_text(link.score)}</span>
          if link.is_overruled { <em>" (set aside)"</em> }
        </li>
      }
    </ul>
  </figure>
}

// A leg is drawn at the top of the ring, and then turned into its position.
view Leg(link: Link, start: F64, step: F64) {
  live gap = min(clearance, step * 0.4)

  <g transform="rotate({start})" class.overruled={link.is_overruled}>
    <path
      class="arc"
      d="M {point_at(@gap)} A {radius} {radius} 0 0 1 {point_at(step - @gap - 5.0)}"
    />
    <path
      class="head"
      d="M 0 0 L -8 -4.5 L -8 5.5 Z"
      transform="rotate({step - @gap}) translate(0 {-radius})"
    />
    <g transform="translate(0 {-radius}) rotate({-start}) scale({@gap / clearance})">
      <circle r="15" class.winner={session.results.outcome(link.winner) == :wins}/>
      <text>{place_text(session.results.lineup, link.winner)}</text>
    </g>
  </g>
}

// Angles run clockwise from the top.
fn point_at(degrees: F64) -> Text {
  angle = degrees.to_radians()
  "{(radius * angle.sin()).to_fixed(1)} {(-radius * angle.cos()).to_fixed(1)}"
}
