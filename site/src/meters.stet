// The cables across the moor, and the meter at the end of each.
import ./close_look
import ./game { game }
import ./geometry
import ./moor { Cable, Moor }

pub view CableLine(land: Moor, cable: Cable, is_chosen: Bool) {
  (from, to) = (geometry.center(land, cable.hexes[0]), geometry.meter(land, cable))

  <g class="cable" class.chosen={is_chosen} class.lettered={cable.is_lettered}>
    <line x1={from.x} y1={from.y} x2={to.x} y2={to.y}/>
    <circle cx={from.x} cy={from.y} r="3.5"/>
  </g>
}

// The logbook has the same readings as buttons, for the keyboard and for screen readers.
pub view Meter(play: game, at: Int) {
  cable = play.given.land.cables[at]
  place = geometry.meter(play.given.land, cable)
  (reading, made) = (play.today.readings[at], play.totals[play.day][at])

  <g
    id="meter-{at}"
    class="meter"
    class.lettered={cable.is_lettered}
    class.met={made == reading}
    class.over={made > reading}
    transform="translate({place.x} {place.y})"
    role="presentation"
    aria-hidden="true"
    class.chosen={play.cable == at}
    on.click={close_look.choose(play, at, play.day, event)}
  >
    <g class="tag" transform="translate({if cable.is_lettered { -35 } else { 35 }} 20)">
      <rect x="-12" y="-12" width="24" height="24" rx="6"/>
      <text y="5.5">{cable.name}</text>
    </g>
    <circle class="dial" r="30"/>
    <text class="reading" y="2">"{reading}"</text>
    <text class="gap" y="15">{gap_text(reading, made)}</text>
  </g>
}

fn gap_text(reading: Int, made: Int) -> Text {
  if made == reading { return "✓" }
  if made < reading { "{reading - made} short" } else { "{made - reading} over" }
}
