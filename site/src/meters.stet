// The cables across the moor, and the meter at the end of each.
import ./game { game }
import ./geometry
import ./moor { Cable, Moor }

pub view CableLine(land: Moor, cable: Cable) {
  (from, to) = (geometry.center(land, cable.hexes[0]), geometry.meter(land, cable))

  <g class="cable" class.lettered={cable.is_lettered}>
    <line x1={from.x} y1={from.y} x2={to.x} y2={to.y}/>
    <circle cx={from.x} cy={from.y} r="3.5"/>
  </g>
}

pub view Meter(play: game, at: Int) {
  cable = play.given.land.cables[at]
  place = geometry.meter(play.given.land, cable)
  reading = play.today.readings[at]

  <g class="meter" class.lettered={cable.is_lettered} transform="translate({place.x} {place.y})">
    <g class="tag" transform="translate({if cable.is_lettered { -33 } else { 33 }} 19)">
      <rect x="-12" y="-12" width="24" height="24" rx="6"/>
      <text y="5.5">{cable.name}</text>
    </g>
    <circle class="dial" r="28"/>
    <text class="reading" y="8">"{reading}"</text>
  </g>
}
