// The player's marks, as they're drawn over the moor.
import ./art
import ./game { game }
import ./geometry { Point }
import ./moor { Hex }
import ./power
import ./sheet { Mark }
import ./weather

pub view Pieces(play: game) {
  land = play.given.land

  for hex in land.hexes if play.turbines[hex] and play.perch != hex {
    <weather.Wake
      from={geometry.center(land, hex)}
      wind={play.today.wind}
      length={geometry.wake_reach(land, hex, play.today.wind)}
    />
  }
  for hex in land.hexes { <Marks play={play} hex={hex}/> }
  <Roost play={play}/>
}

view Marks(play: game, hex: Hex) {
  at = geometry.center(play.given.land, hex)

  <g class="marks" data-hex={hex} transform="translate({at.x} {at.y})">
    match play.shown_mark(:turbine, hex) {
      some(:here) => <RatedTurbine
        output={power.output(play.turbines, play.perch, play.today.wind, hex)}
      />
      some(:maybe) => <art.PencilTurbine/>
      some(:not_here) => <art.Pasture variety={hex}/>
      none => {}
    }
    // A hex that has no turbine needs no note about the wyvern.
    if play.shown_mark(:turbine, hex) != Mark.not_here
        and play.shown_mark(:wyvern(play.day), hex) is some(note)
        and note != :here {
      <g transform="translate(-24 13)"><art.WingNote is_ruled_out={note == :not_here}/></g>
    }
  </g>
}

pub view RatedTurbine(output: Int) {
  <art.Turbine output={output}/>
  <g class="output" class.nothing={output == 0} transform="translate(23 16)">
    <circle r="11.5"/>
    <text y="5.5">"{output}"</text>
  </g>
}

// There's one wyvern for all the days, so that it flies from perch to perch. While it has none, it
// waits in the corner of the sky.
view Roost(play: game) {
  extent = geometry.extent(play.given.land)
  at = play.perch.map(hex => geometry.center(play.given.land, hex))
    else Point { x: extent.x - 76.0, y: 86.0 - extent.y }

  <g class="roost" class.perched={play.perch is not none} style.translate="{at.x}px {at.y}px">
    <art.Wyvern is_flying={play.perch is none}/>
  </g>
}
