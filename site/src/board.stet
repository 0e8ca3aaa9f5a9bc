// The drawing of the moor on one day.
import ./game { game }
import ./geometry
import ./meters { CableLine, Meter }
import ./moor { Hex }
import ./puzzle { day_name }
import ./weather

pub view Board(play: game) {
  land = play.given.land
  extent = geometry.extent(land)

  <svg
    class="board"
    viewBox="{-extent.x} {-extent.y} {2.0 * extent.x} {2.0 * extent.y}"
    role="group"
    aria-label="The moor on {day_name(play.day)}"
  >
    for hex in land.hexes { <Ground play={play} hex={hex}/> }
    <g class="scenery" aria-hidden="true">
      for cable in land.cables { <CableLine land={land} cable={cable}/> }
      <weather.Gusts wind={play.today.wind} reach={extent.y - 60.0}/>
      <g transform="translate({58.0 - extent.x} {46.0 - extent.y})">
        <weather.Vane wind={play.today.wind}/>
      </g>
    </g>
    for at in 0..land.cables.size { <Meter play={play} at={at}/> }
  </svg>
}

view Ground(play: game, hex: Hex) {
  at = geometry.center(play.given.land, hex)

  <g class="ground" transform="translate({at.x} {at.y})">
    // The shades only make a patchwork, and say nothing about the puzzle.
    <polygon class="shade-{(hex * hex + hex / 3) % 4}" points={geometry.hex_outline}/>
    <text y="37">{moor.hex_name(hex)}</text>
  </g>
}
