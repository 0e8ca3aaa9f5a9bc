// The drawing of the moor on one day.
import ./blueprint { Blueprint }
import ./game { game }
import ./geometry
import ./meters { CableLine, Meter }
import ./moor { Hex }
import ./pieces { Pieces }
import ./power
import ./puzzle { day_name }
import ./tools { Tool }
import ./weather

pub view Board(play: game) {
  // The moor is one stop for the Tab key, and the arrows move within it.
  var cursor = play.given.land.hexes[0]

  fn move_cursor(event: KeyEvent) {
    if not event.key.starts_with("Arrow") or event.alt or event.meta { return }
    event.prevent_default()
    next = geometry.beside(play.given.land, @cursor, event.key) else return
    Window.focus("hex-{next}")
  }

  land = play.given.land
  extent = geometry.extent(land)

  <svg
    class="board"
    viewBox="{-extent.x} {-extent.y} {2.0 * extent.x} {2.0 * extent.y}"
    role="group"
    on.keydown={move_cursor(event)}
    aria-label="The moor on {day_name(play.day)}"
  >
    for hex in land.hexes {
      <Ground play={play} hex={hex} has_cursor={hex == @cursor} on.focus={@cursor = hex}/>
    }
    <g class="scenery" aria-hidden="true">
      for at, cable in land.cables {
        <CableLine land={land} cable={cable} is_chosen={play.cable == at}/>
      }
      <Blueprint play={play}/>
      <Pieces play={play}/>
      <weather.Gusts wind={play.today.wind} reach={extent.y - 60.0}/>
      <g transform="translate({58.0 - extent.x} {46.0 - extent.y})">
        <weather.Vane wind={play.today.wind}/>
      </g>
    </g>
    for at in 0..land.cables.size { <Meter play={play} at={at}/> }
  </svg>
}

view Ground(play: game, hex: Hex, has_cursor: Bool, on.focus) {
  live description = {
    var words: List<Text> = [moor.hex_name(hex)]
    for tool in Tool.all {
      if play.shown_mark(tool.piece(play.day), hex) == tool.mark {
        words.push(tool.label.lower_ascii())
      }
    }

    if play.turbines[hex] {
      words.push("makes {power.output(play.turbines, play.perch, play.today.wind, hex)}")
    }

    if play.sketchpad.drawn.words_for(hex) is some(sketched) { words.push(sketched) }
    words.join(", ")
  }

  // The browser makes a right click of each repeat of the Menu key or Shift+F10, and that click
  // doesn't say that it's a repeat.
  fn drop_menu_repeat(event: KeyEvent) {
    if event.repeat and event.key is "ContextMenu" | "F10" { event.prevent_default() }
  }

  at = geometry.center(play.given.land, hex)

  <g
    class="ground"
    class.misty={play.shown_mark(:turbine, hex) is none | some(:maybe)}
    class.hinted={play.hints.is_hinted(hex)}
    id="hex-{hex}"
    transform="translate({at.x} {at.y})"
    role="button"
    tabindex={if has_cursor { 0 } else { -1 }}
    on.focus={on.focus()}
    aria-label={@description}
    on.click={play.use_tool(hex)}
    on.contextmenu.prevent={play.rule_out(hex)}
    on.keydown={drop_menu_repeat(event)}
    on.keydown.enter={if not event.repeat { play.use_tool(hex) }}
    on.keydown.space.prevent={if not event.repeat { play.use_tool(hex) }}
  >
    // The shades only make a patchwork, and say nothing about the puzzle.
    <polygon class="shade-{(hex * hex + hex / 3) % 4}" points={geometry.hex_outline}/>
    <text y="37">{moor.hex_name(hex)}</text>
  </g>
}
