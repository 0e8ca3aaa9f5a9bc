// The ways that fit a cable's readings, as the logbook and the hints both show them.
import icons { Icon }
import ./art
import ./double_press { OnceButton }
import ./firm_marks
import ./game { game }
import ./geometry { hex_spacing }
import ./moor { Hex }
import ./viewport
import ./way_words
import ./ways { Way }

const shown_at_first = 8

// `id` tells the logbook's list from the hint's.
pub view WayList(play: game, id: Literal, cable: Int, days: List<Int>) {
  var is_showing_all = false

  live found = ways.find(play.given, play.sheet, cable, days)
  live marks = firm_marks.known_from(play.given, play.sheet)
  live shown = if @is_showing_all { @found[..] } else { @found.first_items(shown_at_first) }

  // Other days make it another list. It isn't drawn afresh, so that the new tally is read aloud.
  task start_and_close {
    restart on days

    @is_showing_all = false
    on_exit(() => play.sketchpad.drop_from(id))
    await until false
  }

  // The scrolling could bring a hex under a second tap.
  fn choose(way: Way, click: PointerEvent) {
    play.sketchpad.toggle(id, way)
    if not play.sketchpad.is_in_use or viewport.is_moor_pinned() { return }
    double_press.drop_second_half(click)
    Window.focus("back-to-ways")
    viewport.show_by_priority(["blueprint", "moor"])
  }

  fn show_all() {
    @is_showing_all = true
    Window.focus("{id}-{shown_at_first}")
  }

  // The list takes the focus if the marks take away the way that had it.
  <div id={id} class="ways" role="group" aria-labelledby="{id}-tally" tabindex="-1">
    <p>
      <span id="{id}-tally" class="tally" role="status">{way_words.tally(@found.size, days)}</span>
      if not @found.is_empty() {
        <span class="muted">" Choose a way to sketch it on the moor."</span>
      }
    </p>
    <ul>
      for at, way in @shown {
        (title, lines) = (way_words.title(way), way_words.lines(@marks, way))
        <li>
          <button
            id="{id}-{at}"
            class="plain way"
            aria-label="{title}. {lines.join(" ")}"
            aria-pressed={play.sketchpad.shows(id, way)}
            on.click={choose(way, event)}
          >
            <Picture cable={play.given.land.cables[cable].hexes} way={way}/>
            <span class="words">
              <strong>{title}</strong>
              for line in lines { <small>{line}</small> }
            </span>
          </button>
        </li>
      }
    </ul>
    if @shown.size < @found.size {
      <button class="small" on.click={show_all()}>"Show all"</button>
    }
  </div>
}

// It goes under the moor, and leads to the way that's sketched.
pub view BackToWays() {
  fn go_back() { Window.focus_match(".way[aria-pressed=true]", 0) }

  <OnceButton id="back-to-ways" class="back primary" on.click={go_back()}>
    <Icon name={icons.arrow_down}/>"Back to the ways"
  </OnceButton>
}

view Picture(cable: List<Hex>, way: Way) {
  <svg
    viewBox="{-hex_spacing / 2.0} -50 {F64(cable.size) * hex_spacing} 138"
    style.width="{F64(cable.size) * 1.6}rem"
    aria-hidden="true"
  >
    for at, hex in cable key at {
      <g class.built={way.hexes.has(hex)} transform="translate({F64(at) * hex_spacing} 0)">
        <polygon points={geometry.hex_outline} transform="rotate(90)"/>
        if way.hexes.has(hex) { <art.SketchedTurbine/> }
        <text y="82">{moor.hex_name(hex)}</text>
      </g>
    }
  </svg>
}
