// A closer look at one reading, and going between it and the moor.
import browser
import icons { Icon }
import ./asked_ways { AskedWays }
import ./cable_hint_panel { CableHintPanel }
import ./double_press { OnceButton }
import ./game { game }
import ./viewport
import ./wording

// Chooses a meter or a reading, and scrolls if any of its closer look is out of view.
pub action choose(play: game, cable: Int, day: Int, click: PointerEvent) {
  restart if running

  scrolled = window.scroll_y
  play.looking.look_at(cable, day)

  // This finds out whether the page has to move, so it asks for no room around the parts. They go
  // from the top down, so that a window that's too short for them stays still if it starts at the
  // words already.
  viewport.show_by_priority(["close-look", "cable-buttons", "show-ways"])
  await next_draw()
  if window.scroll_y == scrolled { return }

  // The scrolling could bring anything under a second tap.
  double_press.drop_second_half(click)

  // A page that has to move anyway can leave some room below the last button. If the window is too
  // short for all of it, "Back to the moor" comes first, and then the words.
  viewport.show_by_priority(["cable-buttons", "close-look", "asked-ways"])
}

pub view CloseLook(play: game, cable: Int) {
  // A hint spells out its own readings. The button that asks for one stays, to keep the focus.
  live is_in_hint = play.hints.open_hint?.hint.speaks_of(cable, play.day) == true

  if not @is_in_hint {
    <p id="close-look" class="close-look">
      "{wording.about_reading(play.given, play.sheet, cable, play.day)} "
      "Your turbines make {play.totals[play.day][cable]}."
    </p>
    <div class="row">
      <button class="small" disabled={play.is_solved} on.click={play.clear_rest_of(cable)}>
        "Mark the rest empty"
      </button>
      <button class="small" disabled={play.is_solved} on.click={play.pencil_wyvern_along(cable)}>
        "Pencil the wyvern along it"
      </button>
    </div>
  }
  <CableHintPanel play={play} cable={cable}><BackToMoor cable={cable}/></CableHintPanel>
  if not @is_in_hint { <AskedWays key={cable} play={play} cable={cable}/> }
}

// The focus goes to the day's tab, where a second press of a key marks nothing.
view BackToMoor(cable: Int) {
  fn go_back() {
    Window.focus_match("#moor [role=tab][aria-selected=true]", 0)
    viewport.show_by_priority(["meter-{cable}", "moor"])
  }

  <OnceButton class="back small primary" on.click={go_back()}>
    <Icon name={icons.arrow_up}/>"Back to the moor"
  </OnceButton>
}
