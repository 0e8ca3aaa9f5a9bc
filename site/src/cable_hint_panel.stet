// "Hint on this cable", and what it replies.
import icons { Icon }
import ./double_press { OnceButton }
import ./game { game }

// The children go beside the button.
pub view CableHintPanel(play: game, cable: Int, children: view()) {
  var times_asked = 0

  fn ask() {
    play.hints.ask_about(cable)
    @times_asked += 1
    Window.scroll_into_view(if play.hints.open_hint is none { "cable-hint" } else { "hint" })
  }

  // A screen reader may miss a status that appears with its words, as the hint's does. So this one
  // is here beforehand, and gets each reply afresh.
  <div id="cable-hint" class="cable-hint">
    <div id="cable-buttons" class="row">
      <OnceButton class="small" disabled={play.is_solved} on.click={ask()}>
        <Icon name={icons.lightbulb}/>"Hint on this cable"
      </OnceButton>
      children()
    </div>
    <div role="status">
      if play.hints.cable_reply is some(reply) {
        <p key={@times_asked} class.sr-only={play.hints.open_hint is not none}>{reply}</p>
      }
    </div>
  </div>
}
