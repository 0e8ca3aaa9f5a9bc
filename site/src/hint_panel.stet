// A hint comes in two stages, so that a nudge needn't give the step away.
import ./double_press
import ./game { game }
import ./hints { Hint }

// For each button that moves a hint on, so that a double click or tap only moves it by one stage.
pub fn ask_for_more(play: game, click: PointerEvent) {
  double_press.drop_second_half(click)
  play.advance_hint()
}

pub view HintPanel(play: game, hint: Hint) {
  // On a small screen, the panel is below the bottom of the window.
  task come_into_view {
    restart on play.is_hint_revealed

    Window.scroll_into_view("hint")
  }

  words = play.advice else return

  <section id="hint" class="panel hint" aria-label="Advice">
    <p role="status">
      {words.nudge}
      if play.is_hint_revealed { " " <b>{words.conclusion}</b> }
    </p>
    <div class="row">
      <button class="primary small" on.click={ask_for_more(play, event)}>
        if not play.is_hint_revealed {
          "Tell me more"
        } else if hint is :mistake(_) {
          "Rub it out"
        } else {
          "Mark it for me"
        }
      </button>
      <button class="ghost small" on.click={play.drop_hint()}>"I'll take it from here"</button>
    </div>
  </section>
}
