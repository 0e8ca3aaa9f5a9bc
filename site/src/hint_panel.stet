// A hint comes in two stages, so that a nudge needn't give the step away.
import ./adviser { OpenHint }
import ./double_press { OnceButton }
import ./game { game }
import ./viewport
import ./way_list { WayList }

pub view HintPanel(play: game, open: OpenHint) {
  // On a small screen, the panel is below the bottom of the window. If it can't all be shown, the
  // words and the buttons come before the ways.
  task come_into_view {
    restart on open.is_revealed

    viewport.show_by_priority(["hint", "advice"])
  }

  words = open.words

  <section id="advice" class="panel" aria-label="Advice">
    <div id="hint" class="hint">
      <p role="status">
        {words.nudge}
        if open.is_revealed { " {words.working} " <b>{words.conclusion}</b> }
      </p>
      <div class="row">
        <OnceButton class="primary small" on.click={play.advance_hint()}>
          if not open.is_revealed {
            "Tell me more"
          } else if open.hint is :mistake(_) {
            "Rub it out"
          } else {
            "Mark it for me"
          }
        </OnceButton>
        <button class="ghost small" on.click={play.hints.dismiss()}>
          "I'll take it from here"
        </button>
      </div>
    </div>
    if open.is_revealed and open.hint.readings() is some(cited) {
      <WayList play={play} id="hint-ways" cable={cited.cable} days={cited.days}/>
    }
  </section>
}
