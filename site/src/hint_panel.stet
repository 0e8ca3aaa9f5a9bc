// A hint comes in two stages, so that a nudge needn't give the step away.
import ./deduction { Step }
import ./double_press { OnceButton }
import ./game { game }
import ./hints { Hint }
import ./viewport
import ./way_list { WayList }

pub view HintPanel(play: game, hint: Hint) {
  // On a small screen, the panel is below the bottom of the window. If it can't all be shown, the
  // words and the buttons come before the ways.
  task come_into_view {
    restart on play.is_hint_revealed

    viewport.show_by_priority(["hint", "advice"])
  }

  words = play.advice else return

  <section id="advice" class="panel" aria-label="Advice">
    <div id="hint" class="hint">
      <p role="status">
        {words.nudge}
        if play.is_hint_revealed { " {words.working} " <b>{words.conclusion}</b> }
      </p>
      <div class="row">
        <OnceButton class="primary small" on.click={play.advance_hint()}>
          if not play.is_hint_revealed {
            "Tell me more"
          } else if hint is :mistake(_) {
            "Rub it out"
          } else {
            "Mark it for me"
          }
        </OnceButton>
        <button class="ghost small" on.click={play.drop_hint()}>"I'll take it from here"</button>
      </div>
    </div>
    if play.is_hint_revealed and hint is :step(Step { reason: :readings(cable, days), .. }) {
      <WayList play={play} id="hint-ways" cable={cable} days={days}/>
    }
  </section>
}
