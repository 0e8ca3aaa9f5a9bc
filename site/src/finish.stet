// What takes the tools' place once a puzzle is solved.
import ./art
import ./game { game }
import ./moor { hex_name }
import ./puzzle { day_name }
import ./wording

pub view Finish(play: game, children: view()) {
  answer = play.sheet.answer(play.given) else return
  roosts =
    List.filled_by(answer.perches.size, day => "{hex_name(answer.perches[day])} on {day_name(day)}")

  <section class="panel finish">
    <svg viewBox="-50 -90 120 135" aria-hidden="true"><art.Wyvern is_flying={true}/></svg>
    <div role="status">
      <h2>"The mist has lifted!"</h2>
      <p>
        "All {play.given.turbine_count} turbines are found. The wyvern sat on {wording.series(roosts, "and")}."
      </p>
    </div>
    <div class="row">
      children()
      <button class="ghost" on.click={play.play_again()}>"Play it again"</button>
    </div>
  </section>
}
