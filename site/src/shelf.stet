// The dialog in which the player chooses a puzzle.
import icons { Icon }
import widgets/dialog
import ./book { Level, PuzzleId }
import ./moor { Moor }
import ./progress

pub view Shelf(current: PuzzleId, on.close) {
  <dialog.Dialog class="shelf" aria-label="Choose a moor" on.close={on.close()}>
    <header class="row">
      <h2>"Choose a moor"</h2>
      <button class="ghost icon end" aria-label="Close" on.click={on.close()}>
        <Icon name={icons.x}/>
      </button>
    </header>
    for level in Level.all {
      <h3>
        {level.title} " "
        <small class="muted">
          "{Moor(level.radius).hexes.size} hexes, {level.turbine_count} turbines, {level.day_count} days"
        </small>
      </h3>
      <div class="numbers">
        for id in level.puzzles() key id.number {
          is_solved = progress.solved.has(id)
          <a
            href="?moor={id.slug()}"
            class.solved={is_solved}
            aria-current={if id == current { "page" }}
            aria-label={if is_solved { "{id.title()}, solved" } else { id.title() }}
            on.click={on.close()}
          >
            if is_solved { "✓" } else { "{id.number}" }
          </a>
        }
      </div>
    }
  </dialog.Dialog>
}
