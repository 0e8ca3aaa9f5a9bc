import icons { Icon }
import site
import worker
import ./board { Board }
import ./book { PuzzleId }
import ./days { DayTabs }
import ./game { game }
import ./hint_panel { HintPanel }
import ./logbook { Logbook }
import ./setter { Farm }
import ./toolbox { Counts, Toolbox }

const config = site.Config { base: "./" }

view Page() {
  <div class="page">
    <header><h1>"Wyvern " <i>"on the"</i> " Wind Farm"</h1></header>
    <Survey id={book.first_puzzle}/>
  </div>
}

// The hardest puzzles take a few seconds to set, so that's done off the page's thread.
view Survey(id: PuzzleId) {
  var farm: Farm? = none

  task set_farm {
    wanted = id
    @farm = (await worker.run(() => wanted.farm())) else wanted.farm()
  }

  if @farm is some(farm) {
    <Table farm={farm}/>
  } else {
    <p class="waiting" role="status"><span class="spinner"></span>"Reading the meters…"</p>
  }
}

view Table(farm: Farm) {
  live play = game(farm)

  <main>
    <section class="moor"><DayTabs play={@play}><Board play={@play}/></DayTabs></section>
    <aside>
      <section class="panel" aria-label="Marking">
        <Toolbox play={@play}/>
        <div class="row">
          <Counts play={@play}/>
          <button class="small end" on.click={@play.advance_hint()}>
            <Icon name={icons.lightbulb}/>"Hint"
          </button>
        </div>
      </section>
      if @play.hint is some(hint) { <HintPanel play={@play} hint={hint}/> }
      <Logbook play={@play}/>
    </aside>
  </main>
}
