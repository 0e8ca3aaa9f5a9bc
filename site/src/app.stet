import site
import worker
import widgets/tooltips
import ./board { Board }
import ./book { PuzzleId }
import ./days { DayTabs }
import ./finish { Finish }
import ./game { game }
import ./hint_panel { HintPanel }
import ./logbook { Logbook }
import ./setter { Farm }
import ./toolbox { Toolbox }

const config = site.Config { base: "./" }

view Page() {
  <div class="page">
    <header><h1>"Wyvern " <i>"on the"</i> " Wind Farm"</h1></header>
    <Survey id={book.first_puzzle}/>
    <tooltips.Tooltips/>
  </div>
}

// The hardest puzzles take a few seconds to set, so that's done off the page's thread.
view Survey(id: PuzzleId) {
  var farm: Farm? = none

  task set_farm {
    wanted = id
    @farm = (await worker.run(() => wanted.farm())) else wanted.farm()
  }

  if @farm is some(farm) {
    <Table id={id} farm={farm}/>
  } else {
    <p class="waiting" role="status"><span class="spinner"></span>"Reading the meters…"</p>
  }
}

view Table(id: PuzzleId, farm: Farm) {
  live play = game(id, farm)

  <main>
    <section class="moor"><DayTabs play={@play}><Board play={@play}/></DayTabs></section>
    <aside>
      if @play.is_solved { <Finish play={@play}></Finish> } else { <Toolbox play={@play}/> }
      if @play.hint is some(hint) { <HintPanel play={@play} hint={hint}/> }
      <Logbook play={@play}/>
    </aside>
  </main>
}
