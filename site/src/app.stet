import icons { Icon }
import router
import site
import worker
import widgets/dialog
import widgets/tooltips
import ./commands
import ./double_press
import ./progress
import ./shelf { Shelf }
import ./board { Board }
import ./book { PuzzleId }
import ./days { DayTabs }
import ./finish { Finish }
import ./game { game }
import ./help { Help, Primer }
import ./hint_panel { HintPanel }
import ./logbook { Logbook }
import ./setter { Farm }
import ./start_over
import ./toolbox { Toolbox }
import ./way_list { BackToWays }

const config = site.Config { base: "./" }

// "Start over" rubs out nothing unless the player agrees.
claim before start_over.rub_out_all(_) { dialog.confirm returned true }

live linked = book.find(router.query("moor") else "")

// The address always names the puzzle, so that it can be shared, and so that Back works.
task keep_address {
  restart on @linked

  if @linked is some(id) {
    progress.note_opened(id)
  } else {
    router.replace("?moor={progress.latest.slug()}")
  }
}

view Page() {
  var is_choosing = false
  var is_reading_help = false

  id = @linked else progress.latest

  <div on.keydown={commands.hear(event)} on.mousedown={double_press.hear(event)}>
    <Masthead id={id} on.choose={@is_choosing = true} on.help={@is_reading_help = true}/>
    <Survey key={id.slug()} id={id}/>
  </div>
  if @is_reading_help { <Help on.close={@is_reading_help = false}/> }
  if @is_choosing { <Shelf current={id} on.close={@is_choosing = false}/> }
  <dialog.ConfirmDialog/>
  <tooltips.Tooltips/>
}

view Masthead(id: PuzzleId, on.choose, on.help) {
  <header>
    <h1>"Wyvern " <i>"on the"</i> " Wind Farm"</h1>
    <button class="chooser" aria-haspopup="dialog" on.click={on.choose()}>
      {id.title()}<Icon name={icons.chevron_down}/>
    </button>
    <button aria-label="How to play" on.click={on.help()}>
      <Icon name={icons.book_open}/><span class="wide-only">"How to play"</span>
    </button>
  </header>
}

// Setting a puzzle would hold up a slow phone, so that's done off the page's thread.
view Survey(id: PuzzleId) {
  var farm: Farm? = none

  task set_farm {
    wanted = id
    @farm = (await worker.run(() => wanted.farm())) else wanted.farm()
  }

  if @farm is some(farm) {
    <PlayArea id={id} farm={farm}/>
  } else {
    <p class="waiting" role="status"><span class="spinner"></span>"Reading the meters…"</p>
  }
}

view PlayArea(id: PuzzleId, farm: Farm) {
  live play = game(id, farm)

  task tick_off {
    run while @play.is_solved

    progress.note_solved(id)
  }

  <commands.Shortcuts play={@play}/>
  <main>
    <section id="moor" class="moor">
      <DayTabs play={@play}><Board play={@play}/></DayTabs>
      if @play.sketchpad.is_in_use { <BackToWays/> }
    </section>
    <aside>
      if id == book.first_puzzle or progress.solved.is_empty() {
        <Primer turbine_count={farm.given.turbine_count}/>
      }
      if @play.is_solved {
        <Finish play={@play}>
          if id.next() is some(next) {
            <a class="button primary" href="?moor={next.slug()}">"On to {next.title()}"</a>
          }
        </Finish>
      } else {
        <Toolbox play={@play}/>
      }
      if @play.hints.open_hint is some(open) { <HintPanel play={@play} open={open}/> }
      <Logbook play={@play}/>
    </aside>
  </main>
}
