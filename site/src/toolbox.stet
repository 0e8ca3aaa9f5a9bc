// The buttons that choose what a click on the moor does.
import icons { Icon }
import ./art
import ./double_press { OnceButton }
import ./game { game }
import ./start_over { StartOver }
import ./tools { Tool }

pub view Toolbox(play: game) {
  (built, wanted) = (play.turbines.count(is_built => is_built), play.given.turbine_count)

  <section class="panel" aria-label="Marking">
    <Tools play={play}/>
    <div class="actions">
      <p class.danger={built > wanted}><b>"{built} of {wanted}"</b> " turbines marked"</p>
      <button
        class="ghost icon"
        aria-label="Undo"
        data-tip="Undo"
        disabled={not play.marks.can_undo}
        on.click={play.marks.step_back()}
      >
        <Icon name={icons.undo_2}/>
      </button>
      <button
        class="ghost icon"
        aria-label="Redo"
        data-tip="Redo"
        disabled={not play.marks.can_redo}
        on.click={play.marks.step_forward()}
      >
        <Icon name={icons.redo_2}/>
      </button>
      <StartOver title={play.title} marks={play.marks}/>
      <OnceButton on.click={play.advance_hint()}><Icon name={icons.lightbulb}/>"Hint"</OnceButton>
    </div>
  </section>
}

view Tools(play: game) {
  <div class="tools" role="group" aria-label="Tools">
    for tool in Tool.all {
      <button class="plain" aria-pressed={play.tool == tool} on.click={play.pick_up(tool)}>
        <svg viewBox="-40 -42 80 72" aria-hidden="true"><Picture tool={tool}/></svg>
        {tool.label}
      </button>
    }
  </div>
}

view Picture(tool: Tool) {
  match tool {
    :turbine => <art.Turbine output={2}/>
    :maybe_turbine => <art.PencilTurbine/>
    :no_turbine => <g transform="translate(3 -10) scale(1.4)"><art.Pasture variety={0}/></g>
    :wyvern => <g transform="translate(-5 8) scale(0.58)"><art.Wyvern/></g>
    :maybe_wyvern | :no_wyvern => <g transform="translate(0 -5) scale(2)">
      <art.WingNote is_ruled_out={tool == :no_wyvern}/>
    </g>
  }
}
