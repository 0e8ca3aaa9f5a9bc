// Every day's readings side by side, and a closer look at the chosen cable.
import browser
import fields
import icons { Icon }
import extra/data_table
import ./double_press
import ./game { game }
import ./puzzle { day_name }
import ./way_list { WayList }
import ./weather
import ./wording

// `at` is the cable's position among the moor's.
pub data Line { at: Int, name: Text }
pub Line is fields.Fields

pub view Logbook(play: game) {
  <section class="panel" aria-label="Logbook">
    <div class="pages">
      <Readings play={play} is_lettered={true}/>
      <Readings play={play} is_lettered={false}/>
    </div>
    if play.cable is some(cable) {
      <CloseLook play={play} cable={cable}/>
    } else if play.hint is none {
      <p class="muted">
        "Compare the days: a dip may be the wyvern. Choose a reading to see what could make it."
      </p>
    }
  </section>
}

view Readings(play: game, is_lettered: Bool) {
  live cables = play.given.land.cables
  live lines = List
    .filled_by(@cables.size, at => Line { at, name: @cables[at].name })
    .filter(line => @cables[line.at].is_lettered == is_lettered)

  // Each day's column has the day's number for its field.
  live columns = [data_table.column("name", "Cable", sortable: false)] + List.filled_by(
    play.given.days.size,
    day => data_table.column("{day}", day_name(day), has_data: false),
  )
  live table = data_table.table(@lines, line => line.name, @columns)

  <data_table.Table
    table={@table}
    class="readings"
    label={if is_lettered { "Lettered cables" } else { "Numbered cables" }}
    cards={false}
  >
    view header(_, column) {
      <th scope="col" aria-label={column.label}>
        if column.field.to_int() is some(day) {
          <weather.Arrow wind={play.given.days[day].wind}/>
          <div>{column.label.first_bytes(3)}</div>
        }
      </th>
    }
    view cell(line, field) {
      if field.to_int() is some(day) {
        <Reading play={play} cable={line.at} day={day}/>
      } else {
        <b class="name" class.lettered={is_lettered}>{line.name}</b>
      }
    }
  </data_table.Table>
}

view Reading(play: game, cable: Int, day: Int) {
  (reading, made) = (play.given.days[day].readings[cable], play.totals[day][cable])

  <button
    class="plain reading"
    class.met={made == reading}
    class.over={made > reading}
    class.today={day == play.day}
    aria-label="{day_name(day)}, cable {play.given.land.cables[cable].name}: {made} of {reading}"
    aria-pressed={play.cable == cable and play.day == day}
    on.click={look_closer(play, cable, day, event)}
  >
    "{reading}"
  </button>
}

// Chooses a meter or a reading, and scrolls if any of its closer look is out of view.
pub action look_closer(play: game, cable: Int, day: Int, click: PointerEvent) {
  restart if running

  scrolled = window.scroll_y
  play.look_at(cable, day)
  for part in ["show-ways", "cable-buttons", "close-look"] { Window.scroll_into_view(part) }
  await next_draw()
  if window.scroll_y == scrolled { return }

  // The scrolling could bring anything under a second tap.
  double_press.drop_second_half(click)

  // A page that has to move anyway can leave some room below the last button. If the window is too
  // short for all of it, "Back to the moor" comes first, and then the words.
  for part in ["asked-ways", "close-look", "cable-buttons"] { Window.scroll_into_view(part) }
}

view CloseLook(play: game, cable: Int) {
  // A hint spells out its own readings. The button that asks for one stays, to keep the focus.
  live is_in_hint = play.hint?.speaks_of(cable, play.day) == true

  if not @is_in_hint {
    <p id="close-look" class="close-look">
      "{wording.about_reading(play.given, play.sheet, cable, play.day)} "
      "Your turbines make {play.totals[play.day][cable]}."
    </p>
    <div class="row">
      <button class="small" disabled={play.is_solved} on.click={play.clear_rest_of(cable)}>
        "Mark the rest empty"
      </button>
      <button class="small" disabled={play.is_solved} on.click={play.pencil_wyvern_along(cable)}>
        "Pencil the wyvern along it"
      </button>
    </div>
  }
  <CableHint play={play} cable={cable}/>
  if not @is_in_hint { <Ways key={cable} play={play} cable={cable}/> }
}

view CableHint(play: game, cable: Int) {
  var times_asked = 0

  fn ask(click: PointerEvent) {
    double_press.drop_second_half(click)
    play.ask_about(cable)
    @times_asked += 1
    Window.scroll_into_view(if play.hint is none { "cable-hint" } else { "hint" })
  }

  // A screen reader may miss a status that appears with its words, as the hint's does. So this one
  // is here beforehand, and gets each reply afresh.
  <div id="cable-hint" class="cable-hint">
    <div id="cable-buttons" class="row">
      <button class="small" disabled={play.is_solved} on.click={ask(event)}>
        <Icon name={icons.lightbulb}/>"Hint on this cable"
      </button>
      <BackToMoor cable={cable}/>
    </div>
    <div role="status">
      if play.cable_reply is some(reply) {
        <p key={@times_asked} class.sr-only={play.hint is not none}>{reply}</p>
      }
    </div>
  </div>
}

// If the moor is too tall for the window, the meter comes before the rest of it. The focus goes to
// the day's tab, where a second press of a key marks nothing.
view BackToMoor(cable: Int) {
  fn go_back(click: PointerEvent) {
    double_press.drop_second_half(click)
    Window.focus_match("#moor [role=tab][aria-selected=true]", 0)
    Window.scroll_into_view("moor")
    Window.scroll_into_view("meter-{cable}")
  }

  <button class="back small primary" on.click={go_back(event)}>
    <Icon name={icons.arrow_up}/>"Back to the moor"
  </button>
}

view Ways(play: game, cable: Int) {
  // The days that the ways have to fit, in order. There are none until the player asks.
  var days: List<Int> = []

  live is_open = @days.has(play.day)
  live other_days = List.filled_by(play.given.days.size, day => day).filter(day => day != play.day)

  // A comparison lasts while the player turns between its two days.
  task close_on_another_day {
    run while not @is_open

    @days = []
  }

  // The page scrolls as the list changes length, which could bring a hex under a second click.
  fn toggle(click: PointerEvent) {
    double_press.drop_second_half(click)
    @days = if @is_open { [] } else { [play.day] }
    Window.scroll_into_view("asked-ways")
  }

  fn compare_with(other: Int, click: PointerEvent) {
    double_press.drop_second_half(click)
    @days = if @days.has(other) { [play.day] } else { [min(play.day, other), max(play.day, other)] }
  }

  <div id="asked-ways" class="asked-ways">
    <div class="row">
      <button id="show-ways" class="small" aria-expanded={@is_open} on.click={toggle(event)}>
        if @is_open { "Hide the ways" } else { "Show the ways" }
      </button>
      if @is_open {
        <span class="compare">
          <span aria-hidden="true">"Compare with"</span>
          for other in @other_days {
            <button
              class="small"
              aria-label="Compare with {day_name(other)}"
              aria-pressed={@days.has(other)}
              on.click={compare_with(other, event)}
            >
              {day_name(other).first_bytes(3)}
            </button>
          }
        </span>
      }
    </div>
    if @is_open {
      <WayList play={play} id="logbook-ways" cable={cable} days={@days}/>
    }
  </div>
}
