// Every day's readings side by side. The closer look at the chosen one goes below them.
import fields
import extra/data_table
import ./close_look { CloseLook }
import ./game { game }
import ./puzzle { day_name }
import ./weather

// `at` is the cable's position among the moor's.
pub data Line { at: Int, name: Text }
pub Line is fields.Fields

pub view Logbook(play: game) {
  <section class="panel" aria-label="Logbook">
    <div class="pages">
      <Readings play={play} is_lettered={true}/>
      <Readings play={play} is_lettered={false}/>
    </div>
    if play.cable is some(cable) {
      <CloseLook play={play} cable={cable}/>
    } else if play.hints.open_hint is none {
      <p class="muted">
        "Compare the days: a dip may be the wyvern. Choose a reading to see what could make it."
      </p>
    }
  </section>
}

view Readings(play: game, is_lettered: Bool) {
  live cables = play.given.land.cables
  live lines = List
    .filled_by(@cables.size, at => Line { at, name: @cables[at].name })
    .filter(line => @cables[line.at].is_lettered == is_lettered)

  // Each day's column has the day's number for its field.
  live columns = [data_table.column("name", "Cable", sortable: false)] + List.filled_by(
    play.given.days.size,
    day => data_table.column("{day}", day_name(day), has_data: false),
  )
  live table = data_table.table(@lines, line => line.name, @columns)

  <data_table.Table
    table={@table}
    class="readings"
    label={if is_lettered { "Lettered cables" } else { "Numbered cables" }}
    cards={false}
  >
    view header(_, column) {
      <th scope="col" aria-label={column.label}>
        if column.field.to_int() is some(day) {
          <weather.Arrow wind={play.given.days[day].wind}/>
          <div>{column.label.first_bytes(3)}</div>
        }
      </th>
    }
    view cell(line, field) {
      if field.to_int() is some(day) {
        <Reading play={play} cable={line.at} day={day}/>
      } else {
        <b class="name" class.lettered={is_lettered}>{line.name}</b>
      }
    }
  </data_table.Table>
}

view Reading(play: game, cable: Int, day: Int) {
  (reading, made) = (play.given.days[day].readings[cable], play.totals[day][cable])

  <button
    class="plain reading"
    class.met={made == reading}
    class.over={made > reading}
    class.today={day == play.day}
    aria-label="{day_name(day)}, cable {play.given.land.cables[cable].name}: {made} of {reading}"
    aria-pressed={play.cable == cable and play.day == day}
    on.click={close_look.choose(play, cable, day, event)}
  >
    "{reading}"
  </button>
}
