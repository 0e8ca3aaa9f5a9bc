// The tabs that choose which day the moor shows.
import widgets/tabs
import ./game { game }
import ./moor
import ./puzzle { day_name }
import ./weather

pub view DayTabs(play: game, children: view()) {
  days = List.filled_by(play.given.days.size, day => day)

  <tabs.Tabs
    id="days"
    class="days"
    aria-label="Days"
    items={days}
    selected={play.day}
    on.select={play.looking.show_day(value)}
  >
    view label(day) {
      <weather.Arrow wind={play.given.days[day].wind}/>
      <span class="day">
        <b>{day_name(day)}</b>
        <span class="sr-only">", {play.given.days[day].wind.label} wind, "</span>
        <small>
          if play.sheet.perch(play.given, day) is some(hex) {
            "wyvern on {moor.hex_name(hex)}"
          } else {
            "no perch yet"
          }
        </small>
      </span>
    }
  </tabs.Tabs>
  <tabs.Panel id="days" class="shown-day">children()</tabs.Panel>
}
