// "Show the ways" for the chosen reading, and comparing it with another day's.
import ./double_press
import ./game { game }
import ./puzzle { day_name }
import ./way_list { WayList }

pub view AskedWays(play: game, cable: Int) {
  // The days that the ways have to fit, in order. There are none until the player asks.
  var days: List<Int> = []

  live is_open = @days.has(play.day)
  live other_days = List.filled_by(play.given.days.size, day => day).filter(day => day != play.day)

  // A comparison lasts while the player turns between its two days.
  task close_on_another_day {
    run while not @is_open

    @days = []
  }

  // The page scrolls as the list changes length, which could bring a hex under a second click.
  fn toggle(click: PointerEvent) {
    double_press.drop_second_half(click)
    @days = if @is_open { [] } else { [play.day] }
    Window.scroll_into_view("asked-ways")
  }

  fn compare_with(other: Int, click: PointerEvent) {
    double_press.drop_second_half(click)
    @days = if @days.has(other) { [play.day] } else { [min(play.day, other), max(play.day, other)] }
  }

  <div id="asked-ways" class="asked-ways">
    <div class="row">
      <button id="show-ways" class="small" aria-expanded={@is_open} on.click={toggle(event)}>
        if @is_open { "Hide the ways" } else { "Show the ways" }
      </button>
      if @is_open {
        <span class="compare">
          <span aria-hidden="true">"Compare with"</span>
          for other in @other_days {
            <button
              class="small"
              aria-label="Compare with {day_name(other)}"
              aria-pressed={@days.has(other)}
              on.click={compare_with(other, event)}
            >
              {day_name(other).first_bytes(3)}
            </button>
          }
        </span>
      }
    </div>
    if @is_open {
      <WayList play={play} id="logbook-ways" cable={cable} days={@days}/>
    }
  </div>
}
