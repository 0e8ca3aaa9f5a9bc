// "Show the ways" for the chosen reading, and comparing it with another day's.
import ./double_press { OnceButton }
import ./game { game }
import ./puzzle { day_name }
import ./way_list { WayList }

pub view AskedWays(play: game, cable: Int) {
  // The days that the ways have to fit, in order. There are none until the player asks.
  var days: List<Int> = []

  live is_open = @days.has(play.day)
  live other_days = List.filled_by(play.given.days.size, day => day).filter(day => day != play.day)

  // A comparison lasts while the player turns between its two days.
  task close_on_another_day {
    run while not @is_open

    @days = []
  }

  fn toggle() {
    @days = if @is_open { [] } else { [play.day] }
    Window.scroll_into_view("asked-ways")
  }

  fn compare_with(other: Int) {
    @days = if @days.has(other) { [play.day] } else { [min(play.day, other), max(play.day, other)] }
  }

  <div id="asked-ways" class="asked-ways">
    <div class="row">
      <OnceButton id="show-ways" class="small" aria-expanded={@is_open} on.click={toggle()}>
        if @is_open { "Hide the ways" } else { "Show the ways" }
      </OnceButton>
      if @is_open {
        <span class="compare">
          <span aria-hidden="true">"Compare with"</span>
          for other in @other_days {
            <OnceButton
              class="small"
              aria-label="Compare with {day_name(other)}"
              aria-pressed={@days.has(other)}
              on.click={compare_with(other)}
            >
              {day_name(other).first_bytes(3)}
            </OnceButton>
          }
        </span>
      }
    </div>
    if @is_open {
      <WayList play={play} id="logbook-ways" cable={cable} days={@days}/>
    }
  </div>
}
