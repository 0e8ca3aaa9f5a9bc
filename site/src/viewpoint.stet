// The day and the cable that the player is looking at.
import ./saved_sheet { saved_sheet }

pub helper viewpoint(day_count: Size, marks: saved_sheet) {
  // The day that the moor shows.
  pub var day = 0

  // The cable that has the closer look.
  pub var cable: Int? = none

  pub fn show_day(chosen: Int) {
    replay_days.stop()
    @day = chosen
  }

  pub fn let_cable_go() { @cable = none }

  // Whichever isn't given stays as it is.
  pub fn turn_to(day: Int?, cable: Int?) {
    if day is some(chosen) { @day = chosen }
    if cable is some(chosen) { @cable = chosen }
  }

  // Choosing the same reading again lets it go.
  pub fn look_at(chosen: Int, on_day: Int) {
    @cable = if @cable == chosen and @day == on_day { none } else { some(chosen) }
    show_day(on_day)
  }

  // Once the moor is solved, the closer look closes, and the wyvern flies its round until the
  // player chooses a day.
  pub action replay_days() {
    restart if running

    let_cable_go()
    for at in 0..day_count {
      await sleep(2s)
      if not marks.is_solved { return }
      @day = at
    }
  }
}
