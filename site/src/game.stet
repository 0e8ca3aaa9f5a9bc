// The state of the puzzle that's being played.
import ./setter { Farm }

pub helper game(farm: Farm) {
  pub live given = farm.given

  // The day that the moor shows.
  pub var day = 0
  pub live today = @given.days[@day]

  pub fn show_day(chosen: Int) { @day = chosen }
}
