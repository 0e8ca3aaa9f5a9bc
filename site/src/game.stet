// The state of the puzzle that's being played.
import ./knowledge { Spot }
import ./moor { Hex }
import ./setter { Farm }
import ./sheet { Mark, Sheet }
import ./tools { Tool }

pub helper game(farm: Farm) {
  pub live given = farm.given
  pub var sheet = Sheet()
  pub var tool = Tool.turbine

  // The day that the moor shows.
  pub var day = 0
  pub live today = @given.days[@day]

  pub live turbines = @sheet.turbines(@given)
  pub live perch = @sheet.perch(@given, @day)

  // What the player's turbines make, by day and then by cable.
  pub live totals = List.filled_by(@given.days.size, at => @sheet.totals(@given, at))

  pub fn show_day(chosen: Int) { @day = chosen }
  pub fn pick_up(chosen: Tool) { @tool = chosen }

  pub fn use_tool(hex: Hex) { toggle(hex, @tool.mark) }
  pub fn rule_out(hex: Hex) { toggle(hex, :not_here) }

  fn toggle(hex: Hex, mark: Mark) { @sheet.toggle(Spot { piece: @tool.piece(@day), hex }, mark) }
}
