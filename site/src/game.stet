// The puzzle that's being played. It joins up the parts of its state, and makes the player's moves.
import ./adviser { adviser }
import ./book { PuzzleId }
import ./knowledge { Piece, Spot }
import ./moor { Hex }
import ./saved_sheet { saved_sheet }
import ./setter { Farm }
import ./sheet { Mark, Sheet }
import ./sketch
import ./tools { Tool }
import ./viewpoint { viewpoint }

pub helper game(id: PuzzleId, farm: Farm) {
  pub live marks = saved_sheet(id, farm.given, on.solve: @looking.replay_days())
  pub live looking = viewpoint(farm.given.days.size, @marks)
  pub live hints = adviser(farm, @marks.sheet, @looking)
  pub live sketchpad = sketch.sketchpad(@marks.sheet, @looking.day)

  pub var tool = Tool.turbine

  pub live title = id.title()
  pub live given = farm.given
  pub live sheet = @marks.sheet
  pub live day = @looking.day
  pub live today = @given.days[@day]
  pub live cable = @looking.cable
  pub live is_solved = @marks.is_solved
  pub live turbines = @sheet.turbines(@given)
  pub live perch = @sheet.perch(@given, @day)

  // What the player's turbines make, by day and then by cable.
  pub live totals = List.filled_by(@given.days.size, at => @sheet.totals(@given, at))

  // On a solved moor the notes are put away, and every hex that has no turbine is shown as empty.
  pub fn shown_mark(piece: Piece, hex: Hex) -> Mark? {
    mark = @sheet.mark(piece, hex)
    if not @is_solved or mark == Mark.here { return mark }
    if piece == :turbine { Mark.not_here } else { none }
  }

  pub fn pick_up(chosen: Tool) { @tool = chosen }

  pub fn clear_rest_of(chosen: Int) {
    @marks.change(it => it.fill_blanks(:turbine, @given.land.cables[chosen].hexes, :not_here))
  }

  pub fn pencil_wyvern_along(chosen: Int) {
    hexes =
      @given.land.cables[chosen].hexes.filter(hex => @sheet.mark(:turbine, hex) != Mark.not_here)
    @marks.change(it => it.fill_blanks(:wyvern(@day), hexes, :maybe))
  }

  pub fn use_tool(hex: Hex) { toggle(hex, @tool.mark) }
  pub fn rule_out(hex: Hex) { toggle(hex, :not_here) }

  fn toggle(hex: Hex, mark: Mark) {
    @marks.change(it => it.toggle(Spot { piece: @tool.piece(@day), hex }, mark))
  }

  pub fn play_again() {
    if @is_solved { @marks.change(it => it = Sheet()) }
  }

  // The first call gives a nudge, the second the conclusion, and the third makes the marks.
  pub fn advance_hint() {
    open = @hints.open_hint else return @hints.nudge()
    if open.is_revealed {
      @marks.change(it => open.hint.apply(edit it))
    } else {
      @hints.reveal_hint()
    }
  }
}
