// One moor's marks as they're kept in the browser, with Undo and Redo.
import storage
import extra/undo
import ./book { PuzzleId }
import ./puzzle { Puzzle }
import ./sheet { Sheet }

// `on.solve` hears of a move in this tab that solves the moor.
pub helper saved_sheet(id: PuzzleId, given: Puzzle, on.solve) {
  // The area :unsent outlasts a crash of the browser. Marks that an earlier version of the page
  // left in :local stand in until the first change.
  live key = "sheet-{id.slug()}"
  live inherited = storage.slot(@key, Sheet())

  // Once another tab has changed the marks, Undo here would erase that work.
  live saved =
    storage.slot(@key, @inherited.value, area: :unsent, on.outside_change: @history.clear())

  var history = undo.History<Sheet>.new()

  pub live sheet = @saved.value
  pub live is_solved = @sheet.solves(given)
  pub live can_undo = @history.can_undo()
  pub live can_redo = @history.can_redo()

  pub fn change(make_change: fn(edit Sheet)) {
    var changed = copy @sheet
    make_change(edit changed)
    if changed == @sheet { return }

    // A solved puzzle can only be wiped, so that a stray click doesn't spoil it.
    if @is_solved and not changed.is_blank() { return }
    @history.record(@sheet)
    save(changed)
  }

  pub fn step_back() {
    var changed = copy @sheet
    if @history.undo(edit changed) { save(changed) }
  }

  pub fn step_forward() {
    var changed = copy @sheet
    if @history.redo(edit changed) { save(changed) }
  }

  // If another tab has saved marks that aren't shown here yet, those win, and the move is dropped.
  fn save(changed: Sheet) {
    shown = copy @sheet
    was_current = @saved.change(newest => {
      if newest != shown { return false }
      newest = copy changed
      true
    })

    if not was_current { return @history.clear() }
    if changed.solves(given) { on.solve() }
  }
}
