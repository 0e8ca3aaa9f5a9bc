// The state of the puzzle that's being played.
import storage
import extra/undo
import widgets/dialog
import ./book { PuzzleId }
import ./cable_hints
import ./explain { Explanation, explain }
import ./hints { Hint }
import ./knowledge { Piece, Spot }
import ./moor { Hex }
import ./setter { Farm }
import ./sheet { Mark, Sheet }
import ./sketch { Sketch }
import ./tools { Tool }
import ./ways { Way }
import ./wording

// A way that's been chosen, and the list that it's in.
data Choice { list: Text, way: Way }

pub helper game(id: PuzzleId, farm: Farm) {
  // The area :unsent outlasts a crash of the browser. Marks that an earlier version of the page
  // left in :local stand in until the first change.
  live key = "sheet-{id.slug()}"
  live inherited = storage.slot(@key, Sheet())

  live saved =
    storage.slot(@key, @inherited.value, area: :unsent, on.outside_change: forget_history())

  var history = undo.History<Sheet>.new()

  pub live given = farm.given
  pub live sheet = @saved.value
  pub live can_undo = @history.can_undo()
  pub live can_redo = @history.can_redo()
  pub var tool = Tool.turbine

  // The day that the moor shows.
  pub var day = 0
  pub live today = @given.days[@day]

  // The cable that the player is taking a closer look at.
  pub var cable: Int? = none

  pub var hint: Hint? = none
  pub var is_hint_revealed = false

  // The hint's words only make sense for the marks that it was found for, so they don't follow
  // them.
  pub var advice: Explanation? = none

  // What "Hint on this cable" last said: a hint's nudge, or why there's no hint.
  pub var cable_reply: Text? = none

  var choice: Choice? = none
  pub live is_sketching = @choice is not none
  pub live sketch = @choice.map(it => sketch.of(it.way, @day)) else Sketch {}

  pub live is_solved = @sheet.solves(@given)
  pub live turbines = @sheet.turbines(@given)
  pub live perch = @sheet.perch(@given, @day)

  // What the player's turbines make, by day and then by cable.
  pub live totals = List.filled_by(@given.days.size, at => @sheet.totals(@given, at))

  // On a solved moor the notes are put away, and every hex that has no turbine is shown as empty.
  pub fn shown_mark(piece: Piece, hex: Hex) -> Mark? {
    mark = @sheet.mark(piece, hex)
    if not @is_solved or mark == Mark.here { return mark }
    if piece == :turbine { Mark.not_here } else { none }
  }

  pub fn show_day(chosen: Int) {
    replay_days.stop()
    @day = chosen
  }

  action replay_days() {
    restart if running

    for at in 0..@given.days.size {
      await sleep(2s)
      if not @is_solved { return }
      @day = at
    }
  }

  pub fn pick_up(chosen: Tool) { @tool = chosen }

  // Choosing the same reading again lets it go.
  pub fn look_at(chosen: Int, on_day: Int) {
    next = if @cable == chosen and @day == on_day { none } else { some(chosen) }
    if next != @cable { (@cable, @cable_reply) = (next, none) }
    show_day(on_day)
  }

  pub fn is_sketched(list: Str, way: Way) -> Bool {
    @choice is some(it) and it.list == list and it.way.hexes == way.hexes
  }

  pub fn toggle_sketch(list: Str, way: Way) {
    // The marks can only change by way of their slot.
    claim never uses Storage

    @choice = if is_sketched(list, way) { none } else { Choice { list, way } }
  }

  pub fn drop_sketch_from(list: Str) {
    if @choice?.list == list { @choice = none }
  }

  task drop_stale_sketch {
    restart on @sheet

    @choice = none
  }

  pub fn clear_rest_of(chosen: Int) {
    change(it => it.fill_blanks(:turbine, @given.land.cables[chosen].hexes, :not_here))
  }

  pub fn pencil_wyvern_along(chosen: Int) {
    hexes =
      @given.land.cables[chosen].hexes.filter(hex => @sheet.mark(:turbine, hex) != Mark.not_here)
    change(it => it.fill_blanks(:wyvern(@day), hexes, :maybe))
  }

  pub fn use_tool(hex: Hex) { toggle(hex, @tool.mark) }
  pub fn rule_out(hex: Hex) { toggle(hex, :not_here) }

  fn toggle(hex: Hex, mark: Mark) {
    change(it => it.toggle(Spot { piece: @tool.piece(@day), hex }, mark))
  }

  fn change(make_change: fn(edit Sheet)) {
    var changed = copy @sheet
    make_change(edit changed)
    if changed == @sheet { return }

    // A solved puzzle can only be wiped, so that a stray click doesn't spoil it.
    if @is_solved and not changed.is_blank() { return }
    @history.record(@sheet)
    save(changed)
  }

  // If another tab has saved marks that aren't shown here yet, those win, and the move is dropped.
  fn save(changed: Sheet) {
    shown = copy @sheet
    was_current = @saved.change(newest => {
      if newest != shown { return false }
      newest = copy changed
      true
    })

    if not was_current { return forget_history() }
    drop_hint()
    if changed.solves(@given) {
      @cable = none
      replay_days()
    }
  }

  pub action start_over() {
    skip if running

    asked_about = copy @sheet
    is_agreed = await dialog.confirm(
      "Start {id.title()} over?",
      detail: "This rubs out all of your marks on this moor, on every day.",
      accept: "Rub them all out",
      decline: "Keep my marks",
      is_destructive: true,
    )
    if is_agreed and @sheet == asked_about { rub_out_all() }
  }

  // A claim in app.stet keeps this behind the question.
  pub fn rub_out_all() { change(it => it = Sheet()) }

  // The question is about one set of marks on one moor, so it goes when they do.
  task withdraw_question {
    restart on @sheet

    on_exit(() => start_over.stop())
    loop {
      // Back can restore a page just as it was left.
      await Window.wait_for(["pagehide"])
      start_over.stop()
    }
  }

  pub fn play_again() {
    if @is_solved { change(it => it = Sheet()) }
  }

  pub fn step_back() {
    var changed = copy @sheet
    if @history.undo(edit changed) { save(changed) }
  }

  pub fn step_forward() {
    var changed = copy @sheet
    if @history.redo(edit changed) { save(changed) }
  }

  // Once another tab has changed the marks, Undo here would erase that work.
  fn forget_history() {
    @history.clear()
    drop_hint()
  }

  // The first call gives a nudge, the second the conclusion, and the third makes the marks.
  pub fn advance_hint() {
    shown = @hint else return start_hint()
    if @is_hint_revealed {
      change(it => shown.apply(edit it))
    } else {
      @is_hint_revealed = true
      @day = shown.day() else @day
      if shown.cable() is some(its_cable) { @cable = its_cable }
    }
  }

  fn start_hint() {
    if @is_solved { return }
    found = hints.find(farm, @sheet) else return
    @cable = found.cable()
    open_hint(found)
  }

  // Whatever the cable has to say takes the place of any hint that's open.
  pub fn ask_about(chosen: Int) {
    claim never uses Storage

    if @is_solved { return }
    drop_hint()
    reply = cable_hints.find(farm, @sheet, chosen, @day)
    if reply is :hint(found) { open_hint(found) }
    @cable_reply = match reply {
      :hint(_) => @advice?.nudge
      :too_subtle(days) => wording.too_subtle(@given, chosen, days)
      :nothing_more => wording.nothing_more(@given, chosen)
    }
  }

  fn open_hint(found: Hint) {
    @cable_reply = none
    if found is :step(_) { @day = found.day() else @day }
    (@hint, @advice) = (found, explain(@given, @sheet, found))
  }

  pub fn drop_hint() {
    (@hint, @advice, @is_hint_revealed, @cable_reply) = (none, none, false, none)
  }

  // Whether a hint has said something about this hex, for the day that's shown.
  pub fn is_hinted(hex: Hex) -> Bool {
    @is_hint_revealed and @advice is some(words) and words.named.any(spot => {
      spot.hex == hex and (spot.piece == :turbine or spot.piece == :wyvern(@day))
    })
  }
}
