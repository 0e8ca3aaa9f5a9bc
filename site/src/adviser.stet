// The hint that's open, or else what a cable said in place of one.
import ./cable_hints
import ./explain { Explanation, explain }
import ./hints { Hint }
import ./moor { Hex }
import ./setter { Farm }
import ./sheet { Sheet }
import ./viewpoint { viewpoint }
import ./wording

// A hint starts as a nudge, and is then revealed. `is_reply` is whether it's the chosen cable's
// answer to "Hint on this cable".
pub data OpenHint { hint: Hint, words: Explanation, is_reply: Bool, is_revealed: Bool = false }

type Advice = nothing | hint(OpenHint) | message(Text)

pub helper adviser(farm: Farm, marked: Sheet, looking: viewpoint) {
  var advice = Advice.nothing

  pub live open_hint = if @advice is :hint(open) { some(open) } else { none }

  // What "Hint on this cable" last said: a hint's nudge, or why there's no hint.
  pub live cable_reply = match @advice {
    :hint(open) if open.is_reply => some(open.words.nudge)
    :message(text) => some(text)
    else => none
  }

  // Advice only makes sense for the marks that it was found for.
  task drop_when_the_marks_change {
    restart on marked

    dismiss()
  }

  // A hint outlasts the closer look that asked for it, but a reply doesn't.
  task drop_reply_on_leaving_the_cable {
    restart on looking.cable

    @advice = if @open_hint is some(open) {
      :hint(OpenHint { ..open, is_reply: false })
    } else {
      :nothing
    }
  }

  pub fn dismiss() { @advice = :nothing }

  // Hint's own step has nothing to do with the cable that was chosen, so it lets go of that.
  pub fn nudge() {
    if marked.solves(farm.given) { return }
    found = hints.find(farm, marked) else return
    looking.let_cable_go()
    begin(found)
  }

  // Whatever the cable has to say takes the place of any hint that's open.
  pub fn ask_about(cable: Int) {
    // The marks can only change through their slot.
    claim never uses Storage

    if marked.solves(farm.given) { return }
    match cable_hints.find(farm, marked, cable, looking.day) {
      :hint(found) => begin(found, is_reply: true)
      :too_subtle(days) => @advice = :message(wording.too_subtle(farm.given, cable, days))
      :nothing_more => @advice = :message(wording.nothing_more(farm.given, cable))
    }
  }

  pub fn reveal_hint() {
    if @open_hint is some(open) { show(OpenHint { ..open, is_revealed: true }) }
  }

  fn begin(hint: Hint, is_reply: Bool = false) {
    show(OpenHint { hint, words: explain(farm.given, marked, hint), is_reply })
  }

  // At each stage the moor turns to the hint's day and cable, if it has them. But the day of a
  // wrong mark would give that away, so it waits until the hint is revealed.
  fn show(open: OpenHint) {
    @advice = :hint(open)
    if open.hint is :mistake(_) and not open.is_revealed { return }
    looking.turn_to(open.hint.day(), open.hint.readings()?.cable)
  }

  // Whether a hint has said something about this hex, for the day that's shown.
  pub fn is_hinted(hex: Hex) -> Bool {
    @advice is :hint(open) and open.is_revealed and open.words.named.any(spot => {
      spot.hex == hex and (spot.piece == :turbine or spot.piece == :wyvern(looking.day))
    })
  }
}
