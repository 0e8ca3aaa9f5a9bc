// The way that the player has chosen to see on the moor.
import ./moor { Hex }
import ./sheet { Sheet }
import ./ways { Way }

// A way as it looks on one day. `perches` is empty unless the wyvern has to be on one of them.
pub data Sketch { turbines: List<Hex> = [], perches: List<Hex> = [] }

// Turbines stay put, so each day's are drawn, unless this day needs the hex empty.
fn of(way: Way, day: Int) -> Sketch {
  turbines = Set.of(way.hexes + way.fits.flat_map(fit => fit.built)).keys()
  today = way.fits.first_where(fit => fit.clue.day == day) else return Sketch { turbines }
  Sketch {
    turbines: turbines.filter(hex => not today.empty.has(hex)),
    perches: if today.perches.all(hex => turbines.has(hex)) { today.perches } else { [] },
  }
}

// What's sketched on a hex, for a screen reader.
pub fn Sketch.words_for(self, hex: Hex) -> Text? {
  if not @turbines.has(hex) { return none }
  if @perches == [hex] { return "sketch of a turbine with the wyvern on it" }
  if @perches.has(hex) {
    "sketch of a turbine that may have the wyvern"
  } else {
    "sketch of a turbine"
  }
}

// A way that's been chosen, and the list that it's in.
data Choice { list: Text, way: Way }

pub helper sketchpad(marked: Sheet, day: Int) {
  var choice: Choice? = none

  pub live is_in_use = @choice is not none
  pub live drawn = @choice.map(it => of(it.way, day)) else Sketch {}

  task drop_when_the_marks_change {
    restart on marked

    @choice = none
  }

  pub fn shows(list: Str, way: Way) -> Bool {
    @choice is some(it) and it.list == list and it.way.hexes == way.hexes
  }

  pub fn toggle(list: Str, way: Way) {
    // The marks can only change through their slot.
    claim never uses Storage

    @choice = if shows(list, way) { none } else { Choice { list, way } }
  }

  pub fn drop_from(list: Str) {
    if @choice?.list == list { @choice = none }
  }
}
