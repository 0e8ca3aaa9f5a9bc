// Puts a cable's ways into words.
import ./knowledge { Knowledge }
import ./moor { Hex, hex_name }
import ./puzzle { day_name }
import ./ways { Fit, Way }
import ./wording { names, series }

pub fn tally(count: Size, days: [Int]) -> Text {
  both = if days.size > 1 { " both {series(days.map(day_name), "and")}" } else { "" }
  match count {
    0 => "No way fits{both}, so one of your marks must be wrong."
    1 => "1 way fits{both}."
    else => "{count} ways fit{both}."
  }
}

pub fn title(way: Way) -> Text {
  if way.hexes.is_empty() { "No turbines" } else { way.hexes.map(hex_name).join(" ") }
}

// What a way forces beyond `marks`, in a line for each day.
pub fn lines(marks: Knowledge, way: Way) -> List<Text> {
  var said = way.fits.map(fit => about_fit(marks, way, fit))
  disputed = way.fits.flat_map(fit => fit.built).filter(hex => way.is_kept_empty(hex))
  if not disputed.is_empty() {
    said.push("The days disagree about {names(disputed, "and")}, so this can't be the real way.")
  }

  said
}

fn about_fit(marks: Knowledge, way: Way, fit: Fit) -> Text {
  turning = fit.built.filter(hex => not fit.perches.has(hex))
  standing = fit.built.filter(hex => fit.perches.has(hex))
  var parts = List<Text>()
  if about_wyvern(marks, way, fit) is some(place) { parts.push("wyvern {place}") }
  if not turning.is_empty() {
    parts.push("needs {turbines_on(turning, "turning turbine")}")
  }

  if not standing.is_empty() { parts.push("needs {turbines_on(standing, "turbine")}") }
  if not fit.empty.is_empty() { parts.push("no turbine on {names(fit.empty, "or")}") }
  if parts.is_empty() { parts.push("nothing else is forced") }
  "{day_name(fit.clue.day)}: {parts.join("; ")}."
}

// As in "a turbine on D4" or "turbines on D4 and E4".
pub fn turbines_on(hexes: [Hex], noun: Str) -> Text {
  "{if hexes.size == 1 { "a {noun}" } else { "{noun}s" }} on {names(hexes, "and")}"
}

// It goes without saying that the wyvern isn't on a hex that's said to be empty or turning.
fn about_wyvern(marks: Knowledge, way: Way, fit: Fit) -> Text? {
  (open, cable) = (marks.possible_perches(fit.clue.day), fit.clue.hexes)
  if fit.perches == open { return none }

  is_off_cable = fit.is_off_cable() and open.any(hex => cable.has(hex))
  barred = open.filter(hex => {
    way.known.possible[hex]
      and not (fit.perches.has(hex) or fit.built.has(hex) or fit.empty.has(hex))
      and not (is_off_cable and cable.has(hex))
  })

  if fit.is_on_cable() or fit.perches.size <= max(1, barred.size) {
    return "on {names(fit.perches, "or")}"
  }

  var places = List<Text>()
  if is_off_cable { places.push("off the cable") }
  if not barred.is_empty() { places.push("not on {names(barred, "or")}") }
  if places.is_empty() { none } else { places.join(", and ") }
}
