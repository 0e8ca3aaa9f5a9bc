// Puts a hint into words.
import ./deduction { Reason, Step }
import ./firm_marks
import ./hints { Hint }
import ./knowledge { Fact, Knowledge, Spot }
import ./moor { Hex, hex_name }
import ./puzzle { Puzzle, day_name }
import ./sheet { Sheet }
import ./ways
import ./wording { names }
import ./working

// The nudge says where to look, and the conclusion gives the step away. A step about a cable also
// has working, which says why. `named` has the spots that the conclusion speaks of.
pub data Explanation { nudge: Text, working: Text = "", conclusion: Text, named: List<Spot> }

// One part of a conclusion, and the hexes that it speaks of.
data Clause { text: Text, hexes: List<Hex> }

pub fn explain(given: Puzzle, marked: Sheet, hint: Hint) -> Explanation {
  known = firm_marks.known_from(given, marked)
  match hint {
    :mistake(fact) => Explanation {
      nudge: "One of your marks is wrong.",
      conclusion: correction(fact),
      named: [fact.spot],
    }
    :step(step) => {
      var after = copy known
      after.learn_all(step.facts)
      (said, named) = conclusion(given, after, step)
      Explanation {
        nudge: nudge(given, marked, known, step.reason),
        working: why(given, marked, known, after, step),
        conclusion: said,
        named,
      }
    }
  }
}

fn correction(wrong: Fact) -> Text {
  name = hex_name(wrong.spot.hex)
  match wrong.spot.piece {
    :turbine if wrong.is_there => "There's no turbine on {name}."
    :turbine => "{name} isn't empty."
    :wyvern(day) if wrong.is_there => "The wyvern wasn't on {name} on {day_name(day)}."
    :wyvern(day) => "The wyvern can't be ruled out of {name} on {day_name(day)}."
  }
}

fn nudge(given: Puzzle, marked: Sheet, known: Knowledge, reason: Reason) -> Text {
  match reason {
    :only_perch(day) => about_last_perch(day)
    :all_turbines_found => "You've found all {given.turbine_count} turbines."
    :no_hexes_to_spare =>
      "There are only just enough hexes left for {given.turbine_count} turbines."
    :readings(cable, days) =>
      days.map(day => about_clue(given, marked, known, cable, day)).join(" ")
  }
}

fn about_clue(given: Puzzle, marked: Sheet, known: Knowledge, cable: Int, day: Int) -> Text {
  (hexes, wind) = (given.land.cables[cable].hexes, given.days[day].wind)
  var text = wording.about_reading(given, marked, cable, day)
  is_wind_along = moor.upwind(hexes[1], wind).any(hex => hexes.has(hex))
  if is_wind_along and given.days[day].readings[cable] > 0 { text.add(" The wind blew along it.") }
  if is_elsewhere(known, day, hexes) { text.add(" The wyvern was elsewhere.") }
  if known.has_last_perch_to_place(day) { text.add(" {about_last_perch(day)}") }
  text
}

fn about_last_perch(day: Int) -> Text {
  "Your marks leave the wyvern just one place on {day_name(day)}."
}

fn conclusion(given: Puzzle, after: Knowledge, step: Step) -> (Text, List<Spot>) {
  (built, empty) = (step.hexes(:turbine, true), step.hexes(:turbine, false))
  var clauses = List<Text>()
  if built.size == 1 { clauses.push("there's a turbine on {names(built, "and")}") }
  if built.size > 1 { clauses.push("there are turbines on {names(built, "and")}") }
  if not empty.is_empty() { clauses.push("there's no turbine on {names(empty, "or")}") }

  var named = (built + empty).map(hex => Spot { piece: :turbine, hex })
  for day in 0..given.days.size {
    if not step.facts.any(fact => fact.spot.piece == :wyvern(day)) { continue }
    if about_wyvern(given, after, step, day) is some(place) {
      clauses.push("on {day_name(day)} the wyvern {place.text}")
      named.extend(place.hexes.map(hex => Spot { piece: :wyvern(day), hex }))
    }
  }

  ("So {clauses.join(", and ")}.", named)
}

fn why(given: Puzzle, marked: Sheet, known: Knowledge, after: Knowledge, step: Step) -> Text {
  :readings(cable, days) = step.reason else return ""
  shown = working.show(step, known, ways.find(given, marked, cable, days))
  hexes = given.land.cables[cable].hexes
  for day in days {
    // If the wyvern was on the cable on the better day too, the dip would be shelter after all.
    is_dip = days.any(other => {
      given.days[day].readings[cable] < given.days[other].readings[cable]
        and is_elsewhere(after, other, hexes)
    })

    if is_dip and is_confined(after, day, hexes) and not is_confined(known, day, hexes) {
      return "Shelter alone can't explain the dip. {shown}"
    }
  }

  shown
}

fn is_confined(known: Knowledge, day: Int, hexes: [Hex]) -> Bool {
  known.possible_perches(day).all(hex => hexes.has(hex))
}

fn is_elsewhere(known: Knowledge, day: Int, hexes: [Hex]) -> Bool {
  not known.possible_perches(day).any(hex => hexes.has(hex))
}

// Says where the wyvern was or where it wasn't, whichever is shorter. It goes without saying that
// it wasn't on an empty hex.
fn about_wyvern(given: Puzzle, after: Knowledge, step: Step, day: Int) -> Clause? {
  left = after.possible_perches(day)
  ruled_out = step.hexes(:wyvern(day), false).filter(hex => after.possible[hex])
  if after.has_found_perch(day) { return naming("was on", left) }

  // The step only rules out the other hexes, and leaves the wyvern to be placed.
  if left.size == 1 { return naming("can only have been on", left) }
  if ruled_out.is_empty() { return none }
  if ruled_out.size < left.size { return naming("wasn't on", ruled_out) }
  if given.land.cables.first_where(cable => cable.hexes == left) is some(cable) {
    return Clause { text: "was somewhere on cable {cable.name}", hexes: left }
  }

  naming("was on", left)
}

fn naming(verb: Str, hexes: [Hex]) -> Clause {
  Clause { text: "{verb} {names(hexes, "or")}", hexes }
}
