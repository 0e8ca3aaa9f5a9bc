// Pieces of the sentences that the page says about a puzzle.
import ./moor { Hex, hex_name }
import ./puzzle { Puzzle, day_name }
import ./sheet { Sheet }
import ./sums
import ./ways

// Joins words as in "A1, A2 or A3".
pub fn series(words: [Text], conjunction: Str) -> Text {
  if words.size < 2 { return words.join("") }
  "{words[..words.size - 1].join(", ")} {conjunction} {words[words.size - 1]}"
}

expect series(["A1"], "or") == "A1"
expect series(["A1", "A2", "A3"], "or") == "A1, A2 or A3"

pub fn names(hexes: [Hex], conjunction: Str) -> Text {
  series(hexes.map(hex => hex_name(hex)), conjunction)
}

// What one reading says, given the wind and the marks.
pub fn about_reading(given: Puzzle, marked: Sheet, cable: Int, day: Int) -> Text {
  reading = given.days[day].readings[cable]
  opening = "On {day_name(day)} cable {given.land.cables[cable].name} read {reading}"
  if reading == 0 { return "{opening}, so nothing on it was turning." }

  found = ways.sums_made(given, marked, cable, day)
  if found.is_empty() { return "{opening}, but no sum fits your marks." }
  "{opening}, which is {series(found.map(sum => about_sum(sum)), "or")}."
}

pub fn nothing_more(given: Puzzle, cable: Int) -> Text {
  "Nothing more follows from cable {given.land.cables[cable].name} yet."
}

pub fn too_subtle(given: Puzzle, cable: Int, days: [Int]) -> Text {
  (name, when) = (given.land.cables[cable].name, series(days.map(day_name), "and"))
  "More follows from cable {name} on {when}, but it's too subtle for a hint."
}

fn about_sum(sum: [Int]) -> Text {
  if sum.size == 1 { "a single turbine" } else { sums.spell(sum) }
}
