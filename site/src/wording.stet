// Pieces of the sentences that the page says about a puzzle.
import ./puzzle { Puzzle, day_name }
import ./sums

// Joins words as in "A1, A2 or A3".
pub fn series(words: [Text], conjunction: Str) -> Text {
  if words.size < 2 { return words.join("") }
  "{words[..words.size - 1].join(", ")} {conjunction} {words[words.size - 1]}"
}

expect series(["A1"], "or") == "A1"
expect series(["A1", "A2", "A3"], "or") == "A1, A2 or A3"

// What one reading says by itself.
pub fn about_reading(given: Puzzle, cable: Int, day: Int) -> Text {
  reading = given.days[day].readings[cable]
  opening = "On {day_name(day)} cable {given.land.cables[cable].name} read {reading}"
  if reading == 0 { return "{opening}, so nothing on it was turning." }

  found = sums.sums_to(reading, given.land.cables[cable].hexes.size)
  "{opening}, which is {series(found.map(sum => about_sum(sum)), "or")}."
}

fn about_sum(sum: [Int]) -> Text {
  if sum.size == 1 { "a single turbine" } else { sums.spell(sum) }
}
