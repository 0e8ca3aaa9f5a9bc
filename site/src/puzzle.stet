// What the player is told, and what counts as an answer to it.
import ./moor { Hex, Moor, Wind }
import ./power { Layout }

// There's a reading for each of the moor's cables, in the same order.
pub data Day { wind: Wind, readings: List<Int> }

pub data Puzzle { land: Moor, turbine_count: Int, days: List<Day> = [] }

// There's a perch for each day.
pub data Answer { turbines: Layout, perches: List<Hex> }

pub spec fn Answer.has_perches_on_turbines(self) -> Bool {
  every perch in @perches { @turbines[perch] }
}

// Whether its turbines are on the moor, and it has a perch on one of them for each day.
pub spec fn Answer.is_on(self, given: Puzzle) -> Bool {
  (every hex: Hex { not @turbines[hex] or given.land.hexes.has(hex) })
    and @perches.size == given.days.size
    and @has_perches_on_turbines()
}

const weekdays: List<Text> = ["Monday", "Tuesday", "Wednesday", "Thursday", "Friday", "Saturday"]

pub fn day_name(day: Int) -> Text { weekdays[day] }

// The puzzle as it stood when it had only this many days.
pub fn Puzzle.first_days(self, count: Size) -> Puzzle { Puzzle { ..self, days: @days[..count] } }

// Reads every meter on the moor.
pub fn observe(land: Moor, turbines: Layout, perch: Hex, wind: Wind) -> Day {
  Day { wind, readings: land.cables.map(cable => power.total(turbines, perch, wind, cable.hexes)) }
}

// Whether this layout gives all of the day's readings, with the wyvern on one of its turbines.
pub fn Day.is_explained_by(self, land: Moor, turbines: Layout, perch: Hex) -> Bool {
  turbines[perch] and every at, cable in land.cables {
    @readings[at] == power.total(turbines, perch, @wind, cable.hexes)
  }
}

pub fn Puzzle.is_solved_by(self, answer: Answer) -> Bool {
  (every hex in 0..moor.hex_count { not answer.turbines[hex] or @land.hexes.has(hex) })
    and @land.hexes.count(hex => answer.turbines[hex]) == @turbine_count
    and answer.perches.size == @days.size
    and every at, day in @days {
      day.is_explained_by(@land, answer.turbines, answer.perches[at])
    }
}

pub spec fn Puzzle.has_only_solution(self, answer: Answer) -> Bool {
  @is_solved_by(answer) and every other: Answer {
    if @is_solved_by(other) { other == answer }
  }
}

// On each day of a solved puzzle, the wyvern's turbine is stopped, and no other is.
pub proof fn one_turbine_stops(puzzle: Puzzle, answer: Answer, day: Int, hex: Hex) {
  require puzzle.is_solved_by(answer) and 0 <= day < puzzle.days.size

  spec perch = answer.perches[day]
  spec made = power.output(answer.turbines, perch, puzzle.days[day].wind, hex)
  claim (answer.turbines[hex] and not power.is_turning(answer.turbines, perch, hex))
    == (hex == perch)
  claim (answer.turbines[hex] and made == 0) == (hex == perch)
  claim if answer.turbines[hex] and hex != perch { 2 <= made <= 4 }
  claim puzzle.land.hexes.has(perch)
}
