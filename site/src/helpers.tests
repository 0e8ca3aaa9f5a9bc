import ./moor { Hex, Moor }
import ./power
import ./puzzle { Answer, Day, Puzzle }

// The hex that has a name such as "C3".
pub fn hex_at(name: Str) -> Hex {
  moor.crossing(Int(name[0] - 'A'), Int(name[1] - '1')) else panic("no hex has that name")
}

pub fn hexes_at(names: Str) -> List<Hex> { names.words().list().map(name => hex_at(name)) }

pub fn names_of(hexes: [Hex]) -> Text { hexes.map(hex => moor.hex_name(hex)).join(" ") }

pub fn answer_at(turbines: Str, perches: Str) -> Answer {
  Answer { turbines: power.layout_of(hexes_at(turbines)), perches: hexes_at(perches) }
}

// These readings were worked out by hand, for turbines at B2, C3, C4 and E3. On Monday the wyvern
// is on E3, and B2 shelters C3. On Tuesday it's on B2, and C4 shelters C3.
pub fn sample_puzzle() -> Puzzle {
  monday = Day { wind: :north, readings: [0, 4, 7, 0, 0, 0, 4, 3, 4, 0] }
  tuesday = Day { wind: :south_west, readings: [0, 0, 7, 0, 4, 0, 0, 7, 4, 0] }
  Puzzle { land: Moor(2), turbine_count: 4, days: [monday, tuesday] }
}
