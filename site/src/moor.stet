// The moor's hexes, the cables that cross them, and the winds that blow over them.
//
// Lettered cables run to the south-west and numbered ones to the south-east. Each hex lies on one
// of each, and is named after them. A1 is the most northerly.

// The widest moor has this many cables of each kind.
const span = 7
pub const hex_count = span * span

// A turbine is sheltered by those up to this many hexes straight upwind of it.
pub const wake_length = 2

pub type Hex = Int where 0 <= it < hex_count

pub fn letter_of(hex: Hex) -> Int { hex / span }
pub fn number_of(hex: Hex) -> Int { hex % span }

// The hex where two cables cross. Both are counted from 0.
pub fn crossing(letter: Int, number: Int) -> Hex? {
  if not (0 <= letter < span and 0 <= number < span) { return none }
  letter * span + number
}

fn letter_name(letter: Int) -> Text { "ABCDEFG"[letter..letter + 1] }

pub fn hex_name(hex: Hex) -> Text { "{letter_name(letter_of(hex))}{number_of(hex) + 1}" }

// A wind is named for where it comes from, and its steps lead one hex that way.
pub table Wind | label: Str   | bearing: Int | letter_step: Int | number_step: Int {
  north        | "north"      | 0            | -1               | -1
  north_east   | "north-east" | 60           | 0                | -1
  south_east   | "south-east" | 120          | 1                | 0
  south        | "south"      | 180          | 1                | 1
  south_west   | "south-west" | 240          | 0                | 1
  north_west   | "north-west" | 300          | -1               | 0
}

// The hex that's reached by walking into the wind. A negative distance walks with it.
pub fn walk(hex: Hex, wind: Wind, distance: Int) -> Hex? {
  crossing(
    letter_of(hex) + wind.letter_step * distance,
    number_of(hex) + wind.number_step * distance,
  )
}

fn walk_upwind(hex: Hex, wind: Wind) -> List<Hex> {
  var found = List<Hex>()
  for distance in 1..=wake_length {
    if walk(hex, wind, distance) is some(other) { found.push(other) }
  }

  found
}

// The setter asks for these millions of times, so they're worked out once.
const upwind_table: List<List<List<Hex>>> =
  Wind.all.map(wind => List.filled_by(hex_count, hex => walk_upwind(hex, wind)))

// The hexes whose turbines would shelter this one, nearest first.
pub fn upwind(hex: Hex, wind: Wind) -> [Hex] {
  claim result.size <= 2
  claim every other: Hex {
    result.has(other) == (walk(hex, wind, 1) == other or walk(hex, wind, 2) == other)
  }

  upwind_table[Int(wind)][hex]
}

// A cable's hexes are in order, and the last is next to its meter.
pub data Cable { key name: Text, is_lettered: Bool, hexes: List<Hex> }

pub type Moor {
  pub readonly radius: Int,
  pub readonly hexes: List<Hex>,
  pub readonly cables: List<Cable>,
}
  claim @hexes.all_distinct(hex => hex)

// A hexagon that reaches `radius` hexes from its middle one.
pub fn Moor.new(radius: Int) -> Moor {
  require 0 <= radius <= span / 2

  width = 2 * radius + 1
  var hexes = List<Hex>(), cables = List<Cable>()
  for hex in 0..hex_count {
    (letter, number) = (letter_of(hex), number_of(hex))
    if letter < width and number < width and (letter - number).abs() <= radius { hexes.push(hex) }
  }

  for letter in 0..width {
    along = hexes.filter(hex => letter_of(hex) == letter)
    cables.push(Cable { name: letter_name(letter), is_lettered: true, hexes: along })
  }

  for number in 0..width {
    along = hexes.filter(hex => number_of(hex) == number)
    cables.push(Cable { name: "{number + 1}", is_lettered: false, hexes: along })
  }

  Moor { radius, hexes, cables }
}
