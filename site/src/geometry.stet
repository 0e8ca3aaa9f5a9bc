// Where things go in the drawing of the moor, whose middle is at (0, 0).
import ./moor { Cable, Hex, Moor, Wind, letter_of, number_of }

// One step along a cable goes this far across, and this far down.
const step_across = 75.0
const step_down = 43.0

// The distance between the middles of two hexes that touch.
pub const hex_spacing = 2.0 * step_down

pub const hex_outline = "-48,0 -24,-41.5 24,-41.5 48,0 24,41.5 -24,41.5"

pub data Point { x: F64, y: F64 }

pub fn center(land: Moor, hex: Hex) -> Point {
  (letter, number) = (letter_of(hex), number_of(hex))
  Point {
    x: F64(letter - number) * step_across,
    y: F64(letter + number - 2 * land.radius) * step_down,
  }
}

// A meter stands one step beyond its cable's last hex.
pub fn meter(land: Moor, cable: Cable) -> Point {
  last = center(land, cable.hexes[cable.hexes.size - 1])
  Point {
    x: last.x + if cable.is_lettered { -step_across } else { step_across },
    y: last.y + step_down,
  }
}

// How far the drawing reaches from its middle.
pub fn extent(land: Moor) -> Point {
  Point { x: F64(land.radius) * step_across + 128.0, y: F64(land.radius) * hex_spacing + 80.0 }
}

// How far a turbine's wake is drawn. It ends on the last hex of the moor that it shelters.
pub fn wake_reach(land: Moor, hex: Hex, wind: Wind) -> F64 {
  sheltered = land.hexes.count(other => moor.upwind(other, wind).has(hex))
  F64(sheltered) * hex_spacing
}

// The hex that an arrow key leads to. Left and right zigzag, so as to stay level.
pub fn beside(land: Moor, hex: Hex, key: Str) -> Hex? {
  var headings: List<Wind> = match key {
    "ArrowUp" => [:north]
    "ArrowDown" => [:south]
    "ArrowLeft" => [:south_west, :north_west]
    "ArrowRight" => [:south_east, :north_east]
    else => []
  }

  if (letter_of(hex) + number_of(hex)) % 2 == 1 { headings.reverse() }
  headings
    .filter_map(heading => moor.walk(hex, heading, 1))
    .first_where(other => land.hexes.has(other))
}
