import ./moor { Hex }

// The hex that has a name such as "C3".
pub fn hex_at(name: Str) -> Hex {
  moor.crossing(Int(name[0] - 'A'), Int(name[1] - '1')) else panic("no hex has that name")
}

pub fn hexes_at(names: Str) -> List<Hex> { names.words().list().map(name => hex_at(name)) }

pub fn names_of(hexes: [Hex]) -> Text { hexes.map(hex => moor.hex_name(hex)).join(" ") }
