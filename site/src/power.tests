import ./helpers { hex_at, hexes_at }

// What each of the named turbines makes, when they're the only ones.
fn outputs(names: Str, wind: Wind, perch: Hex? = none) -> List<Int> {
  hexes = hexes_at(names)
  hexes.map(hex => output(layout_of(hexes), perch, wind, hex))
}

test "each turning turbine close upwind costs one unit" {
  expect outputs("C1 C2 C3 C4", :north_east) == [4, 3, 2, 2]
  expect outputs("C1 C2 C3 C4", :south_west) == [2, 2, 3, 4]
  expect outputs("C1 C2 C3 C4", :north) == [4, 4, 4, 4]
}

test "shelter reaches over one empty hex, but not over two" {
  expect outputs("A1 C3", :north) == [4, 3]
  expect outputs("A1 D4", :north) == [4, 4]
}

test "the wyvern's turbine makes nothing, shelters nothing and doesn't block another's wake" {
  expect outputs("C1 C2 C3 C4", :north_east, perch: hex_at("C2")) == [4, 0, 3, 3]
}

test "a cable adds up its own turbines, which others can shelter" {
  turbines = layout_of(hexes_at("B2 C3 C4 C5"))
  expect total(turbines, hex_at("C5"), :north, hexes_at("C1 C2 C3 C4 C5")) == 3 + 4
}
