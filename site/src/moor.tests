import ./helpers { hex_at, names_of }

expect Moor(2).hexes.size == 19
expect Moor(3).hexes.size == 37

test "the cables of the smallest hexagon" {
  expect Moor(1).cables.map(cable => "{cable.name}: {names_of(cable.hexes)}")
    == ["A: A1 A2", "B: B1 B2 B3", "C: C2 C3", "1: A1 B1", "2: A2 B2 C2", "3: B3 C3"]
}

test "each hex lies on just the two cables that it's named after" {
  land = Moor(each(2, 3))
  for hex in land.hexes {
    crossed = land.cables.filter(cable => cable.hexes.has(hex))
    expect crossed.map(cable => cable.name).join("") == hex_name(hex)
  }
}

test "close upwind means the next two hexes toward where the wind comes from" {
  expect Wind.all.map(wind => names_of(upwind(hex_at("D4"), wind)))
    == ["C3 B2", "D3 D2", "E4 F4", "E5 F6", "D5 D6", "C4 B4"]
}

test "the wind doesn't wrap round the moor's edge" {
  expect names_of(upwind(hex_at("B1"), :north_east)) == ""
  expect names_of(upwind(hex_at("D6"), :south_west)) == "D7"
}
