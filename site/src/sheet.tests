import ./helpers { hex_at, hexes_at, sample_puzzle }

fn spot_at(piece: Piece, name: Str) -> Spot { Spot { piece, hex: hex_at(name) } }

test "the wyvern builds a turbine under it, and leaves it behind when it moves" {
  var sheet = Sheet()
  sheet.toggle(spot_at(:wyvern(0), "B2"), :here)
  sheet.toggle(spot_at(:wyvern(1), "B2"), :here)
  sheet.toggle(spot_at(:wyvern(0), "C3"), :here)
  expect sheet.perch(sample_puzzle(), 0) == hex_at("C3")
  expect sheet.perch(sample_puzzle(), 1) == hex_at("B2")
  expect sheet.turbines(sample_puzzle()) == power.layout_of(hexes_at("B2 C3"))
}

test "taking a turbine away puts up its wyvern, but keeps the pencil notes" {
  var sheet = Sheet()
  sheet.toggle(spot_at(:wyvern(0), "B2"), :here)
  sheet.toggle(spot_at(:wyvern(1), "B2"), :maybe)
  sheet.toggle(spot_at(:turbine, "B2"), each(Mark.here, Mark.maybe, Mark.not_here))
  expect sheet.perch(sample_puzzle(), 0) is none
  expect sheet.mark(:wyvern(1), hex_at("B2")) == Mark.maybe
}

test "a sheet solves the puzzle once it has every turbine and perch, whatever its notes say" {
  var sheet = Sheet()
  sheet.fill_blanks(:turbine, hexes_at("B2 C3 C4 E3"), :here)
  sheet.fill_blanks(:turbine, hexes_at("C1 C2 C3"), :maybe)
  sheet.write(spot_at(:wyvern(0), "E3"), :here)
  sheet.write(spot_at(:wyvern(1), "B2"), :maybe)
  expect sheet.totals(sample_puzzle(), 1) == [0, 4, 7, 0, 4, 0, 4, 7, 4, 0]
  expect not sheet.solves(sample_puzzle())
  sheet.write(spot_at(:wyvern(1), "B2"), :here)
  expect sheet.solves(sample_puzzle())
}

test "a saved sheet reads back the same" (marks: List<(Spot, Mark)>) {
  var sheet = Sheet()
  for (spot, mark) in marks { sheet.toggle(spot, mark) }
  expect json.decode<Sheet>(json.encode(sheet)) == sheet
}
