import ./helpers { hex_at, hexes_at, names_of, sample_puzzle }

fn fact(piece: Piece, name: Str, is_there: Bool) -> Fact {
  Fact { spot: Spot { piece, hex: hex_at(name) }, is_there }
}

// The wind blows along cable A, from A1 to A3.
fn branches_reading(known: Knowledge, reading: Int) -> List<Text> {
  hexes = hexes_at("A1 A2 A3")
  branches = known.branches_on(hexes, [Clue { day: 0, wind: :north_east, hexes, reading }])
  branches.map(branch => names_of(hexes.filter(hex => branch.sure[hex]))).sorted()
}

test "a cable that reads nothing may still have the wyvern's turbine" {
  expect branches_reading(Knowledge(sample_puzzle()), 0) == ["", "A1", "A2", "A3"]
}

test "once the wyvern is found elsewhere, every turbine on the cable counts" {
  known = Knowledge(sample_puzzle()).supposing(fact(:wyvern(0), "E3", true))
  expect branches_reading(known, 0) == [""]
  expect branches_reading(known, 7) == ["A1 A2", "A1 A3", "A2 A3"]
  expect branches_reading(known, 8).is_empty()
  expect branches_reading(known, 9) == ["A1 A2 A3"]
}

test "the wyvern can't be where it's been ruled out, or on an empty hex" {
  var known = Knowledge(sample_puzzle())
  known.learn(fact(:wyvern(0), "A1", false))
  known.learn(fact(:turbine, "A2", false))
  expect names_of(known.possible_perches(0)[..2]) == "A3 B1"
  expect names_of(known.possible_perches(1)[..2]) == "A1 A3"
}
