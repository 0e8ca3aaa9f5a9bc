import ./helpers { answer_at, hex_at, sample_puzzle }

test "the meters read what was worked out by hand" {
  turbines = answer_at("B2 C3 C4 E3", "").turbines
  expect observe(Moor(2), turbines, hex_at("E3"), :north) == sample_puzzle().days[0]
  expect observe(Moor(2), turbines, hex_at("B2"), :south_west) == sample_puzzle().days[1]
}

test "an answer needs every turbine and every perch" {
  sample = sample_puzzle()
  expect sample.is_solved_by(answer_at("B2 C3 C4 E3", "E3 B2"))
  expect not sample.is_solved_by(answer_at("B2 C3 C4 E3", "B2 E3"))
  expect not sample.is_solved_by(answer_at("B2 C3 C4 E3", "E3"))
  expect not sample.is_solved_by(answer_at("B2 C3 C5 E3", "E3 B2"))
}

test "matching the readings isn't enough" {
  var monday_only = sample_puzzle()
  monday_only.days.truncate(1)
  expect monday_only.is_solved_by(answer_at("B2 C3 C4 A1", "A1"))

  monday_only.turbine_count = 3
  expect not monday_only.is_solved_by(answer_at("B2 C3 C4 A1", "A1"))  // One turbine too many.
  expect not monday_only.is_solved_by(answer_at("B2 C3 C4", "A1"))     // A perch on bare ground.
  expect not monday_only.is_solved_by(answer_at("B2 C3 C4 G7", "G7"))  // A turbine off the moor.
}
