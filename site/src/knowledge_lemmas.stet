part of knowledge

// More turbines upwind can only mean less power, so the bounds hold for each hex, and for their
// sum.
proof fn a_true_reading_is_in_range(known: Knowledge, clue: Clue, scene: Scene) {
  require known.allows_on(clue.day, scene) and scene.gives(clue)
  claim known.is_in_range_from(clue, scene.perch)

  (perch, wind, turbines) = (scene.perch, clue.wind, scene.turbines)
  prove every hex in clue.hexes {
    output_between(known.sure, known.possible, perch, wind, hex)
      <= power.output(turbines, perch, wind, hex)
      <= output_between(known.possible, known.sure, perch, wind, hex)
  } by {
    shelter_grows(turbines, known.possible, perch, wind, hex)
  }

  sum_le(
    clue.hexes,
    hex => output_between(known.sure, known.possible, perch, wind, hex),
    hex => power.output(turbines, perch, wind, hex),
  )
  sum_le(
    clue.hexes,
    hex => power.output(turbines, perch, wind, hex),
    hex => output_between(known.possible, known.sure, perch, wind, hex),
  )
}

// Once all that bears on a reading is decided, the least and the most are what the cable carries.
proof fn a_decided_range_is_exact(known: Knowledge, clue: Clue, perch: Hex) {
  require every hex: Hex {
    if clue.depends_on(hex) { known.sure[hex] == known.possible[hex] }
  }

  require known.is_in_range_from(clue, perch)
  claim Scene { turbines: known.possible, perch }.gives(clue)

  wind = clue.wind
  prove every hex in clue.hexes {
    known.sure[hex] == known.possible[hex]
      and every other in upwind(hex, wind) { known.sure[other] == known.possible[other] }
  }

  prove every hex in clue.hexes {
    power.shelter(known.sure, perch, wind, hex) == power.shelter(known.possible, perch, wind, hex)
  }

  prove every hex in clue.hexes {
    made = power.output(known.possible, perch, wind, hex)
    output_between(known.sure, known.possible, perch, wind, hex) == made
      and output_between(known.possible, known.sure, perch, wind, hex) == made
  }
}

proof fn shelter_grows(fewer: Layout, more: Layout, perch: Hex, wind: Wind, hex: Hex) {
  require every other: Hex {
    if fewer[other] { more[other] }
  }

  claim power.shelter(fewer, perch, wind, hex) <= power.shelter(more, perch, wind, hex)
}
