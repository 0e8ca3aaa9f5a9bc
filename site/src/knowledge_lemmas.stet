part of knowledge

// More turbines upwind can only mean less power, so the bounds hold for each hex, and for their
// sum.
proof fn a_true_reading_is_in_range(known: Knowledge, clue: Clue, answer: Answer) {
  require known.allows(answer) and clue.is_true_of(answer)
  claim known.can_meet_from(clue, answer.perches[clue.day])

  (perch, wind, turbines) = (answer.perches[clue.day], clue.wind, answer.turbines)
  prove every hex in clue.hexes {
    output_between(known.sure, known.possible, perch, wind, hex)
      <= power.output(turbines, perch, wind, hex)
      <= output_between(known.possible, known.sure, perch, wind, hex)
  } by {
    shelter_grows(turbines, known.possible, perch, wind, hex)
  }

  sum_le(
    clue.hexes,
    hex => output_between(known.sure, known.possible, perch, wind, hex),
    hex => power.output(turbines, perch, wind, hex),
  )
  sum_le(
    clue.hexes,
    hex => power.output(turbines, perch, wind, hex),
    hex => output_between(known.possible, known.sure, perch, wind, hex),
  )
}

proof fn shelter_grows(fewer: Layout, more: Layout, perch: Hex, wind: Wind, hex: Hex) {
  require every other: Hex {
    if fewer[other] { more[other] }
  }

  claim power.shelter(fewer, perch, wind, hex) <= power.shelter(more, perch, wind, hex)
}
