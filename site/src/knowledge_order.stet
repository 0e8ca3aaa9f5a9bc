// What it means to know more. The setter deduces a puzzle in one order, and a player in any other,
// so it takes these to prove that the player is never left without a hint.
part of knowledge

spec fn Knowledge.may_perch(self, day: Int, hex: Hex) -> Bool {
  0 <= day < @perches.size and @perches[day].hexes.has(hex) and @possible[hex]
}

// Whether it has the puzzle's days, and keeps to its moor.
pub spec fn Knowledge.is_about(self, given: Puzzle) -> Bool {
  @perches.size == given.days.size and every hex: Hex {
    if @possible[hex] { given.land.hexes.has(hex) }
  }
}

// Whether all that's known there is known here too.
pub spec fn Knowledge.refines(self, coarser: Knowledge) -> Bool {
  (every hex: Hex {
    if coarser.sure[hex] { @sure[hex] }
  })
    and (every hex: Hex {
      if @possible[hex] { coarser.possible[hex] }
    })
    and @perches.size == coarser.perches.size
    and every day in 0..@perches.size {
      every hex: Hex {
        if @may_perch(day, hex) { coarser.may_perch(day, hex) }
      }
    }
}

pub spec fn Knowledge.knows(self, fact: Fact) -> Bool {
  hex = fact.spot.hex
  match fact.spot.piece {
    :turbine => if fact.is_there { @sure[hex] } else { not @possible[hex] }
    :wyvern(day) if fact.is_there => @sure[hex] and every other: Hex {
      if @may_perch(day, other) { other == hex }
    }
    :wyvern(day) => not @may_perch(day, hex)
  }
}

pub spec fn Knowledge.decides(self, hexes: [Hex]) -> Bool {
  every hex in hexes { @sure[hex] or not @possible[hex] }
}

// Whether each reading is in range, with the wyvern on some perch that's left.
pub spec fn Knowledge.leaves_in_range(self, clues: [Clue]) -> Bool {
  every clue in clues {
    any perch: Hex {
      @may_perch(clue.day, perch) and @is_in_range_from(clue, perch)
    }
  }
}

// Whether this is a branch on the hexes that has the fact, and leaves the clues in range.
pub spec fn Knowledge.makes_room_for(self, fact: Fact, hexes: [Hex], clues: [Clue]) -> Bool {
  @decides(hexes) and @knows(fact) and not @contradicts(fact) and @leaves_in_range(clues)
}

pub spec fn Knowledge.has_room_for(self, fact: Fact, hexes: [Hex], clues: [Clue]) -> Bool {
  any branch: Knowledge {
    branch.refines(self) and branch.makes_room_for(fact, hexes, clues)
  }
}

// Whether each branch decides the hexes, and together they cover all that leaves the clues in
// range.
pub spec fn Knowledge.splits_into(
  self,
  branches: [Knowledge],
  hexes: [Hex],
  clues: [Clue],
) -> Bool {
  (every branch in branches { branch.refines(self) and branch.decides(hexes) })
    and every finer: Knowledge {
      if finer.refines(self) and finer.decides(hexes) and finer.leaves_in_range(clues) {
        any branch in branches { finer.refines(branch) }
      }
    }
}

proof fn knowing_less_leaves_as_much_in_range(finer: Knowledge, coarser: Knowledge, clues: [Clue]) {
  require finer.refines(coarser) and finer.leaves_in_range(clues)
  claim coarser.leaves_in_range(clues)

  prove every clue in clues {
    every perch: Hex {
      if finer.is_in_range_from(clue, perch) { coarser.is_in_range_from(clue, perch) }
    }
  } by {
    knowing_less_widens_the_range(finer, coarser, clue, perch)
  }
}

proof fn knowing_less_widens_the_range(
  finer: Knowledge,
  coarser: Knowledge,
  clue: Clue,
  perch: Hex,
) {
  require finer.refines(coarser) and finer.is_in_range_from(clue, perch)
  claim coarser.is_in_range_from(clue, perch)

  wind = clue.wind
  prove every hex in clue.hexes {
    output_between(coarser.sure, coarser.possible, perch, wind, hex)
        <= output_between(finer.sure, finer.possible, perch, wind, hex)
      and output_between(finer.possible, finer.sure, perch, wind, hex)
        <= output_between(coarser.possible, coarser.sure, perch, wind, hex)
  } by {
    shelter_grows(finer.possible, coarser.possible, perch, wind, hex)
    shelter_grows(coarser.sure, finer.sure, perch, wind, hex)
  }

  // The least that the cable could carry only falls.
  sum_le(
    clue.hexes,
    hex => output_between(coarser.sure, coarser.possible, perch, wind, hex),
    hex => output_between(finer.sure, finer.possible, perch, wind, hex),
  )

  // And the most only rises.
  sum_le(
    clue.hexes,
    hex => output_between(finer.possible, finer.sure, perch, wind, hex),
    hex => output_between(coarser.possible, coarser.sure, perch, wind, hex),
  )
}
