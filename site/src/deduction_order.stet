// The order of the steps doesn't matter. If deduction can finish from a blank moor, then it can
// from anything true that a player has worked out or guessed.
//
// Say that the player is stuck. Whatever step `solve` takes next, they must know its facts already,
// or the same step would be open to them. So they know all that `solve` ends with, which is
// everything.
part of deduction

// Whether deduction can finish from any true knowledge of the puzzle.
pub spec fn never_sticks(given: Puzzle, answer: Answer) -> Bool {
  every known: Knowledge {
    if known.is_about(given) and known.allows(answer) and is_stuck(given, known) {
      every spot: Spot { not known.is_open(spot) }
    }
  }
}

pub spec fn is_stuck(given: Puzzle, known: Knowledge) -> Bool {
  has_two_perches_each(known)
    and has_slack(given, known)
    and is_stuck_on(given, known, single_days(given))
    and is_stuck_on(given, known, pairs_of_days(given))
}

// Elimination is stuck: wherever the wyvern may have been, it may also have been somewhere else.
spec fn has_two_perches_each(known: Knowledge) -> Bool {
  every spot: Spot {
    if spot.piece is :wyvern(_) and known.is_open(spot) {
      any hex: Hex {
        hex != spot.hex and known.is_open(Spot { piece: spot.piece, hex })
      }
    }
  }
}

// Counting is stuck.
spec fn has_slack(given: Puzzle, known: Knowledge) -> Bool {
  hexes = given.land.hexes
  known.decides(hexes)
    or (hexes.count(hex => known.sure[hex]) != given.turbine_count
      and hexes.count(hex => known.possible[hex]) != given.turbine_count)
}

// No cable's readings force anything, on any of these choices of days.
spec fn is_stuck_on(given: Puzzle, known: Knowledge, choices_of_days: [List<Int>]) -> Bool {
  every cable in 0..given.land.cables.size {
    every days in choices_of_days { is_cable_stuck(given, known, cable, days) }
  }
}

spec fn is_cable_stuck(given: Puzzle, known: Knowledge, cable: Int, days: [Int]) -> Bool {
  opaque
  forces_nothing(known, given.land.cables[cable].hexes, clues_for(given, cable, days))
}

spec fn forces_nothing(known: Knowledge, hexes: [Hex], clues: [Clue]) -> Bool {
  every spot: Spot {
    if known.is_open(spot) and bears_on(spot, hexes, clues) {
      known.has_room_for(Fact { spot, is_there: true }, hexes, clues)
        and known.has_room_for(Fact { spot, is_there: false }, hexes, clues)
    }
  }
}

spec fn bears_on(spot: Spot, hexes: [Hex], clues: [Clue]) -> Bool {
  any clue in clues { clue_bears_on(spot, hexes, clue) }
}

spec fn clue_bears_on(spot: Spot, hexes: [Hex], clue: Clue) -> Bool {
  match spot.piece {
    :turbine => hexes.has(spot.hex)
      or any hex in hexes { moor.upwind(hex, clue.wind).has(spot.hex) }
    :wyvern(day) => day == clue.day
  }
}

spec fn has_settled(known: Knowledge, facts: [Fact]) -> Bool {
  every fact in facts { not known.is_open(fact.spot) }
}

// Whether a player who knows more than this, and is stuck, has settled these facts already.
spec fn are_behind_the_stuck(facts: [Fact], given: Puzzle, known: Knowledge) -> Bool {
  every finer: Knowledge {
    every answer: Answer {
      if finer.refines(known)
          and given.is_solved_by(answer)
          and finer.allows(answer)
          and is_stuck(given, finer) {
        has_settled(finer, facts)
      }
    }
  }
}
