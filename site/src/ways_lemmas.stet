// These tie the definition of a way, which speaks of marks and days, to knowledge and its clues.
part of ways

proof fn filters_agree(hexes: [Hex]) {
  claim every a: Layout {
    every b: Layout {
      (hexes.filter(hex => a[hex]) == hexes.filter(hex => b[hex]))
        == every hex in hexes { a[hex] == b[hex] }
    }
  }
}

proof fn a_way_comes_of_a_layout(
  given: Puzzle,
  marked: Sheet,
  cable: Int,
  days: [Int],
  way: [Hex],
) {
  require 0 <= cable < given.land.cables.size
  require every day in days {
    0 <= day < given.days.size and cable < given.days[day].readings.size
  }

  require not days.is_empty() and fits(given, marked, cable, days, way)
  claim any layout: Layout {
    given.land.cables[cable].hexes.filter(hex => layout[hex]) == way
  }
}

proof fn fitting_the_clues_is_fitting_the_days(
  given: Puzzle,
  marked: Sheet,
  marks: Knowledge,
  cable: Int,
  days: [Int],
  clues: [Clue],
  layout: Layout,
) {
  require not days.is_empty() and deduction.are_clues_for(clues, given, cable, days)
  require every day in 0..given.days.size {
    every scene: Scene {
      marks.allows_on(day, scene) == agrees(given, marked, day, scene)
    }
  }

  spec hexes = given.land.cables[cable].hexes
  spec way = hexes.filter(hex => layout[hex])
  claim (every clue in clues { marks.fits(clue, hexes, layout) })
    == fits(given, marked, cable, days, way)

  filters_agree(hexes)
}

// While the marks are right, the real way fits, so it's never left out.
pub proof fn the_real_way_fits(
  given: Puzzle,
  marked: Sheet,
  answer: Answer,
  cable: Int,
  days: [Int],
) {
  require given.is_solved_by(answer) and fits_the_marks(given, marked, answer)
  require 0 <= cable < given.land.cables.size and every day in days { 0 <= day < given.days.size }

  spec real = given.land.cables[cable].hexes.filter(hex => answer.turbines[hex])
  claim fits(given, marked, cable, days, real)

  prove every day in days {
    fills_in(given, marked, cable, day, real, Scene {
      turbines: answer.turbines,
      perch: answer.perches[day],
    })
  }
}

// Deduction only concludes a fact if there's no room for its opposite, in any way.
pub proof fn forced_facts_hold_in_every_way(
  given: Puzzle,
  marked: Sheet,
  known: Knowledge,
  step: Step,
) {
  require step.is_forced(given, known)
  require every day in 0..given.days.size {
    every scene: Scene {
      known.allows_on(day, scene) == agrees(given, marked, day, scene)
    }
  }

  claim if step.reason is :readings(cable, days) {
    every fact in step.facts {
      every way: List<Hex> { bears_out(given, marked, cable, days, way, fact) }
    }
  }

  if step.reason is :readings(cable, days) {
    prove every clues: List<Clue> {
      every fact in step.facts {
        every way: List<Hex> {
          if not days.is_empty()
              and deduction.are_clues_for(clues, given, cable, days)
              and known.is_open(fact.spot)
              and not bears_out(given, marked, cable, days, way, fact) {
            known.has_room_for(fact.opposite(), given.land.cables[cable].hexes, clues)
          }
        }
      }
    } by {
      an_unsettled_fact_has_room(given, marked, known, cable, days, clues, way, fact)
    }
  }
}

proof fn an_unsettled_fact_has_room(
  given: Puzzle,
  marked: Sheet,
  known: Knowledge,
  cable: Int,
  days: [Int],
  clues: [Clue],
  way: [Hex],
  fact: Fact,
) {
  require not days.is_empty() and deduction.are_clues_for(clues, given, cable, days)
  require every day in 0..given.days.size {
    every scene: Scene {
      known.allows_on(day, scene) == agrees(given, marked, day, scene)
    }
  }

  require known.is_open(fact.spot) and not bears_out(given, marked, cable, days, way, fact)

  spec hexes = given.land.cables[cable].hexes
  claim known.has_room_for(fact.opposite(), hexes, clues)

  // Each day can be filled in against the fact, and any layout that has the way will do for them
  // all.
  a_way_comes_of_a_layout(given, marked, cable, days, way)
  prove every layout: Layout {
    if hexes.filter(hex => layout[hex]) == way { known.has_room_for(fact.opposite(), hexes, clues) }
  } by {
    knowledge.what_fits_has_room(known, fact.opposite(), hexes, clues, layout)
  }
}
