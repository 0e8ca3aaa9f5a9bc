// What the player's firm marks say, as the knowledge that the hints and the ways start from.
import ./knowledge { Fact, Knowledge, Scene, Spot }
import ./puzzle { Answer, Puzzle }
import ./sheet { Sheet }

// Whether a player might believe this answer, before they look at any reading.
pub spec fn fits_the_marks(given: Puzzle, marked: Sheet, answer: Answer) -> Bool {
  answer.is_on(given)
    and every spot: Spot { not (spot.is_in(given) and marked.is_wrong_at(spot, answer)) }
}

// Whether one day's moor agrees with every firm mark that's about turbines, or about that day.
pub spec fn agrees(given: Puzzle, marked: Sheet, day: Int, scene: Scene) -> Bool {
  scene.is_on(given) and every hex in given.land.hexes {
    marked.says(Spot { piece: :turbine, hex }) != some(not scene.turbines[hex])
      and marked.says(Spot { piece: :wyvern(day), hex }) != some(scene.perch != hex)
  }
}

pub fn known_from(given: Puzzle, marked: Sheet) -> Knowledge {
  claim every day in 0..given.days.size {
    every scene: Scene {
      result.allows_on(day, scene) == agrees(given, marked, day, scene)
    }
  }

  claim every answer: Answer {
    result.allows(answer) == fits_the_marks(given, marked, answer)
  }

  claim every spot: Spot {
    if result.is_open(spot) { marked.says(spot) is none }
  }

  facts = marked.facts(given)
  prove knowledge.have_one_perch(facts)
  prove every spot: Spot {
    if spot.is_in(given) and marked.says(spot) is some(is_there) {
      facts.has(Fact { spot, is_there })
    }
  }

  prove every day in 0..given.days.size {
    every scene: Scene {
      if scene.is_on(given) {
        agrees(given, marked, day, scene) == every fact in facts { fact.holds_on(day, scene) }
      }
    }
  } by {
    to_agree_is_to_keep_the_facts(given, marked, facts, day, scene)
  }

  var known = Knowledge(given)
  known.learn_all(facts)
  known
}

proof fn to_agree_is_to_keep_the_facts(
  given: Puzzle,
  marked: Sheet,
  facts: [Fact],
  day: Int,
  scene: Scene,
) {
  require 0 <= day < given.days.size and scene.is_on(given)
  require every fact: Fact {
    facts.has(fact) == (fact.spot.is_in(given) and marked.says(fact.spot) == fact.is_there)
  }

  claim agrees(given, marked, day, scene) == every fact in facts { fact.holds_on(day, scene) }

  prove every hex in given.land.hexes {
    built = Fact { spot: Spot { piece: :turbine, hex }, is_there: not scene.turbines[hex] }
    perched = Fact { spot: Spot { piece: :wyvern(day), hex }, is_there: scene.perch != hex }
    not built.holds_on(day, scene)
      and not perched.holds_on(day, scene)
      and facts.has(built) == (marked.says(built.spot) == built.is_there)
      and facts.has(perched) == (marked.says(perched.spot) == perched.is_there)
  }
}
