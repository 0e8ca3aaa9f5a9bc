// A hint on the cable that the player has chosen, from their firm marks and its readings.
import ./deduction { Reason, Step }
import ./firm_marks { fits_the_marks, known_from }
import ./hints { Hint }
import ./knowledge { Clue, Fact, Knowledge, Spot }
import ./moor { Hex }
import ./puzzle { Answer, Puzzle }
import ./setter { Farm }
import ./sheet { Sheet }
import ./ways

// Readings are too subtle for a hint if they settle something, but their ways don't show it.
pub type Reply = hint(Hint) | too_subtle(days: List<Int>) | nothing_more

// Whether the fact is true of every answer that fits the firm marks and gives these readings.
spec fn is_settled(given: Puzzle, marked: Sheet, cable: Int, days: List<Int>, fact: Fact) -> Bool {
  every answer: Answer {
    if fits_the_marks(given, marked, answer)
        and Reason.readings(cable, days).is_met_by(given, answer) {
      fact.is_true_of(answer)
    }
  }
}

// Whether the readings settle nothing but what the marks do by themselves.
spec fn settles_nothing_new(given: Puzzle, marked: Sheet, cable: Int, days: List<Int>) -> Bool {
  every fact: Fact {
    if is_settled(given, marked, cable, days, fact) { is_settled(given, marked, cable, [], fact) }
  }
}

// `shown` is the day that the player is looking at.
pub fn find(farm: Farm, marked: Sheet, cable: Int, shown: Int) -> Reply {
  // It says that nothing more follows only if no one or two of the readings settle anything new.
  claim if result == :nothing_more {
    every later in 0..farm.given.days.size {
      settles_nothing_new(farm.given, marked, cable, [later]) and every earlier in 0..later {
        settles_nothing_new(farm.given, marked, cable, [earlier, later])
      }
    }
  }

  // And it only says that more follows if they do settle a spot that the marks leave open.
  claim if result is :too_subtle(days) {
    any fact: Fact {
      known_from(farm.given, marked).is_open(fact.spot)
        and is_settled(farm.given, marked, cable, days, fact)
    }
  }

  // A wrong mark is always pointed out, and a right one never is. A step is true, and is news.
  claim (result is :hint(:mistake(_))) == any spot: Spot {
    spot.is_in(farm.given) and marked.is_wrong_at(spot, farm.answer)
  }

  claim if result is :hint(hint) {
    hint.suits(farm.answer, marked) and every fact in hint.facts() { fact.spot.is_in(farm.given) }
  }

  // A step cites this cable alone, follows with no peeking, and holds in every way that fits.
  claim if result is :hint(:step(step)) {
    step.reason is :readings(cited, days)
      and cited == cable
      and days.size <= 2
      and every fact in step.facts {
        is_settled(farm.given, marked, cable, days, fact)
          and every way: List<Hex> { ways.bears_out(farm.given, marked, cable, days, way, fact) }
      }
  }

  // Whatever was built on a wrong mark could be false.
  if hints.first_wrong_mark(farm, marked) is some(fact) { return :hint(:mistake(fact)) }

  known = known_from(farm.given, marked)
  choices = choices_of_days(farm.given, shown)
  for days in choices {
    step = deduction.by_readings(farm.given, known, cable, days)
    if step.facts.is_empty() { continue }
    proof ways.forced_facts_hold_in_every_way(farm.given, marked, known, step)
    return :hint(:step(step))
  }

  for done, days in choices {
    invariant every tried in choices[..done] {
      settles_nothing_new(farm.given, marked, cable, tried)
    }

    clues = deduction.clues_for(farm.given, cable, days)
    if known.is_narrowed_by(clues) {
      prove every fact: Fact {
        if not known.admits(fact, clues) {
          is_settled(farm.given, marked, cable, days, fact.opposite())
        }
      }

      return :too_subtle(days)
    }

    proof what_admits_yes_and_no_is_unsettled(farm, marked, known, cable, days, clues)
  }

  :nothing_more
}

// Single days come before pairs. Among each, those with the day that's shown come first.
fn choices_of_days(given: Puzzle, shown: Int) -> List<List<Int>> {
  claim every days in result { days.size <= 2 }
  claim every later in 0..given.days.size {
    result.has([later]) and every earlier in 0..later { result.has([earlier, later]) }
  }

  (deduction.single_days(given) + deduction.pairs_of_days(given)).sorted_by(
    days => (days.size, not days.has(shown), days[..])
  )
}

proof fn what_admits_yes_and_no_is_unsettled(
  farm: Farm,
  marked: Sheet,
  known: Knowledge,
  cable: Int,
  days: List<Int>,
  clues: [Clue],
) {
  spec given = farm.given

  require deduction.are_clues_for(clues, given, cable, days)
  require every answer: Answer {
    known.allows(answer) == fits_the_marks(given, marked, answer)
  }

  require known.allows(farm.answer) and knowledge.all_true(clues, farm.answer)
  require every fact: Fact {
    if known.is_open(fact.spot) { known.admits(fact, clues) }
  }

  claim settles_nothing_new(given, marked, cable, days)

  prove every fact: Fact {
    if is_settled(given, marked, cable, days, fact) {
      not known.admits(fact.opposite(), clues)
        and not known.is_open(fact.spot)
        and fact.is_true_of(farm.answer)
    }
  }
}
