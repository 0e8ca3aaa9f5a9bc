// A hint on the cable that the player has chosen, from their firm marks and its readings.
import ./deduction
import ./hints { Hint }
import ./puzzle { Puzzle }
import ./setter { Farm }
import ./sheet { Sheet }
import ./ways

// Readings are too subtle for a hint if they settle something, but their ways don't show it.
pub type Reply = hint(Hint) | too_subtle(days: List<Int>) | nothing_more

// `shown` is the day that the player is looking at.
pub fn find(farm: Farm, marked: Sheet, cable: Int, shown: Int) -> Reply {
  // Whatever was built on a wrong mark could be false.
  for fact in marked.facts(farm.given) {
    if not fact.is_true_of(farm.answer) { return :hint(:mistake(fact)) }
  }

  known = ways.known_from(farm.given, marked)
  choices = choices_of_days(farm.given, shown)
  for days in choices {
    step = deduction.by_readings(farm.given, known, cable, days)
    if not step.facts.is_empty() { return :hint(:step(step)) }
  }

  for days in choices {
    if known.is_narrowed_by(deduction.clues_for(farm.given, cable, days)) {
      return :too_subtle(days)
    }
  }

  :nothing_more
}

// Single days come before pairs. Among each, those with the day that's shown come first.
fn choices_of_days(given: Puzzle, shown: Int) -> List<List<Int>> {
  (deduction.single_days(given) + deduction.pairs_of_days(given)).sorted_by(
    days => (days.size, not days.has(shown), days[..])
  )
}
