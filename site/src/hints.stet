// A hint points out a wrong mark, or else a step that follows from the player's marks.
import ./deduction { Step }
import ./firm_marks { fits_the_marks, known_from }
import ./knowledge { Fact, Knowledge, Spot }
import ./moor { Hex }
import ./puzzle { Answer, Puzzle }
import ./setter { Farm }
import ./sheet { Sheet }
import ./sums
import ./ways

pub type Hint = mistake(Fact) | step(Step)

// One cable's readings on these days.
pub data Readings { cable: Int, days: List<Int> }

// Whether the hint blames a wrong mark that the player really made, or else has true things to say,
// all of them about spots that have no firm mark yet.
pub spec fn Hint.suits(self, answer: Answer, marked: Sheet) -> Bool {
  answer.has_perches_on_turbines() and match self {
    :mistake(fact) => marked.says(fact.spot) == fact.is_there and not fact.is_true_of(answer)
    :step(step) => not step.facts.is_empty()
      and every fact in step.facts { marked.says(fact.spot) is none and fact.is_true_of(answer) }
  }
}

// Returns none once every hex and every perch is rightly marked.
pub fn find(farm: Farm, marked: Sheet) -> Hint? {
  // A hint never leads the player astray, and never blames a mark that's right.
  claim if result is some(hint) { hint.suits(farm.answer, marked) }
  claim if result is some(hint) {
    every fact in hint.facts() { fact.spot.is_in(farm.given) }
  }

  // The player could have found the step from their own marks and from what it cites.
  claim if result is some(:step(step)) {
    every answer: Answer {
      if fits_the_marks(farm.given, marked, answer) and step.reason.is_met_by(farm.given, answer) {
        every fact in step.facts { fact.is_true_of(answer) }
      }
    }
  }

  claim if result is some(:step(Step { reason: :readings(_, days), .. })) { days.size <= 2 }

  // What it concludes of a cable holds in every way that fits, though the days are taken singly.
  claim if result is some(:step(Step { reason: :readings(cable, days), facts: concluded })) {
    every fact in concluded {
      every way: List<Hex> { ways.bears_out(farm.given, marked, cable, days, way, fact) }
    }
  }

  // There's always a hint until the moor is solved, whatever the player has marked.
  claim if result is none { marked.shows(farm.given, farm.answer) }

  // A wrong mark is always pointed out, before anything is built on it.
  claim (result is some(:mistake(_))) == any spot: Spot {
    spot.is_in(farm.given) and marked.is_wrong_at(spot, farm.answer)
  }

  if first_wrong_mark(farm, marked) is some(fact) { return Hint.mistake(fact) }

  known = known_from(farm.given, marked)
  step = try best_step(farm.given, known)
  proof ways.forced_facts_hold_in_every_way(farm.given, marked, known, step)
  Hint.step(step)
}

pub fn first_wrong_mark(farm: Farm, marked: Sheet) -> Fact? {
  marked.facts(farm.given).first_where(fact => not fact.is_true_of(farm.answer))
}

// Any step does for the setter, but a person wants the one that gives the most for the least
// thought.
fn best_step(given: Puzzle, known: Knowledge) -> Step? {
  claim if result is some(step) { step.is_fair(given, known) }
  claim if result is some(step) { deduction.follow(step.facts, given, known) }
  claim if result is some(step) { deduction.are_news(step.facts, known) }
  claim if result is none and known.is_about(given) { deduction.is_stuck(given, known) }

  var best = try deduction.next_step(given, known)
  for cable in 0..given.land.cables.size {
    for days in deduction.single_days(given) + deduction.pairs_of_days(given) {
      step = deduction.by_readings(given, known, cable, days)
      if gain(step) * effort(given, best) > gain(best) * effort(given, step) { best = step }
    }
  }

  best
}

// Ruling the wyvern out of one hex is worth much less than settling a turbine or a perch.
fn gain(step: Step) -> Int {
  step.facts.sum(fact => if fact.is_there or fact.spot.piece == :turbine { 6 } else { 1 })
}

// The number of sums that there are to think about, which counts double when there are two days.
fn effort(given: Puzzle, step: Step) -> Int {
  :readings(cable, days) = step.reason else return 0
  length = given.land.cables[cable].hexes.size
  days.size * days.sum(day => sums.sums_to(given.days[day].readings[cable], length).size)
}

// Whether each mark is as it was, unless it was wrong and has gone, or it's now right and the facts
// call for it.
pub spec fn does_no_harm(before: Sheet, after: Sheet, facts: [Fact], answer: Answer) -> Bool {
  every spot: Spot {
    (was, now) = (before.mark(spot.piece, spot.hex), after.mark(spot.piece, spot.hex))
    is_called_for = any fact in facts { fact.spot == spot or fact.places(spot) }

    now == was
      or (now is none and before.is_wrong_at(spot, answer))
      or (is_called_for and after.says(spot) is not none and not after.is_wrong_at(spot, answer))
  }
}

pub fn Hint.apply(self, edit marked: Sheet) {
  // It rubs out the mark that it blamed, or makes every mark that it promised.
  claim if self is :mistake(fact) { marked.mark(fact.spot.piece, fact.spot.hex) is none }
  claim every answer: Answer {
    if @suits(answer, old marked) and self is :step(step) {
      every fact in step.facts { marked.says(fact.spot) == fact.is_there }
    }
  }

  claim every answer: Answer {
    if @suits(answer, old marked) { does_no_harm(old marked, marked, @facts(), answer) }
  }

  match self {
    :mistake(fact) => marked.erase(fact.spot)
    :step(step) => write_all(step.facts, edit marked)
  }
}

fn write_all(facts: [Fact], edit marked: Sheet) {
  claim every answer: Answer {
    if answer.has_perches_on_turbines() and every fact in facts { fact.is_true_of(answer) } {
      does_no_harm(old marked, marked, facts, answer)
        and every fact in facts { marked.says(fact.spot) == fact.is_there }
    }
  }

  for done, next in facts {
    invariant every answer: Answer {
      if answer.has_perches_on_turbines() and every fact in facts { fact.is_true_of(answer) } {
        does_no_harm(old marked, marked, facts, answer)
      }
    }

    invariant every answer: Answer {
      if answer.has_perches_on_turbines() and every fact in facts { fact.is_true_of(answer) } {
        every fact in facts[..done] { marked.says(fact.spot) == fact.is_there }
      }
    }

    marked.write(next.spot, if next.is_there { :here } else { :not_here })
  }
}

pub fn Hint.facts(self) -> List<Fact> {
  match self {
    :mistake(fact) => [fact]
    :step(step) => step.facts
  }
}

// Returns none unless the hint works from a cable.
pub fn Hint.readings(self) -> Readings? {
  :step(Step { reason: :readings(cable, days), .. }) = self else return none
  Readings { cable, days }
}

// The day on which the hint is best seen, if that matters.
pub fn Hint.day(self) -> Int? {
  for fact in @facts() {
    if fact.spot.piece is :wyvern(day) { return day }
  }

  @readings().map(cited => cited.days[0])
}

pub fn Hint.speaks_of(self, cable: Int, day: Int) -> Bool {
  @readings() is some(cited) and cited.cable == cable and cited.days.has(day)
}
