// A hint points out a wrong mark, or else a step that follows from the player's marks.
import ./deduction { Step }
import ./knowledge { Fact, Knowledge }
import ./puzzle { Puzzle }
import ./setter { Farm }
import ./sheet { Sheet }
import ./sums

pub type Hint = mistake(Fact) | step(Step)

// Returns none once every hex and every perch is rightly marked.
pub fn find(farm: Farm, marked: Sheet) -> Hint? {
  // A hint never leads the player astray, and never blames a mark that's right.
  claim if result is some(:step(step)) {
    every fact in step.facts { fact.is_true_of(farm.answer) }
  }

  claim if result is some(:mistake(fact)) { not fact.is_true_of(farm.answer) }

  facts = marked.facts(farm.given)
  for fact in facts {
    if not fact.is_true_of(farm.answer) { return Hint.mistake(fact) }
  }

  Hint.step(try best_step(farm.given, knowing(farm.given, facts)))
}

// Any step does for the setter, but a person wants the one that gives the most for the least
// thought.
fn best_step(given: Puzzle, known: Knowledge) -> Step? {
  claim if result is some(step) { deduction.follow(step.facts, given, known) }

  var best = try deduction.next_step(given, known)
  for cable in 0..given.land.cables.size {
    for days in deduction.single_days(given) + deduction.pairs_of_days(given) {
      step = deduction.by_readings(given, known, cable, days)
      if gain(step) * effort(given, best) > gain(best) * effort(given, step) { best = step }
    }
  }

  best
}

// Ruling the wyvern out of one hex is worth much less than settling a turbine or a perch.
fn gain(step: Step) -> Int {
  step.facts.sum(fact => if fact.is_there or fact.spot.piece == :turbine { 6 } else { 1 })
}

// The number of sums that there are to think about, which counts double when there are two days.
fn effort(given: Puzzle, step: Step) -> Int {
  :readings(cable, days) = step.reason else return 0
  length = given.land.cables[cable].hexes.size
  days.size * days.sum(day => sums.sums_to(given.days[day].readings[cable], length).size)
}

pub fn knowing(given: Puzzle, facts: [Fact]) -> Knowledge {
  var known = Knowledge(given)
  known.learn_all(facts)
  known
}

pub fn Hint.apply(self, edit marked: Sheet) {
  match self {
    :mistake(fact) => marked.erase(fact.spot)
    :step(step) => for fact in step.facts {
      marked.write(fact.spot, if fact.is_there { :here } else { :not_here })
    }
  }
}

pub fn Hint.facts(self) -> List<Fact> {
  match self {
    :mistake(fact) => [fact]
    :step(step) => step.facts
  }
}

// The day on which the hint is best seen, if that matters.
pub fn Hint.day(self) -> Int? {
  for fact in @facts() {
    if fact.spot.piece is :wyvern(day) { return day }
  }

  :step(Step { reason: :readings(_, days), .. }) = self else return none
  days[0]
}

pub fn Hint.cable(self) -> Int? {
  :step(Step { reason: :readings(cable, _), .. }) = self else return none
  cable
}
