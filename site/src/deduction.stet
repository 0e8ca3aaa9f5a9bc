// Solves a puzzle as a person would, a step at a time and with no guesses. No step looks at more
// than two readings, and those are of one cable. The setter and the hints both use it.
import ./knowledge { Clue, Fact, Knowledge, Spot, all_true }
import ./moor { Hex }
import ./puzzle { Answer, Puzzle }

pub type Reason =
  | only_perch(day: Int)
  | all_turbines_found
  | no_hexes_to_spare
  | readings(cable: Int, days: List<Int>)

pub data Step { reason: Reason, facts: List<Fact> }

// Whether the facts are true of every solution that agrees with what's known.
pub spec fn follow(facts: [Fact], given: Puzzle, known: Knowledge) -> Bool {
  every answer: Answer {
    if given.is_solved_by(answer) and known.allows(answer) {
      every fact in facts { fact.is_true_of(answer) }
    }
  }
}

// Whether there's a fact, and each one settles something that was open.
pub spec fn are_news(facts: [Fact], known: Knowledge) -> Bool {
  not facts.is_empty() and every fact in facts { known.is_open(fact.spot) }
}

// Returns none if deduction gets stuck.
pub fn solve(given: Puzzle) -> Answer? {
  claim if result is some(found) { given.has_only_solution(found) }

  var known = Knowledge(given)
  loop {
    // No solution is ever ruled out. So if just one answer is left at the end, there's no other.
    invariant every answer: Answer {
      if given.is_solved_by(answer) { known.allows(answer) }
    }

    step = next_step(given, known) else break
    known.learn_all(step.facts)
  }

  found = try known.only_answer()
  if not given.is_solved_by(found) { return none }
  found
}

// The first step that's found, or none if there's no step to take.
pub fn next_step(given: Puzzle, known: Knowledge) -> Step? {
  claim if result is some(step) { follow(step.facts, given, known) }
  claim if result is some(step) { are_news(step.facts, known) }

  if by_elimination(given, known) is some(step) { return step }
  if by_counting(given, known) is some(step) { return step }

  if by_any_cable(given, known, single_days(given)) is some(step) { return step }
  by_any_cable(given, known, pairs_of_days(given))
}

pub fn single_days(given: Puzzle) -> List<List<Int>> {
  List.filled_by(given.days.size, day => [day])
}

pub fn pairs_of_days(given: Puzzle) -> List<List<Int>> {
  var pairs = List<List<Int>>()
  for day in 0..given.days.size {
    for earlier in 0..day { pairs.push([earlier, day]) }
  }

  pairs
}

fn by_elimination(given: Puzzle, known: Knowledge) -> Step? {
  claim if result is some(step) { follow(step.facts, given, known) }
  claim if result is some(step) { are_news(step.facts, known) }

  for day in 0..given.days.size {
    if known.has_found_perch(day) { continue }
    [hex] = known.possible_perches(day) else continue
    fact = Fact { spot: Spot { piece: :wyvern(day), hex }, is_there: true }
    return Step { reason: :only_perch(day), facts: [fact] }
  }

  none
}

fn by_counting(given: Puzzle, known: Knowledge) -> Step? {
  claim if result is some(step) { follow(step.facts, given, known) }
  claim if result is some(step) { are_news(step.facts, known) }

  hexes = given.land.hexes
  undecided = known.undecided(hexes)
  if undecided.is_empty() { return none }
  if hexes.count(hex => known.sure[hex]) == given.turbine_count {
    return Step { reason: :all_turbines_found, facts: turbine_facts(undecided, false) }
  }

  if hexes.count(hex => known.possible[hex]) == given.turbine_count {
    return Step { reason: :no_hexes_to_spare, facts: turbine_facts(undecided, true) }
  }

  none
}

fn turbine_facts(hexes: [Hex], is_there: Bool) -> List<Fact> {
  hexes.map(hex => Fact { spot: Spot { piece: :turbine, hex }, is_there })
}

// Cables with the least left to decide are tried first, since they're the easiest to think about.
fn by_any_cable(given: Puzzle, known: Knowledge, choices_of_days: [List<Int>]) -> Step? {
  claim if result is some(step) { follow(step.facts, given, known) }
  claim if result is some(step) { are_news(step.facts, known) }

  cables = given.land.cables
  order =
    List.filled_by(cables.size, at => at).sorted_by(at => known.undecided(cables[at].hexes).size)
  for cable in order {
    for days in choices_of_days {
      step = by_readings(given, known, cable, days)
      if not step.facts.is_empty() { return step }
    }
  }

  none
}

// All that one cable's readings on these days force, which may be nothing.
pub fn by_readings(given: Puzzle, known: Knowledge, cable: Int, days: [Int]) -> Step {
  claim follow(result.facts, given, known)
  claim every fact in result.facts { known.is_open(fact.spot) }

  facts = forced_facts(known, given.land.cables[cable].hexes, clues_for(given, cable, days))
  Step { reason: :readings(cable, days), facts }
}

fn clues_for(given: Puzzle, cable: Int, days: [Int]) -> List<Clue> {
  claim every answer: Answer {
    if given.is_solved_by(answer) { all_true(result, answer) }
  }

  hexes = given.land.cables[cable].hexes
  days.map(day => Clue {
    day,
    wind: given.days[day].wind,
    hexes,
    reading: given.days[day].readings[cable],
  })
}

// A fact is forced if its opposite leaves no way to fill the cable and meet the clues.
fn forced_facts(known: Knowledge, hexes: [Hex], clues: [Clue]) -> List<Fact> {
  claim every fact in result { known.is_open(fact.spot) }
  claim every answer: Answer {
    if known.allows(answer) and all_true(clues, answer) {
      every fact in result { fact.is_true_of(answer) }
    }
  }

  ways = known.ways_to_fill(hexes, clues)
  var facts = List<Fact>()
  for spot in open_spots(known, hexes, clues) {
    if is_refuted(Fact { spot, is_there: true }, ways, clues) {
      facts.push(Fact { spot, is_there: false })
    } else if is_refuted(Fact { spot, is_there: false }, ways, clues) {
      facts.push(Fact { spot, is_there: true })
    }
  }

  facts
}

fn is_refuted(fact: Fact, ways: [Knowledge], clues: [Clue]) -> Bool {
  claim every answer: Answer {
    if result and all_true(clues, answer) and any way in ways { way.allows(answer) } {
      not fact.is_true_of(answer)
    }
  }

  for way in ways {
    if not way.contradicts(fact) and way.supposing(fact).can_meet(clues) { return false }
  }

  true
}

// The open questions that these clues could settle.
fn open_spots(known: Knowledge, hexes: [Hex], clues: [Clue]) -> Set<Spot> {
  claim every spot in result { known.is_open(spot) }

  var spots = Set<Spot>()
  for clue in clues {
    nearby = hexes + hexes.flat_map(hex => moor.upwind(hex, clue.wind))
    for hex in known.undecided(nearby) { spots.add(Spot { piece: :turbine, hex }) }
    if known.has_found_perch(clue.day) { continue }
    for hex in known.possible_perches(clue.day) {
      spots.add(Spot { piece: :wyvern(clue.day), hex })
    }
  }

  spots
}
