// Solves a puzzle as a person would, a step at a time and with no guesses. No step looks at more
// than two readings, and those are of one cable. The setter and the hints both use it.
import ./knowledge { Clue, Fact, Knowledge, Piece, Spot, all_true }
import ./moor { Hex }
import ./power
import ./puzzle { Answer, Puzzle }

part deduction_order

pub type Reason =
  | only_perch(day: Int)
  | all_turbines_found
  | no_hexes_to_spare
  | readings(cable: Int, days: List<Int>)

pub data Step { reason: Reason, facts: List<Fact> }

// The hexes that the step says the piece is on, or those that it says it isn't on.
pub fn Step.hexes(self, piece: Piece, is_there: Bool) -> List<Hex> {
  matching = @facts.filter(fact => fact.spot.piece == piece and fact.is_there == is_there)
  matching.map(fact => fact.spot.hex).sorted()
}

// Whether the facts are true of every solution that agrees with what's known.
pub spec fn follow(facts: [Fact], given: Puzzle, known: Knowledge) -> Bool {
  every answer: Answer {
    if given.is_solved_by(answer) and known.allows(answer) {
      every fact in facts { fact.is_true_of(answer) }
    }
  }
}

// Whether an answer agrees with the part of the puzzle that a reason cites. It may be wrong about
// all the rest.
pub spec fn Reason.is_met_by(self, given: Puzzle, answer: Answer) -> Bool {
  match self {
    :only_perch(_) => true
    :all_turbines_found | :no_hexes_to_spare =>
      given.land.hexes.count(hex => answer.turbines[hex]) == given.turbine_count
    :readings(cable, days) => every day in days {
      given.days.get(day) is some(today)
        and given.land.cables.get(cable) is some(line)
        and answer.perches.get(day) is some(perch)
        and today.readings.get(cable) == power.total(answer.turbines, perch, today.wind, line.hexes)
    }
  }
}

// A reason asks nothing of an answer that the puzzle doesn't.
pub proof fn a_solution_meets_any_reason(given: Puzzle, answer: Answer, reason: Reason) {
  require given.is_solved_by(answer)
  require if reason is :readings(cable, days) {
    0 <= cable < given.land.cables.size and every day in days { 0 <= day < given.days.size }
  }

  claim reason.is_met_by(given, answer)
}

// Whether the facts follow from what's known and from the reason, with no other help. `follow`
// alone would let a step peek at the answer, since a puzzle has just one.
pub spec fn Step.is_fair(self, given: Puzzle, known: Knowledge) -> Bool {
  (if @reason is :readings(_, days) { days.size <= 2 })
    and @is_forced(given, known)
    and every answer: Answer {
      if known.allows(answer) and @reason.is_met_by(given, answer) {
        every fact in @facts { fact.is_true_of(answer) }
      }
    }
}

// Whether no branch on the cable that it cites leaves room for the opposite of a fact.
pub spec fn Step.is_forced(self, given: Puzzle, known: Knowledge) -> Bool {
  opaque
  :readings(cable, days) = @reason else return true
  any clues: List<Clue> {
    are_clues_for(clues, given, cable, days) and every fact in @facts {
      not days.is_empty()
        and known.is_open(fact.spot)
        and not known.has_room_for(fact.opposite(), given.land.cables[cable].hexes, clues)
    }
  }
}

// Whether there's a fact, and each one settles something that was open.
pub spec fn are_news(facts: [Fact], known: Knowledge) -> Bool {
  not facts.is_empty() and every fact in facts { known.is_open(fact.spot) }
}

// Returns none if deduction gets stuck.
pub fn solve(given: Puzzle) -> Answer? {
  claim if result is some(found) { given.has_only_solution(found) }
  claim if result is some(found) { never_sticks(given, found) }

  var known = Knowledge(given)
  loop {
    // No solution is ever ruled out. So if just one answer is left at the end, there's no other.
    invariant every answer: Answer {
      if given.is_solved_by(answer) { known.allows(answer) }
    }

    // Nor does it get ahead of a player who is stuck.
    invariant every finer: Knowledge {
      every answer: Answer {
        if given.is_solved_by(answer)
            and finer.is_about(given)
            and finer.allows(answer)
            and is_stuck(given, finer) {
          finer.refines(known)
        }
      }
    }

    step = next_step(given, known) else break
    known.learn_all(step.facts)
  }

  found = try known.only_answer()
  if not given.is_solved_by(found) { return none }
  found
}

// The first step that's found, or none if there's no step to take.
pub fn next_step(given: Puzzle, known: Knowledge) -> Step? {
  claim if result is some(step) { step.is_fair(given, known) }
  claim if result is some(step) { follow(step.facts, given, known) }
  claim if result is some(step) { are_news(step.facts, known) }
  claim if result is none and known.is_about(given) { is_stuck(given, known) }
  claim if result is some(step) { are_behind_the_stuck(step.facts, given, known) }

  if by_elimination(given, known) is some(step) { return step }
  if by_counting(given, known) is some(step) { return step }

  if by_any_cable(given, known, single_days(given)) is some(step) { return step }
  by_any_cable(given, known, pairs_of_days(given))
}

pub fn single_days(given: Puzzle) -> List<List<Int>> {
  List.filled_by(given.days.size, day => [day])
}

pub fn pairs_of_days(given: Puzzle) -> List<List<Int>> {
  claim every days in result { days.size == 2 }
  claim every later in 0..given.days.size {
    every earlier in 0..later { result.has([earlier, later]) }
  }

  var pairs = List<List<Int>>()
  for day in 0..given.days.size {
    for earlier in 0..day { pairs.push([earlier, day]) }
  }

  pairs
}

fn by_elimination(given: Puzzle, known: Knowledge) -> Step? {
  claim if result is some(step) { step.is_fair(given, known) }
  claim if result is some(step) { follow(step.facts, given, known) }
  claim if result is some(step) { are_news(step.facts, known) }
  claim if result is none and known.is_about(given) { has_two_perches_each(known) }
  claim if result is some(step) { are_behind_the_stuck(step.facts, given, known) }

  for day in 0..given.days.size {
    if known.has_found_perch(day) { continue }
    [hex] = known.possible_perches(day) else continue
    fact = Fact { spot: Spot { piece: :wyvern(day), hex }, is_there: true }
    return Step { reason: :only_perch(day), facts: [fact] }
  }

  none
}

fn by_counting(given: Puzzle, known: Knowledge) -> Step? {
  claim if result is some(step) { step.is_fair(given, known) }
  claim if result is some(step) { follow(step.facts, given, known) }
  claim if result is some(step) { are_news(step.facts, known) }
  claim if result is none { has_slack(given, known) }
  claim if result is some(step) { are_behind_the_stuck(step.facts, given, known) }

  hexes = given.land.hexes
  undecided = known.undecided(hexes)
  if undecided.is_empty() { return none }
  if hexes.count(hex => known.sure[hex]) == given.turbine_count {
    return Step { reason: :all_turbines_found, facts: turbine_facts(undecided, false) }
  }

  if hexes.count(hex => known.possible[hex]) == given.turbine_count {
    return Step { reason: :no_hexes_to_spare, facts: turbine_facts(undecided, true) }
  }

  none
}

fn turbine_facts(hexes: [Hex], is_there: Bool) -> List<Fact> {
  hexes.map(hex => Fact { spot: Spot { piece: :turbine, hex }, is_there })
}

// Cables with the least left to decide are tried first, since they're the easiest to think about.
fn by_any_cable(given: Puzzle, known: Knowledge, choices_of_days: [List<Int>]) -> Step? {
  claim if result is some(step) and every days in choices_of_days { days.size <= 2 } {
    step.is_fair(given, known)
  }

  claim if result is some(step) { follow(step.facts, given, known) }
  claim if result is some(step) { are_news(step.facts, known) }
  claim if result is none { is_stuck_on(given, known, choices_of_days) }
  claim if result is some(step) {
    every finer: Knowledge {
      if finer.refines(known) and is_stuck_on(given, finer, choices_of_days) {
        has_settled(finer, step.facts)
      }
    }
  }

  cables = given.land.cables
  order =
    List.filled_by(cables.size, at => at).sorted_by(at => known.undecided(cables[at].hexes).size)

  for done, cable in order {
    invariant every tried in order[..done] {
      every days in choices_of_days { is_cable_stuck(given, known, tried, days) }
    }

    for at, days in choices_of_days {
      invariant every tried in choices_of_days[..at] { is_cable_stuck(given, known, cable, tried) }

      step = by_readings(given, known, cable, days)
      if not step.facts.is_empty() { return step }
    }
  }

  none
}

// All that one cable's readings on these days force, which may be nothing.
pub fn by_readings(given: Puzzle, known: Knowledge, cable: Int, days: [Int]) -> Step {
  claim if days.size <= 2 { result.is_fair(given, known) }
  claim follow(result.facts, given, known)
  claim every fact in result.facts { known.is_open(fact.spot) }
  claim if result.facts.is_empty() { is_cable_stuck(given, known, cable, days) }
  claim every finer: Knowledge {
    if finer.refines(known) and is_cable_stuck(given, finer, cable, days) {
      has_settled(finer, result.facts)
    }
  }

  facts = forced_facts(known, given.land.cables[cable].hexes, clues_for(given, cable, days))
  Step { reason: :readings(cable, days), facts }
}

// Whether there's a clue for the cable's reading on each of the days, in order.
pub spec fn are_clues_for(clues: [Clue], given: Puzzle, cable: Int, days: [Int]) -> Bool {
  clues.size == days.size and every at, day in days {
    0 <= day < given.days.size
      and 0 <= cable < given.land.cables.size
      and 0 <= cable < given.days[day].readings.size
      and clues[at].day == day
      and clues[at].wind == given.days[day].wind
      and clues[at].hexes == given.land.cables[cable].hexes
      and clues[at].reading == given.days[day].readings[cable]
  }
}

pub fn clues_for(given: Puzzle, cable: Int, days: [Int]) -> List<Clue> {
  claim are_clues_for(result, given, cable, days)
  claim every answer: Answer {
    if Reason.readings(cable, days).is_met_by(given, answer) { all_true(result, answer) }
  }

  claim every answer: Answer {
    if given.is_solved_by(answer) { all_true(result, answer) }
  }

  hexes = given.land.cables[cable].hexes
  days.map(day => Clue {
    day,
    wind: given.days[day].wind,
    hexes,
    reading: given.days[day].readings[cable],
  })
}

// A fact is forced if its opposite puts the clues out of range in every branch on the cable.
fn forced_facts(known: Knowledge, hexes: [Hex], clues: [Clue]) -> List<Fact> {
  claim every fact in result { known.is_open(fact.spot) }
  claim every fact in result {
    not clues.is_empty() and not known.has_room_for(fact.opposite(), hexes, clues)
  }

  claim if result.is_empty() { forces_nothing(known, hexes, clues) }
  claim every finer: Knowledge {
    if finer.refines(known) and forces_nothing(finer, hexes, clues) { has_settled(finer, result) }
  }

  claim every answer: Answer {
    if known.allows(answer) and all_true(clues, answer) {
      every fact in result { fact.is_true_of(answer) }
    }
  }

  branches = known.branches_on(hexes, clues)
  var facts = List<Fact>()
  for spot in spots_at_stake(known, hexes, clues) {
    invariant every fact in facts {
      bears_on(fact.spot, hexes, clues) and not known.has_room_for(fact.opposite(), hexes, clues)
    }

    if is_refuted(Fact { spot, is_there: true }, branches, clues) {
      facts.push(Fact { spot, is_there: false })
    } else if is_refuted(Fact { spot, is_there: false }, branches, clues) {
      facts.push(Fact { spot, is_there: true })
    }
  }

  prove every finer: Knowledge {
    every fact: Fact {
      if finer.refines(known) and finer.has_room_for(fact, hexes, clues) {
        known.has_room_for(fact, hexes, clues)
      }
    }
  }

  facts
}

fn is_refuted(fact: Fact, branches: [Knowledge], clues: [Clue]) -> Bool {
  claim every answer: Answer {
    if result and all_true(clues, answer) and any branch in branches { branch.allows(answer) } {
      not fact.is_true_of(answer)
    }
  }

  claim every known: Knowledge {
    every hexes: List<Hex> {
      if known.is_open(fact.spot) and known.splits_into(branches, hexes, clues) {
        result == not known.has_room_for(fact, hexes, clues)
      }
    }
  }

  for done, branch in branches {
    invariant every finer: Knowledge {
      if any earlier in branches[..done] { finer.refines(earlier) } {
        not finer.knows(fact) or finer.contradicts(fact) or not finer.leaves_in_range(clues)
      }
    }

    if branch.contradicts(fact) { continue }
    supposed = branch.supposing(fact)
    if supposed.are_in_range(clues) { return false }
  }

  true
}

// The open questions that these clues could settle.
fn spots_at_stake(known: Knowledge, hexes: [Hex], clues: [Clue]) -> Set<Spot> {
  claim every spot: Spot {
    result.has(spot) == (known.is_open(spot) and bears_on(spot, hexes, clues))
  }

  var spots = Set<Spot>()
  for done, clue in clues {
    invariant every spot: Spot {
      spots.has(spot) == (known.is_open(spot) and bears_on(spot, hexes, clues[..done]))
    }

    nearby = hexes + hexes.flat_map(hex => moor.upwind(hex, clue.wind))
    add_spots(edit spots, :turbine, known.undecided(nearby))
    if known.has_found_perch(clue.day) { continue }
    add_spots(edit spots, :wyvern(clue.day), known.possible_perches(clue.day))
  }

  spots
}

fn add_spots(edit spots: Set<Spot>, piece: Piece, hexes: [Hex]) {
  claim every spot: Spot {
    spots.has(spot) == ((old spots).has(spot) or (spot.piece == piece and hexes.has(spot.hex)))
  }

  for hex in hexes { spots.add(Spot { piece, hex }) }
}
