// What's known partway through a puzzle, and which readings could still be met.
//
// A reading is "in range" if it lies between the least and the most that its cable could carry.
// That's quick to check, but only the functions named "exactly" show that it can be given.
//
// The claims here have two aims. An answer that fits is never thrown away, and knowing more never
// makes a step harder to find (see knowledge_order.stet).
import ./moor { Hex, Wind, upwind }
import ./power { Layout, is_turning }
import ./puzzle { Answer, Puzzle }

part knowledge_days
part knowledge_lemmas
part knowledge_order
part knowledge_together

pub type Piece = turbine | wyvern(day: Int)

// A question with a yes or a no for its answer: is this piece on this hex?
pub data Spot { piece: Piece, hex: Hex }

// Whether it's about one of the puzzle's hexes and, for the wyvern, one of its days.
pub spec fn Spot.is_in(self, given: Puzzle) -> Bool {
  given.land.hexes.has(@hex) and match @piece {
    :turbine => true
    :wyvern(day) => 0 <= day < given.days.size
  }
}

pub data Fact { spot: Spot, is_there: Bool }

pub fn Fact.is_true_of(self, answer: Answer) -> Bool {
  @is_there == match @spot.piece {
    :turbine => answer.turbines[@spot.hex]
    :wyvern(day) => answer.perches.get(day) == @spot.hex
  }
}

pub spec fn Fact.opposite(self) -> Fact { Fact { spot: @spot, is_there: not @is_there } }

// Whether the fact says that the spot is taken. A perch has a turbine under it.
pub spec fn Fact.places(self, spot: Spot) -> Bool {
  @is_there and (spot == @spot or spot == Spot { piece: :turbine, hex: @spot.hex })
}

// One cable's reading on one day.
pub data Clue { day: Int, wind: Wind, hexes: List<Hex>, reading: Int }

pub fn Clue.is_true_of(self, answer: Answer) -> Bool {
  0 <= @day < answer.perches.size
    and @reading == power.total(answer.turbines, answer.perches[@day], @wind, @hexes)
}

// The hexes whose turbines bear on the reading. Some may be off the moor.
pub fn Clue.nearby(self) -> List<Hex> { @hexes + @hexes.flat_map(hex => upwind(hex, @wind)) }

spec fn Clue.depends_on(self, hex: Hex) -> Bool {
  @hexes.has(hex) or any other in @hexes { upwind(other, @wind).has(hex) }
}

pub spec fn all_true(clues: [Clue], answer: Answer) -> Bool {
  every clue in clues { clue.is_true_of(answer) }
}

// The hexes where the wyvern may have been on one day.
data Perch { hexes: List<Hex>, is_found: Bool = false }

pub type Knowledge {
  pub readonly sure: Layout,      // These hexes have a turbine.
  pub readonly possible: Layout,  // No other hex has one.
  perches: List<Perch>,
}
  claim every perch in @perches { perch.hexes.all_distinct(hex => hex) }
  claim every perch in @perches {
    if perch.is_found {
      perch.hexes.size <= 1 and every hex in perch.hexes { @sure[hex] }
    }
  }

// Whether an answer agrees with all that's known.
pub spec fn Knowledge.allows(self, answer: Answer) -> Bool {
  (every hex: Hex {
    if @sure[hex] { answer.turbines[hex] }
  })
    and (every hex: Hex {
      if answer.turbines[hex] { @possible[hex] }
    })
    and answer.perches.size == @perches.size
    and every day, perch in answer.perches {
      answer.turbines[perch] and @perches[day].hexes.has(perch)
    }
}

// Whether it's still to be settled if the piece is on the hex.
pub spec fn Knowledge.is_open(self, spot: Spot) -> Bool {
  @possible[spot.hex] and match spot.piece {
    :turbine => not @sure[spot.hex]
    :wyvern(day) =>
      0 <= day < @perches.size and not @perches[day].is_found and @perches[day].hexes.has(spot.hex)
  }
}

pub fn Knowledge.new(given: Puzzle) -> Knowledge {
  claim result.is_about(given)
  claim every finer: Knowledge {
    if finer.is_about(given) { finer.refines(result) }
  }

  claim every spot: Spot { result.is_open(spot) == spot.is_in(given) }
  claim every answer: Answer {
    if given.is_solved_by(answer) { result.allows(answer) }
  }

  claim every answer: Answer { result.allows(answer) == answer.is_on(given) }
  claim every day in 0..given.days.size {
    every scene: Scene { result.allows_on(day, scene) == scene.is_on(given) }
  }

  Knowledge {
    sure: power.layout_of([]),
    possible: power.layout_of(given.land.hexes),
    perches: List.filled(given.days.size, Perch { hexes: given.land.hexes }),
  }
}

pub fn Knowledge.learn(edit self, fact: Fact) {
  claim every answer: Answer {
    if (old self).allows(answer) and fact.is_true_of(answer) { @allows(answer) }
  }

  hex = fact.spot.hex
  match fact.spot.piece {
    :turbine if fact.is_there => @sure[hex] = true
    :turbine => @possible[hex] = false
    :wyvern(day) if fact.is_there => {
      @perches[day] = Perch { hexes: [hex], is_found: true }
      @sure[hex] = true
    }
    :wyvern(day) => @perches[day].hexes.retain(other => other != hex)
  }
}

pub fn Knowledge.learn_all(edit self, facts: [Fact]) {
  claim every given: Puzzle {
    if (old self).is_about(given) { @is_about(given) }
  }

  // Nothing that's really there gets settled, unless a fact places it.
  claim every answer: Answer {
    every spot: Spot {
      if (old self).allows(answer)
          and (every fact in facts { fact.is_true_of(answer) })
          and Fact { spot, is_there: true }.is_true_of(answer)
          and (old self).is_open(spot) {
        @is_open(spot) or any fact in facts { fact.places(spot) }
      }
    }
  }

  claim every finer: Knowledge {
    every answer: Answer {
      if finer.refines(old self)
          and finer.allows(answer)
          and every fact in facts { fact.is_true_of(answer) and not finer.is_open(fact.spot) } {
        finer.refines(self)
      }
    }
  }

  claim every spot: Spot {
    if @is_open(spot) {
      (old self).is_open(spot) and every fact in facts { fact.spot != spot }
    }
  }

  claim every answer: Answer {
    if (old self).allows(answer) and every fact in facts { fact.is_true_of(answer) } {
      @allows(answer)
    }
  }

  claim if have_one_perch(facts) {
    every fact in facts { @knows(fact) }
  }

  claim every day: Int {
    every scene: Scene {
      if (old self).allows_on(day, scene) and every fact in facts { fact.holds_on(day, scene) } {
        @allows_on(day, scene)
      }
    }
  }

  for done, fact in facts {
    invariant if have_one_perch(facts) {
      every earlier in facts[..done] { @knows(earlier) }
    }

    @learn(fact)
  }
}

pub fn Knowledge.supposing(self, fact: Fact) -> Knowledge {
  claim result.knows(fact) and result.contradicts(fact) == @contradicts(fact)
  claim every finer: Knowledge {
    if finer.refines(self) and finer.knows(fact) { finer.refines(result) }
  }

  claim every coarser: Knowledge {
    if @refines(coarser) and coarser.is_open(fact.spot) { result.refines(coarser) }
  }

  claim if fact.spot.piece == :turbine { result.refines(self) }
  claim every hex: Hex {
    if @sure[hex] or not @possible[hex] { result.sure[hex] or not result.possible[hex] }
  }

  claim every answer: Answer {
    if @allows(answer) and fact.is_true_of(answer) { result.allows(answer) }
  }

  claim every day: Int {
    every scene: Scene {
      if @allows_on(day, scene) and fact.holds_on(day, scene) { result.allows_on(day, scene) }
    }
  }

  var supposed = copy self
  supposed.learn(fact)
  supposed
}

// Whether the fact contradicts what's known of the turbines.
pub fn Knowledge.contradicts(self, fact: Fact) -> Bool {
  if fact.is_there { return not @possible[fact.spot.hex] }
  fact.spot.piece is :turbine and @sure[fact.spot.hex]
}

// Those of the hexes that may or may not have a turbine.
pub fn Knowledge.undecided(self, hexes: [Hex]) -> List<Hex> {
  hexes.filter(hex => @possible[hex] and not @sure[hex])
}

pub fn Knowledge.has_found_perch(self, day: Int) -> Bool { @perches[day].is_found }

pub fn Knowledge.possible_perches(self, day: Int) -> List<Hex> {
  claim every answer: Answer {
    if @allows(answer) { result.has(answer.perches[day]) }
  }

  @perches[day].hexes.filter(hex => @possible[hex])
}

// Whether the wyvern has just one place left, and has yet to be put there.
pub fn Knowledge.has_last_perch_to_place(self, day: Int) -> Bool {
  not @has_found_perch(day) and @possible_perches(day).size == 1
}

// Returns none while anything is undecided.
pub fn Knowledge.only_answer(self) -> Answer? {
  claim if result is some(found) {
    every answer: Answer {
      if @allows(answer) { answer == found }
    }
  }

  if @sure != @possible or @perches.any(perch => perch.hexes.size != 1) { return none }
  Answer { turbines: @sure, perches: @perches.map(perch => perch.hexes[0]) }
}

// What a hex makes, if one layout says whether it has a turbine and another what shelters it.
fn output_between(standing: Layout, sheltering: Layout, perch: Hex, wind: Wind, hex: Hex) -> Int {
  if not is_turning(standing, perch, hex) { return 0 }
  max(0, power.full_power - power.shelter(sheltering, perch, wind, hex))
}

// Whether the reading is in range with the wyvern on this perch.
fn Knowledge.is_in_range_from(self, clue: Clue, perch: Hex) -> Bool {
  clue.hexes.sum(hex => output_between(@sure, @possible, perch, clue.wind, hex))
    <= clue.reading
    <= clue.hexes.sum(hex => output_between(@possible, @sure, perch, clue.wind, hex))
}

// Whether each of the readings is in range by itself.
pub fn Knowledge.are_in_range(self, clues: [Clue]) -> Bool {
  claim result == @leaves_in_range(clues)
  claim every finer: Knowledge {
    if finer.refines(self) and finer.leaves_in_range(clues) { result }
  } by {
    knowing_less_leaves_as_much_in_range(finer, self, clues)
  }

  claim every answer: Answer {
    if @allows(answer) and all_true(clues, answer) { result }
  }

  for clue in clues {
    prove every answer: Answer {
      if @allows(answer) and clue.is_true_of(answer) {
        @is_in_range_from(clue, answer.perches[clue.day])
      }
    } by {
      a_true_reading_is_in_range(self, clue, Scene {
        turbines: answer.turbines,
        perch: answer.perches[clue.day],
      })
    }

    if not @is_in_range(clue) { return false }
  }

  true
}

// Whether one reading is in range, with the wyvern on some perch that's left.
pub fn Knowledge.is_in_range(self, clue: Clue) -> Bool {
  claim result == any perch: Hex {
    @may_perch(clue.day, perch) and @is_in_range_from(clue, perch)
  }

  claim every scene: Scene {
    if @allows_on(clue.day, scene) and scene.gives(clue) { result }
  } by {
    a_true_reading_is_in_range(self, clue, scene)
  }

  @perches[clue.day].hexes.any(perch => @possible[perch] and @is_in_range_from(clue, perch))
}

// Whether the rest of the moor and the day's perch can be filled in to give just this reading.
// To be in range isn't enough, so this goes on to decide the hexes that bear on it.
fn Knowledge.can_give_exactly(self, clue: Clue) -> Bool {
  claim result == any scene: Scene { @allows_on(clue.day, scene) and scene.gives(clue) }

  if not @is_in_range(clue) { return false }
  if any hex in 0..moor.hex_count { @sure[hex] and not @possible[hex] } { return false }
  hex = @undecided(clue.nearby()).first() else {
    prove every perch: Hex {
      if @may_perch(clue.day, perch) and @is_in_range_from(clue, perch) {
        scene = Scene { turbines: @possible, perch }
        @allows_on(clue.day, scene) and scene.gives(clue)
      }
    } by {
      a_decided_range_is_exact(self, clue, perch)
    }

    return true
  }

  spot = Spot { piece: :turbine, hex }
  @supposing(Fact { spot, is_there: false }).can_give_exactly(clue)
    or @supposing(Fact { spot, is_there: true }).can_give_exactly(clue)
}

pub fn Knowledge.can_give_each_exactly(self, clues: [Clue]) -> Bool {
  claim result == every clue in clues {
    any scene: Scene { @allows_on(clue.day, scene) and scene.gives(clue) }
  }

  for clue in clues {
    if not @can_give_exactly(clue) { return false }
  }

  true
}

// A branch is this knowledge with all of these hexes decided. Those that are returned leave the
// clues in range, so unlike a way in ways.stet, a branch may not fit them.
pub fn Knowledge.branches_on(self, hexes: [Hex], clues: [Clue]) -> List<Knowledge> {
  claim @splits_into(result, hexes, clues)
  claim every answer: Answer {
    if @allows(answer) and all_true(clues, answer) {
      any branch in result { branch.allows(answer) }
    }
  }

  var branches: List<Knowledge> = [self]
  open = @undecided(hexes)
  for done, hex in open {
    invariant every branch in branches { branch.refines(self) and branch.decides(open[..done]) }

    spot = Spot { piece: :turbine, hex }
    branches = narrowed(branches, Fact { spot, is_there: false }, clues)
      + narrowed(branches, Fact { spot, is_there: true }, clues)
  }

  branches
}

// Adds the fact to each branch, and keeps those that still leave the clues in range.
fn narrowed(branches: [Knowledge], fact: Fact, clues: [Clue]) -> List<Knowledge> {
  claim if fact.spot.piece == :turbine {
    every kept in result {
      kept.knows(fact) and any branch in branches { kept.refines(branch) }
    }
  }

  claim every finer: Knowledge {
    if finer.knows(fact)
        and finer.leaves_in_range(clues)
        and any branch in branches { finer.refines(branch) } {
      any branch in result { finer.refines(branch) }
    }
  }

  claim every answer: Answer {
    if fact.is_true_of(answer)
        and all_true(clues, answer)
        and any branch in branches { branch.allows(answer) } {
      any branch in result { branch.allows(answer) }
    }
  }

  var kept = List<Knowledge>()
  for branch in branches {
    supposed = branch.supposing(fact)
    if supposed.are_in_range(clues) { kept.push(supposed) }
  }

  kept
}
