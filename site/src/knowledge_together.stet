// What some readings settle when their days share all of their turbines. Deduction and the ways go
// less far, since there the days share only the turbines on the cable.
part of knowledge

// Whether some answer has the fact, agrees with all that's known, and gives all of the readings.
pub spec fn Knowledge.admits(self, fact: Fact, clues: [Clue]) -> Bool {
  any answer: Answer {
    @allows(answer) and all_true(clues, answer) and fact.is_true_of(answer)
  }
}

// Whether the clues settle any spot that's still open.
pub fn Knowledge.is_narrowed_by(self, clues: [Clue]) -> Bool {
  proved require every hex: Hex {
    if @sure[hex] { @possible[hex] }
  }

  claim result == any fact: Fact { @is_open(fact.spot) and not @admits(fact, clues) }

  hexes = clues.flat_map(clue => clue.nearby())
  facts =
    @open_spots().flat_map(spot => [Fact { spot, is_there: true }, Fact { spot, is_there: false }])
  prove every fact: Fact { facts.has(fact) == @is_open(fact.spot) }

  // A search can be long, and most facts only take a small change to an answer that one has found.
  var found = List<Answer>()
  for done, fact in facts {
    // Each fact so far has had an example.
    invariant every tried in facts[..done] { @admits(tried, clues) }

    if found.any(answer => @is_example(bent_to(answer, fact), fact, clues)) { continue }
    answer = @supposing(fact).answer_to(clues, hexes) else return true
    prove @allows(answer) and fact.is_true_of(answer)
    found.push(answer)
  }

  false
}

// It's only a guess, which may not give the readings any more.
fn bent_to(take answer: Answer, fact: Fact) -> Answer {
  hex = fact.spot.hex
  if fact.is_there or fact.spot.piece == :turbine { answer.turbines[hex] = fact.is_there }
  if fact.is_there and fact.spot.piece is :wyvern(day) { answer.perches[day] = hex }
  answer
}

// Whether this answer shows that the fact is possible.
fn Knowledge.is_example(self, answer: Answer, fact: Fact, clues: [Clue]) -> Bool {
  claim if result { @admits(fact, clues) }

  fact.is_true_of(answer)
    and clues.all(clue => clue.is_true_of(answer))
    and (every hex in 0..moor.hex_count {
      if answer.turbines[hex] { @possible[hex] } else { not @sure[hex] }
    })
    and answer.perches.size == @perches.size
    and every day, perch in answer.perches {
      answer.turbines[perch] and @perches[day].hexes.has(perch)
    }
}

// An answer that gives all of the readings. It decides the hexes that bear on them, one by one.
fn Knowledge.answer_to(self, clues: [Clue], hexes: [Hex]) -> Answer? {
  proved require every clue in clues {
    every hex: Hex {
      if clue.depends_on(hex) { hexes.has(hex) }
    }
  }

  proved require every hex: Hex {
    if @sure[hex] { @possible[hex] }
  }

  claim if result is some(answer) { @allows(answer) and all_true(clues, answer) }
  claim every answer: Answer {
    if @allows(answer) and all_true(clues, answer) { result is not none }
  }

  if not @are_in_range(clues) { return none }
  if @perches.any(perch => not perch.hexes.any(hex => @possible[hex])) { return none }
  hex = @most_pressing(@undecided(hexes), clues) else return @with_perches_for(clues)
  spot = Spot { piece: :turbine, hex }
  if @supposing(Fact { spot, is_there: false }).answer_to(clues, hexes) is some(found) {
    return found
  }

  @supposing(Fact { spot, is_there: true }).answer_to(clues, hexes)
}

// The cable is decided first, and then any hex that days could clash over, so that a dead end shows
// early. A day wants a hex if it could shelter a turbine, or if the wyvern has to be on one of
// these.
fn Knowledge.most_pressing(self, open: [Hex], clues: [Clue]) -> Hex? {
  claim if result is some(hex) { open.has(hex) } else { open.is_empty() }

  if open.first_where(hex => clues.any(clue => clue.hexes.has(hex))) is some(hex) { return hex }
  shelters = clues.flat_map(clue => {
    clue.hexes.filter(hex => @sure[hex]).flat_map(hex => upwind(hex, clue.wind))
  })

  perches = List.filled_by(@perches.size, day => @possible_perches(day))
  wanted = shelters + perches.filter(left => left.all(hex => open.has(hex))).flatten()
  open.max_by(hex => wanted.count(other => other == hex))
}

// Once the hexes that bear on the readings are decided, each day's perch can be chosen by itself.
fn Knowledge.with_perches_for(self, clues: [Clue]) -> Answer? {
  proved require every clue in clues {
    0 <= clue.day < @perches.size and every hex: Hex {
      if clue.depends_on(hex) { @sure[hex] == @possible[hex] }
    }
  }

  proved require every hex: Hex {
    if @sure[hex] { @possible[hex] }
  }

  claim if result is some(answer) { @allows(answer) and all_true(clues, answer) }
  claim every answer: Answer {
    if @allows(answer) and all_true(clues, answer) { result is not none }
  }

  prove every answer: Answer {
    every clue in clues {
      if @allows(answer) and clue.is_true_of(answer) {
        @is_in_range_from(clue, answer.perches[clue.day])
      }
    }
  } by {
    a_true_reading_is_in_range(self, clue, Scene {
      turbines: answer.turbines,
      perch: answer.perches[clue.day],
    })
  }

  var perches = List<Hex>()
  for day in 0..@perches.size {
    invariant perches.size == day and every at, perch in perches { @may_perch(at, perch) }
    invariant every clue in clues {
      if clue.day < day { @is_in_range_from(clue, perches[clue.day]) }
    }

    perches.push(try @possible_perches(day).first_where(perch => {
      clues.all(clue => clue.day != day or @is_in_range_from(clue, perch))
    }))
  }

  prove every clue in clues {
    Scene { turbines: @possible, perch: perches[clue.day] }.gives(clue)
  } by {
    a_decided_range_is_exact(self, clue, perches[clue.day])
  }

  Answer { turbines: @possible, perches }
}

fn Knowledge.open_spots(self) -> List<Spot> {
  claim every spot: Spot { result.has(spot) == @is_open(spot) }

  var spots = List<Spot>()
  for hex in 0..moor.hex_count {
    if not @possible[hex] { continue }
    if not @sure[hex] { spots.push(Spot { piece: :turbine, hex }) }
    spec before = spots
    for day, perch in @perches {
      invariant every spot: Spot {
        spots.has(spot)
          == (before.has(spot)
            or (spot.hex == hex and @is_open(spot) and spot.piece is :wyvern(at) and at < day))
      }

      if not perch.is_found and perch.hexes.has(hex) {
        spots.push(Spot { piece: :wyvern(day), hex })
      }
    }
  }

  spots
}
