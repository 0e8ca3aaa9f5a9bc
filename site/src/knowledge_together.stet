// What some readings settle when their days share all of their turbines. Deduction and the ways go
// less far, since there the days share only the turbines on the cable.
part of knowledge

// Whether some answer has the fact, agrees with all that's known, and gives all of the readings.
pub spec fn Knowledge.admits(self, fact: Fact, clues: [Clue]) -> Bool {
  any answer: Answer {
    @allows(answer) and all_true(clues, answer) and fact.is_true_of(answer)
  }
}

// Whether the clues settle any spot that's still open.
pub fn Knowledge.is_narrowed_by(self, clues: [Clue]) -> Bool {
  proved require every hex: Hex {
    if @sure[hex] { @possible[hex] }
  }

  claim result == any fact: Fact { @is_open(fact.spot) and not @admits(fact, clues) }

  // A hex that bears on both days is decided early, since that's where they can clash.
  nearby = clues.flat_map(clue => clue.nearby())
  hexes = nearby.sorted_by(hex => -nearby.count(other => other == hex))
  spots = @open_spots()
  for done, spot in spots {
    invariant every tried in spots[..done] {
      @admits(Fact { spot: tried, is_there: true }, clues)
        and @admits(Fact { spot: tried, is_there: false }, clues)
    }

    if not @can_have(Fact { spot, is_there: true }, clues, hexes) { return true }
    if not @can_have(Fact { spot, is_there: false }, clues, hexes) { return true }
  }

  false
}

fn Knowledge.can_have(self, fact: Fact, clues: [Clue], hexes: [Hex]) -> Bool {
  proved require every clue in clues {
    every hex: Hex {
      if clue.depends_on(hex) { hexes.has(hex) }
    }
  }

  proved require @is_open(fact.spot) and every hex: Hex {
    if @sure[hex] { @possible[hex] }
  }

  claim result == @admits(fact, clues)

  found = @supposing(fact).answer_to(clues, hexes) else return false
  prove @allows(found) and fact.is_true_of(found)
  true
}

// An answer that gives all of the readings. It decides the hexes that bear on them, in order.
fn Knowledge.answer_to(self, clues: [Clue], hexes: [Hex]) -> Answer? {
  proved require every clue in clues {
    every hex: Hex {
      if clue.depends_on(hex) { hexes.has(hex) }
    }
  }

  proved require every hex: Hex {
    if @sure[hex] { @possible[hex] }
  }

  claim if result is some(answer) { @allows(answer) and all_true(clues, answer) }
  claim every answer: Answer {
    if @allows(answer) and all_true(clues, answer) { result is not none }
  }

  if not @can_meet(clues) { return none }
  if @perches.any(perch => not perch.hexes.any(hex => @possible[hex])) { return none }
  hex = @undecided(hexes).first() else return @with_perches_for(clues)
  spot = Spot { piece: :turbine, hex }
  if @supposing(Fact { spot, is_there: false }).answer_to(clues, hexes) is some(found) {
    return found
  }

  @supposing(Fact { spot, is_there: true }).answer_to(clues, hexes)
}

// Once the hexes that bear on the readings are decided, each day's perch can be chosen by itself.
fn Knowledge.with_perches_for(self, clues: [Clue]) -> Answer? {
  proved require every clue in clues {
    0 <= clue.day < @perches.size and every hex: Hex {
      if clue.depends_on(hex) { @sure[hex] == @possible[hex] }
    }
  }

  proved require every hex: Hex {
    if @sure[hex] { @possible[hex] }
  }

  claim if result is some(answer) { @allows(answer) and all_true(clues, answer) }
  claim every answer: Answer {
    if @allows(answer) and all_true(clues, answer) { result is not none }
  }

  prove every answer: Answer {
    every clue in clues {
      if @allows(answer) and clue.is_true_of(answer) {
        @can_meet_from(clue, answer.perches[clue.day])
      }
    }
  } by {
    a_true_reading_is_in_range(self, clue, Scene {
      turbines: answer.turbines,
      perch: answer.perches[clue.day],
    })
  }

  var perches = List<Hex>()
  for day in 0..@perches.size {
    invariant perches.size == day and every at, perch in perches { @may_perch(at, perch) }
    invariant every clue in clues {
      if clue.day < day { @can_meet_from(clue, perches[clue.day]) }
    }

    perches.push(try @possible_perches(day).first_where(perch => {
      clues.all(clue => clue.day != day or @can_meet_from(clue, perch))
    }))
  }

  prove every clue in clues {
    Scene { turbines: @possible, perch: perches[clue.day] }.gives(clue)
  } by {
    a_decided_range_is_exact(self, clue, perches[clue.day])
  }

  Answer { turbines: @possible, perches }
}

fn Knowledge.open_spots(self) -> List<Spot> {
  claim every spot: Spot { result.has(spot) == @is_open(spot) }

  var spots = List<Spot>()
  for hex in 0..moor.hex_count {
    if not @possible[hex] { continue }
    if not @sure[hex] { spots.push(Spot { piece: :turbine, hex }) }
    spec before = spots
    for day, perch in @perches {
      invariant every spot: Spot {
        spots.has(spot)
          == (before.has(spot)
            or (spot.hex == hex and @is_open(spot) and spot.piece is :wyvern(at) and at < day))
      }

      if not perch.is_found and perch.hexes.has(hex) {
        spots.push(Spot { piece: :wyvern(day), hex })
      }
    }
  }

  spots
}
