// What knowledge says of one day by itself, which is all that a cable's ways go by.
part of knowledge

// How the moor stood on one day.
pub data Scene { turbines: Layout, perch: Hex }

// Whether its turbines are on the moor, and the wyvern is on one of them.
pub spec fn Scene.is_on(self, given: Puzzle) -> Bool {
  @turbines[@perch] and every hex: Hex { not @turbines[hex] or given.land.hexes.has(hex) }
}

pub spec fn Scene.gives(self, clue: Clue) -> Bool {
  clue.reading == power.total(@turbines, @perch, clue.wind, clue.hexes)
}

// All that a fact about another day's perch says of this one is that there's a turbine under it.
pub spec fn Fact.holds_on(self, day: Int, scene: Scene) -> Bool {
  (if @is_there { scene.turbines[@spot.hex] }) and match @spot.piece {
    :turbine => scene.turbines[@spot.hex] == @is_there
    :wyvern(its_day) => its_day != day or (scene.perch == @spot.hex) == @is_there
  }
}

pub spec fn Knowledge.allows_on(self, day: Int, scene: Scene) -> Bool {
  (every hex: Hex {
    (if @sure[hex] { scene.turbines[hex] }) and (if scene.turbines[hex] { @possible[hex] })
  })
    and scene.turbines[scene.perch]
    and @may_perch(day, scene.perch)
}

// Whether the clue's day can be filled in to give its reading, with these hexes as in the layout.
pub spec fn Knowledge.fits(self, clue: Clue, hexes: [Hex], layout: Layout) -> Bool {
  any scene: Scene {
    @allows_on(clue.day, scene)
      and scene.gives(clue)
      and every hex in hexes { scene.turbines[hex] == layout[hex] }
  }
}

// Whether a fact that puts the wyvern on a hex agrees with all the others about that day.
pub spec fn have_one_perch(facts: [Fact]) -> Bool {
  every placed in facts {
    every other in facts {
      if placed.is_there
          and placed.spot.piece is :wyvern(_)
          and other.spot.piece == placed.spot.piece {
        other.is_there == (other.spot.hex == placed.spot.hex)
      }
    }
  }
}

// Some hexes can be decided as a layout has them, without losing any day that has them so.
proof fn can_decide(known: Knowledge, hexes: [Hex], layout: Layout) {
  claim any finer: Knowledge {
    finer.refines(known) and finer.decides(hexes) and every day: Int {
      every scene: Scene {
        if known.allows_on(day, scene)
            and every hex in hexes { scene.turbines[hex] == layout[hex] } {
          finer.allows_on(day, scene)
        }
      }
    }
  }

  if hexes.size > 0 {
    spec fact = Fact { spot: Spot { piece: :turbine, hex: hexes[0] }, is_there: layout[hexes[0]] }
    can_decide(known.supposing(fact), hexes[1..], layout)
  }
}

// A layout of the hexes that fits each clue by itself is in range of them all at once.
pub proof fn what_fits_is_in_range(known: Knowledge, hexes: [Hex], clues: [Clue], layout: Layout) {
  require every clue in clues { known.fits(clue, hexes, layout) }
  claim any finer: Knowledge {
    finer.refines(known)
      and finer.decides(hexes)
      and finer.leaves_in_range(clues)
      and every clue in clues { finer.fits(clue, hexes, layout) }
  }

  can_decide(known, hexes, layout)
  prove every finer: Knowledge {
    every clue in clues {
      every scene: Scene {
        if finer.allows_on(clue.day, scene) and scene.gives(clue) {
          finer.is_in_range_from(clue, scene.perch)
        }
      }
    }
  } by {
    a_true_reading_is_in_range(finer, clue, scene)
  }
}

// If the days can each be filled in with a fact, and with the same cable, there's room for it.
pub proof fn what_fits_has_room(
  known: Knowledge,
  fact: Fact,
  hexes: [Hex],
  clues: [Clue],
  layout: Layout,
) {
  require known.is_open(fact.spot) and not clues.is_empty()
  require every clue in clues {
    any scene: Scene {
      known.allows_on(clue.day, scene)
        and scene.gives(clue)
        and fact.holds_on(clue.day, scene)
        and every hex in hexes { scene.turbines[hex] == layout[hex] }
    }
  }

  claim known.has_room_for(fact, hexes, clues)

  spec supposed = known.supposing(fact)
  what_fits_is_in_range(supposed, hexes, clues, layout)
  prove every finer: Knowledge {
    if finer.refines(supposed) and finer.fits(clues[0], hexes, layout) {
      finer.refines(known) and finer.knows(fact) and not finer.contradicts(fact)
    }
  }
}
