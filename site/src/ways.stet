// Where a cable's turbines could stand, going by its readings and the player's firm marks.
import ./deduction { Step }
import ./firm_marks { agrees, fits_the_marks, known_from }
import ./knowledge { Clue, Fact, Knowledge, Piece, Scene, Spot }
import ./moor { Hex, Wind }
import ./power { Layout }
import ./puzzle { Answer, Puzzle }
import ./sheet { Sheet }
import ./sums

part ways_lemmas

// What one day's reading forces, given a way. The wyvern is on one of `perches`. The hexes in
// `built` and `empty` are off the cable, and have no firm mark.
pub data Fit { clue: Clue, perches: List<Hex>, built: List<Hex>, empty: List<Hex> }

// Whether the wyvern has to be on the cable, and whether it has to be off it.
pub fn Fit.is_on_cable(self) -> Bool { @perches.all(hex => @clue.hexes.has(hex)) }
pub fn Fit.is_off_cable(self) -> Bool { not @perches.any(hex => @clue.hexes.has(hex)) }

pub fn Fit.settles(self, hex: Hex, is_built: Bool) -> Bool {
  if is_built { @built.has(hex) } else { @empty.has(hex) }
}

// `hexes` are all of the cable's turbines, counting one under the wyvern. `known` has the marks and
// those turbines, and there's a fit for each day.
pub data Way { key hexes: List<Hex>, known: Knowledge, fits: List<Fit> }

pub fn Way.on(self, day: Int) -> read Fit {
  @fits.first_where(fit => fit.clue.day == day) else panic("the way wasn't found for that day")
}

pub fn Way.is_kept_empty(self, hex: Hex) -> Bool { @fits.any(fit => fit.empty.has(hex)) }

// Whether one day's moor agrees with the firm marks, has just these turbines on the cable, and
// gives the cable's reading.
pub spec fn fills_in(
  given: Puzzle,
  marked: Sheet,
  cable: Int,
  day: Int,
  way: [Hex],
  scene: Scene,
) -> Bool {
  (hexes, today) = (given.land.cables[cable].hexes, given.days[day])
  agrees(given, marked, day, scene)
    and hexes.filter(hex => scene.turbines[hex]) == way
    and power.total(scene.turbines, scene.perch, today.wind, hexes) == today.readings[cable]
}

// A way fits several days if it fits each by itself.
pub spec fn fits(given: Puzzle, marked: Sheet, cable: Int, days: [Int], way: [Hex]) -> Bool {
  every day in days {
    any scene: Scene { fills_in(given, marked, cable, day, way, scene) }
  }
}

// Whether a way settles the fact on at least one of the days, however that day is filled in.
pub spec fn bears_out(
  given: Puzzle,
  marked: Sheet,
  cable: Int,
  days: [Int],
  way: [Hex],
  fact: Fact,
) -> Bool {
  any day in days {
    every scene: Scene {
      if fills_in(given, marked, cable, day, way, scene) {
        not fact.opposite().holds_on(day, scene)
      }
    }
  }
}

// The ways that fit each of these days, with the fewest turbines first and then by their names.
pub fn find(given: Puzzle, marked: Sheet, cable: Int, days: [Int]) -> List<Way> {
  require not days.is_empty()

  // It lists just the ways that fit.
  claim every way in result { fits(given, marked, cable, days, way.hexes) }
  claim every hexes: List<Hex> {
    if fits(given, marked, cable, days, hexes) {
      any way in result { way.hexes == hexes }
    }
  }

  (hexes, clues) = (given.land.cables[cable].hexes, deduction.clues_for(given, cable, days))
  marks = known_from(given, marked)
  prove every layout: Layout {
    (every clue in clues { marks.fits(clue, hexes, layout) })
      == fits(given, marked, cable, days, hexes.filter(hex => layout[hex]))
  } by {
    fitting_the_clues_is_fitting_the_days(given, marked, marks, cable, days, clues, layout)
  }

  kept = fitting(marks, hexes, clues)
  prove every way: List<Hex> {
    if fits(given, marked, cable, days, way) {
      any known in kept { hexes.filter(hex => known.sure[hex]) == way }
    }
  } by {
    a_way_comes_of_a_layout(given, marked, cable, days, way)
    filters_agree(hexes)
  }

  kept
    .map(known => Way {
      hexes: hexes.filter(hex => known.sure[hex]),
      known,
      fits: clues.map(clue => fit_to(given, clue, known)),
    })
    .sorted_by(way => (way.hexes.size, way.hexes[..]))
}

fn fitting(marks: Knowledge, hexes: [Hex], clues: [Clue]) -> List<Knowledge> {
  claim every known in result {
    known.decides(hexes) and every clue in clues { marks.fits(clue, hexes, known.sure) }
  }

  claim every layout: Layout {
    if not clues.is_empty() and every clue in clues { marks.fits(clue, hexes, layout) } {
      any known in result {
        every hex in hexes { known.sure[hex] == layout[hex] }
      }
    }
  }

  branches = marks.branches_on(hexes, clues)
  prove every layout: Layout {
    if every clue in clues { marks.fits(clue, hexes, layout) } {
      any known in branches {
        known.decides(hexes) and every clue in clues { known.fits(clue, hexes, layout) }
      }
    }
  } by {
    knowledge.what_fits_is_in_range(marks, hexes, clues, layout)
  }

  var kept = List<Knowledge>()
  for done, known in branches {
    invariant every tried in branches[..done] {
      every layout: Layout {
        if every clue in clues { tried.fits(clue, hexes, layout) } { kept.has(tried) }
      }
    }

    if known.can_give_each_exactly(clues) { kept.push(known) }
  }

  kept
}

fn fit_to(given: Puzzle, clue: Clue, known: Knowledge) -> Fit {
  perches = known.possible_perches(clue.day)
    .filter(hex => leaves_room(known, clue, :wyvern(clue.day), hex, true))

  // A lone perch has a turbine under it, even if it's nowhere near the cable.
  nearby = clue.nearby()
  open = known.undecided(given.land.hexes.filter(hex => nearby.has(hex) or perches == [hex]))
  Fit {
    clue,
    perches,
    built: open.filter(hex => not leaves_room(known, clue, :turbine, hex, false)),
    empty: open.filter(hex => not leaves_room(known, clue, :turbine, hex, true)),
  }
}

fn leaves_room(known: Knowledge, clue: Clue, piece: Piece, hex: Hex, is_there: Bool) -> Bool {
  known.supposing(Fact { spot: Spot { piece, hex }, is_there }).is_in_range(clue)
}

// The sums that some way makes of one reading.
pub fn sums_made(given: Puzzle, marked: Sheet, cable: Int, day: Int) -> List<List<Int>> {
  (found, today) = (find(given, marked, cable, [day]), given.days[day])
  sums.sums_to(today.readings[cable], given.land.cables[cable].hexes.size).filter(sum => {
    found.any(way => way.fits[0].perches.any(perch => {
      sums.can_make(way.output_ranges(perch, today.wind), sum)
    }))
  })
}

// The least and the most that each turning turbine could make. No hex off the cable shelters two of
// them, so each can make anything in its range, whatever the others do.
fn Way.output_ranges(self, perch: Hex, wind: Wind) -> List<(Int, Int)> {
  @hexes
    .filter(hex => hex != perch)
    .map(
      hex => (
        power.output(@known.possible, perch, wind, hex),
        power.output(@known.sure, perch, wind, hex),
      )
    )
}
