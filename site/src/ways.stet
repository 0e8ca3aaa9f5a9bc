// Where a cable's turbines could stand, going by its readings and the player's firm marks.
import ./deduction
import ./hints
import ./knowledge { Clue, Fact, Knowledge, Piece, Spot }
import ./moor { Hex, Wind }
import ./power
import ./puzzle { Puzzle }
import ./sheet { Sheet }
import ./sums

// What one day's reading forces, given a way. The wyvern is on one of `perches`. The hexes in
// `built` and `empty` are off the cable, and have no firm mark.
pub data Fit { clue: Clue, perches: List<Hex>, built: List<Hex>, empty: List<Hex> }

// Whether the wyvern has to be on the cable, and whether it has to be off it.
pub fn Fit.is_on_cable(self) -> Bool { @perches.all(hex => @clue.hexes.has(hex)) }
pub fn Fit.is_off_cable(self) -> Bool { not @perches.any(hex => @clue.hexes.has(hex)) }

pub fn Fit.settles(self, hex: Hex, is_built: Bool) -> Bool {
  if is_built { @built.has(hex) } else { @empty.has(hex) }
}

// `hexes` are all of the cable's turbines, counting one under the wyvern. `known` has the marks and
// those turbines, and there's a fit for each day.
pub data Way { key hexes: List<Hex>, known: Knowledge, fits: List<Fit> }

pub fn Way.on(self, day: Int) -> read Fit {
  @fits.first_where(fit => fit.clue.day == day) else panic("the way wasn't found for that day")
}

pub fn Way.is_kept_empty(self, hex: Hex) -> Bool { @fits.any(fit => fit.empty.has(hex)) }

// The ways that fit each of these days, with the fewest turbines first and then by their names.
pub fn find(given: Puzzle, marked: Sheet, cable: Int, days: [Int]) -> List<Way> {
  (hexes, clues) = (given.land.cables[cable].hexes, deduction.clues_for(given, cable, days))
  hints.knowing(given, marked.facts(given))
    .ways_to_fill(hexes, clues)
    .filter(known => clues.all(clue => known.can_give(clue)))
    .map(known => Way {
      hexes: hexes.filter(hex => known.sure[hex]),
      known,
      fits: clues.map(clue => fit_to(given, clue, known)),
    })
    .sorted_by(way => (way.hexes.size, way.hexes[..]))
}

fn fit_to(given: Puzzle, clue: Clue, known: Knowledge) -> Fit {
  perches = known.possible_perches(clue.day)
    .filter(hex => leaves_room(known, clue, :wyvern(clue.day), hex, true))

  // A lone perch has a turbine under it, even if it's nowhere near the cable.
  nearby = clue.nearby()
  open = known.undecided(given.land.hexes.filter(hex => nearby.has(hex) or perches == [hex]))
  Fit {
    clue,
    perches,
    built: open.filter(hex => not leaves_room(known, clue, :turbine, hex, false)),
    empty: open.filter(hex => not leaves_room(known, clue, :turbine, hex, true)),
  }
}

fn leaves_room(known: Knowledge, clue: Clue, piece: Piece, hex: Hex, is_there: Bool) -> Bool {
  known.supposing(Fact { spot: Spot { piece, hex }, is_there }).can_reach(clue)
}

// The sums that some way makes of one reading.
pub fn sums_made(given: Puzzle, marked: Sheet, cable: Int, day: Int) -> List<List<Int>> {
  (found, today) = (find(given, marked, cable, [day]), given.days[day])
  sums.sums_to(today.readings[cable], given.land.cables[cable].hexes.size).filter(sum => {
    found.any(way => way.fits[0].perches.any(perch => {
      sums.can_make(way.output_ranges(perch, today.wind), sum)
    }))
  })
}

// The least and the most that each turning turbine could make. No hex off the cable shelters two of
// them, so each can make anything in its range, whatever the others do.
fn Way.output_ranges(self, perch: Hex, wind: Wind) -> List<(Int, Int)> {
  @hexes
    .filter(hex => hex != perch)
    .map(
      hex => (
        power.output(@known.possible, perch, wind, hex),
        power.output(@known.sure, perch, wind, hex),
      )
    )
}
