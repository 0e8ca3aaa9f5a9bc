// A slow model of a cable's ways, as README.md defines them. It tries every set of the cable's
// hexes, with every choice of turbines that could shelter them, and every perch.
import ./helpers { plain_output }
import ./moor { Hex, hex_name }
import ./puzzle { Puzzle }
import ./sheet { Mark, Sheet }

// One day's moor, filled in to give the reading. A hex that's in neither `turbines` nor `empty`
// makes no difference. `sum` is what the cable's turning turbines make, largest first.
pub data Filling { turbines: List<Hex>, empty: List<Hex>, perch: Hex, sum: List<Int> }

// There's a list of fillings for each day.
pub data PlainWay { hexes: List<Hex>, fillings: List<List<Filling>> }

pub fn plain_ways(given: Puzzle, marked: Sheet, cable: Int, days: [Int]) -> List<PlainWay> {
  line = given.land.cables[cable].hexes
  shelters = days.map(day => Map.of(line, hex => (hex, shelters_of(given, day, hex))))
  var found = List<PlainWay>()
  for hexes in choices(marked, line) {
    fillings =
      List.filled_by(days.size, at => { fill(given, marked, cable, days[at], hexes, shelters[at]) })

    if fillings.all(list => not list.is_empty()) { found.push(PlainWay { hexes, fillings }) }
  }

  found.sorted_by(way => "{way.hexes.size} {helpers.names_of(way.hexes)}")
}

// The hexes on which a turbine would cost this one a unit.
pub fn shelters_of(given: Puzzle, day: Int, hex: Hex) -> List<Hex> {
  (name, wind) = (hex_name(hex), given.days[day].wind)
  given.land.hexes.filter(other => plain_output([name, hex_name(other)], wind, name) == 3)
}

// Every set of these hexes that the firm marks allow to be their turbines.
fn choices(marked: Sheet, hexes: [Hex]) -> List<List<Hex>> {
  var sets: List<List<Hex>> = [[]]
  for hex in hexes {
    sets = match marked.mark(:turbine, hex) {
      some(:here) => sets.map(set => set + [hex])
      some(:not_here) => sets
      some(:maybe) | none => sets + sets.map(set => set + [hex])
    }
  }

  sets
}

// Where the firm marks alone let the wyvern be.
pub fn open_perches(given: Puzzle, marked: Sheet, day: Int) -> List<Hex> {
  placed = given.land.hexes.filter(hex => marked.mark(:wyvern(day), hex) == Mark.here)
  if not placed.is_empty() { return placed }
  given.land.hexes.filter(hex => {
    marked.mark(:turbine, hex) != Mark.not_here and marked.mark(:wyvern(day), hex) != Mark.not_here
  })
}

fn fill(
  given: Puzzle,
  marked: Sheet,
  cable: Int,
  day: Int,
  way: [Hex],
  shelters: Map<Hex, List<Hex>>,
) -> List<Filling> {
  (line, reading) = (given.land.cables[cable].hexes, given.days[day].readings[cable])
  if not (2 * (way.size - 1) <= reading <= 4 * way.size) { return [] }

  upwind = way.flat_map(hex => shelters[hex]).filter(hex => not line.has(hex))
  perches = open_perches(given, marked, day)
  var fillings = List<Filling>()
  for chosen in choices(marked, upwind) {
    turbines = way + chosen
    empty = (line + upwind).filter(hex => not turbines.has(hex))
    unperched = way.map(hex => 4 - shelters[hex].count(other => turbines.has(other)))
    for perch in perches {
      if empty.has(perch) { continue }
      made = if turbines.has(perch) {
        way
          .filter(hex => hex != perch)
          .map(hex => 4 - shelters[hex].count(other => turbines.has(other) and other != perch))
      } else {
        unperched
      }

      if made.sum() != reading { continue }
      sum = made.sorted().reversed()
      fillings.push(Filling { turbines: turbines + [perch], empty, perch, sum })
    }
  }

  fillings
}
