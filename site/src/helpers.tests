import random
import ./book
import ./knowledge { Fact, Piece, Spot }
import ./moor { Hex, Moor, Wind }
import ./power
import ./puzzle { Answer, Day, Puzzle }
import ./setter { Farm }
import ./sheet { Mark, Sheet }

// The hex that has a name such as "C3".
pub fn hex_at(name: Str) -> Hex {
  moor.crossing(Int(name[0] - 'A'), Int(name[1] - '1')) else panic("no hex has that name")
}

pub fn hexes_at(names: Str) -> List<Hex> { names.words().list().map(name => hex_at(name)) }

pub fn names_of(hexes: [Hex]) -> Text { hexes.map(hex => moor.hex_name(hex)).join(" ") }

pub fn answer_at(turbines: Str, perches: Str) -> Answer {
  Answer { turbines: power.layout_of(hexes_at(turbines)), perches: hexes_at(perches) }
}

// A player who goes their own way, and has this share of the right marks.
pub fn partly_marked(farm: Farm, share: F64, seed: Int) -> Sheet {
  var rng = random.new(seed), marked = Sheet()
  for piece in [Piece.turbine] + List.filled_by(farm.given.days.size, day => Piece.wyvern(day)) {
    for hex in farm.given.land.hexes {
      spot = Spot { piece, hex }
      is_there = Fact { spot, is_there: true }.is_true_of(farm.answer)
      if rng.chance(share) {
        marked.write(spot, if is_there { :here } else { :not_here })
      }
    }
  }

  marked
}

// Adds pencil notes, and firm marks that may be wrong.
pub fn muddled(farm: Farm, take marked: Sheet, count: Int, seed: Int) -> Sheet {
  var rng = random.new(seed)
  for _ in 0..count {
    day = rng.below(farm.given.days.size)
    piece = if rng.chance(0.6) { Piece.turbine } else { Piece.wyvern(day) }
    hex = rng.sample(farm.given.land.hexes, 1)[0]
    marked.write(Spot { piece, hex }, Mark.all[rng.below(3)])
  }

  marked
}

pub fn cable_called(given: Puzzle, name: Str) -> Int {
  given.land.cables.find_where(cable => cable.name == name) else panic("there's no such cable")
}

pub fn farm_at(slug: Str) -> Farm { book.find(slug)?.farm() else panic("it's in the book") }

// These readings were worked out by hand, for turbines at B2, C3, C4 and E3. On Monday the wyvern
// is on E3, and B2 shelters C3. On Tuesday it's on B2, and C4 shelters C3.
pub fn sample_puzzle() -> Puzzle {
  monday = Day { wind: :north, readings: [0, 4, 7, 0, 0, 0, 4, 3, 4, 0] }
  tuesday = Day { wind: :south_west, readings: [0, 0, 7, 0, 4, 0, 0, 7, 4, 0] }
  Puzzle { land: Moor(2), turbine_count: 4, days: [monday, tuesday] }
}

// The rest of this file is a plain model of the power rule. It works on names such as "C3", and is
// kept apart from the real code so that one slip can't change both.
table step_into(wind: Wind) -> (Int, Int) {
  :north      => (-1, -1)
  :north_east => (0, -1)
  :south_east => (1, 0)
  :south      => (1, 1)
  :south_west => (0, 1)
  :north_west => (-1, 0)
}

// `turning` leaves out the wyvern's turbine.
pub fn plain_output(turning: [Text], wind: Wind, name: Str) -> Int {
  if not turning.has(name) { return 0 }
  (letters, numbers) = step_into(wind)
  4 - turning.count(other => {
    apart = (Int(other[0]) - Int(name[0]), Int(other[1]) - Int(name[1]))
    apart == (letters, numbers) or apart == (2 * letters, 2 * numbers)
  })
}

pub fn plain_total(turning: [Text], wind: Wind, cable: Str) -> Int {
  turning.filter(name => name.contains(cable)).sum(name => plain_output(turning, wind, name))
}
