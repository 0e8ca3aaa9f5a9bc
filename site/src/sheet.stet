// The marks that a player has made on one puzzle.
import json { Json }
import ./knowledge { Fact, Piece, Spot }
import ./moor { Hex }
import ./power { Layout }
import ./puzzle { Answer, Puzzle }

// `maybe` is a pencil note, which counts for nothing.
pub type Mark = here | maybe | not_here

pub type Sheet { marks: Map<Spot, Mark> }
  // The wyvern is in one place at most on each day.
  // allow(slow-guard): a sheet has fewer than 200 marks.
  claim every a, a_mark in @marks {
    every b, b_mark in @marks {
      if is_perch(a, a_mark) and is_perch(b, b_mark) and a.piece == b.piece { a.hex == b.hex }
    }
  }
  // It only ever sits on a marked turbine.
  claim every spot, mark in @marks {
    if is_perch(spot, mark) {
      @marks.get(Spot { piece: :turbine, hex: spot.hex }) == Mark.here
    }
  }

pub Sheet is Json

fn is_perch(spot: Spot, mark: Mark) -> Bool { spot.piece is :wyvern(_) and mark == :here }

pub fn Sheet.new() -> Sheet { Sheet { marks: Map() } }

pub fn Sheet.is_blank(self) -> Bool { @marks.is_empty() }

pub fn Sheet.mark(self, piece: Piece, hex: Hex) -> Mark? { @marks.get(Spot { piece, hex }) }

// Placing the wyvern moves it from its old perch, and builds a turbine under it if there's none.
pub fn Sheet.write(edit self, spot: Spot, mark: Mark) {
  claim @marks.get(spot) == mark
  claim every other, was in old @marks {
    if other.hex != spot.hex and not (other.piece == spot.piece and is_perch(other, was)) {
      @marks.get(other) == was
    }
  }

  if is_perch(spot, mark) {
    @marks.retain((other, was) => not (other.piece == spot.piece and was == :here))
    @marks[Spot { piece: :turbine, hex: spot.hex }] = :here
  } else if mark != :here {
    @erase(spot)
  }

  @marks[spot] = mark
}

// Rubbing out a turbine also puts up any wyvern that was on it.
pub fn Sheet.erase(edit self, spot: Spot) {
  claim not @marks.has(spot)
  claim every other, was in old @marks {
    if other.hex != spot.hex { @marks.get(other) == was }
  }

  @marks.retain((other, mark) => {
    loses_its_turbine = spot.piece == :turbine and other.hex == spot.hex and is_perch(other, mark)
    other != spot and not loses_its_turbine
  })
}

pub fn Sheet.toggle(edit self, spot: Spot, mark: Mark) {
  if @marks.get(spot) == mark { @erase(spot) } else { @write(spot, mark) }
}

pub fn Sheet.fill_blanks(edit self, piece: Piece, hexes: [Hex], mark: Mark) {
  for hex in hexes {
    if @mark(piece, hex) is none { @write(Spot { piece, hex }, mark) }
  }
}

pub fn Sheet.turbines(self, given: Puzzle) -> Layout {
  power.layout_of(given.land.hexes.filter(hex => @mark(:turbine, hex) == Mark.here))
}

pub fn Sheet.perch(self, given: Puzzle, day: Int) -> Hex? {
  given.land.hexes.first_where(hex => @mark(:wyvern(day), hex) == Mark.here)
}

// What the marks say, leaving out the pencil notes.
pub fn Sheet.facts(self, given: Puzzle) -> List<Fact> {
  var facts = List<Fact>()
  for piece in [Piece.turbine] + List.filled_by(given.days.size, day => Piece.wyvern(day)) {
    for hex in given.land.hexes {
      mark = @mark(piece, hex) else continue
      if mark != :maybe {
        facts.push(Fact { spot: Spot { piece, hex }, is_there: mark == :here })
      }
    }
  }

  facts
}

// What each cable would read on that day, if the marks were right.
pub fn Sheet.totals(self, given: Puzzle, day: Int) -> List<Int> {
  (turbines, perch) = (@turbines(given), @perch(given, day))
  given.land.cables.map(cable => power.total(turbines, perch, given.days[day].wind, cable.hexes))
}

// Returns none until there's a perch for every day.
pub fn Sheet.answer(self, given: Puzzle) -> Answer? {
  var perches = List<Hex>()
  for day in 0..given.days.size { perches.push(try @perch(given, day)) }
  Answer { turbines: @turbines(given), perches }
}

pub fn Sheet.solves(self, given: Puzzle) -> Bool {
  @answer(given) is some(answer) and given.is_solved_by(answer)
}
