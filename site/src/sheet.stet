// The marks that a player has made on one puzzle.
import json { Json }
import ./knowledge { Fact, Piece, Spot }
import ./moor { Hex }
import ./power { Layout }
import ./puzzle { Answer, Puzzle }

// `maybe` is a pencil note, which counts for nothing.
pub type Mark = here | maybe | not_here

pub type Sheet { marks: Map<Spot, Mark> }
  // The wyvern is in one place at most on each day.
  // allow(slow-guard): a sheet has fewer than 200 marks.
  claim every a, a_mark in @marks {
    every b, b_mark in @marks {
      if is_perch(a, a_mark) and is_perch(b, b_mark) and a.piece == b.piece { a.hex == b.hex }
    }
  }
  // It only ever sits on a marked turbine.
  claim every spot, mark in @marks {
    if is_perch(spot, mark) {
      @marks.get(Spot { piece: :turbine, hex: spot.hex }) == Mark.here
    }
  }

pub Sheet is Json

fn is_perch(spot: Spot, mark: Mark) -> Bool { spot.piece is :wyvern(_) and mark == :here }

pub fn Sheet.new() -> Sheet { Sheet { marks: Map() } }

pub fn Sheet.is_blank(self) -> Bool { @marks.is_empty() }

pub fn Sheet.mark(self, piece: Piece, hex: Hex) -> Mark? { @marks.get(Spot { piece, hex }) }

// What a firm mark says of a spot. A pencil note says nothing, just as a blank does.
pub spec fn Sheet.says(self, spot: Spot) -> Bool? {
  match @marks.get(spot) {
    some(:here) => true
    some(:not_here) => false
    some(:maybe) | none => none
  }
}

pub spec fn Sheet.is_wrong_at(self, spot: Spot, answer: Answer) -> Bool {
  @says(spot) is some(is_there) and not Fact { spot, is_there }.is_true_of(answer)
}

// Whether the turbines and perches that are firmly marked on the moor are just the answer's.
pub spec fn Sheet.shows(self, given: Puzzle, answer: Answer) -> Bool {
  every spot: Spot {
    if spot.is_in(given) {
      (@says(spot) == true) == Fact { spot, is_there: true }.is_true_of(answer)
    }
  }
}

// Whether a new mark puts the wyvern somewhere else that day, or takes the turbine from under it.
spec fn displaces(spot: Spot, mark: Mark, perch: Spot) -> Bool {
  if mark == :here {
    spot.piece == perch.piece
  } else {
    spot == Spot { piece: :turbine, hex: perch.hex }
  }
}

// Placing the wyvern moves it from its old perch, and builds a turbine under it if there's none.
pub fn Sheet.write(edit self, spot: Spot, mark: Mark) {
  claim @marks.get(spot) == mark
  claim every other: Spot {
    was = (old @marks).get(other)
    if other != spot {
      @marks.get(other)
        == if is_perch(spot, mark) and other == Spot { piece: :turbine, hex: spot.hex } {
          some(Mark.here)
        } else if was == Mark.here and other.piece is :wyvern(_) and displaces(spot, mark, other) {
          none
        } else {
          was
        }
    }
  }

  if is_perch(spot, mark) {
    @marks.retain((other, was) => not (other.piece == spot.piece and was == :here))
    @marks[Spot { piece: :turbine, hex: spot.hex }] = :here
  } else if mark != :here {
    @erase(spot)
  }

  @marks[spot] = mark
}

// Rubbing out a turbine also puts up any wyvern that was on it.
pub fn Sheet.erase(edit self, spot: Spot) {
  claim not @marks.has(spot)
  claim every other, was in old @marks {
    if other.hex != spot.hex { @marks.get(other) == was }
  }

  @marks.retain((other, mark) => {
    loses_its_turbine = spot.piece == :turbine and other.hex == spot.hex and is_perch(other, mark)
    other != spot and not loses_its_turbine
  })
}

pub fn Sheet.toggle(edit self, spot: Spot, mark: Mark) {
  claim @marks.get(spot) == if (old @marks).get(spot) == mark { none } else { some(mark) }

  // No other mark changes, but for a perch, or the turbine that goes under a new one.
  claim every other: Spot {
    was = (old @marks).get(other)
    if other != spot and @marks.get(other) != was {
      (is_perch(spot, mark) and other == Spot { piece: :turbine, hex: spot.hex })
        or (was == Mark.here
          and other.piece is :wyvern(_)
          and not @marks.has(other)
          and (other.piece == spot.piece or spot == Spot { piece: :turbine, hex: other.hex }))
    }
  }

  // A pencil note disturbs no firm mark, unless it's written over one.
  claim if mark == :maybe and (old self).says(spot) is none {
    every other: Spot { @says(other) == (old self).says(other) }
  }

  if @marks.get(spot) == mark { @erase(spot) } else { @write(spot, mark) }
}

pub fn Sheet.fill_blanks(edit self, piece: Piece, hexes: [Hex], mark: Mark) {
  claim if mark != :here {
    every spot: Spot {
      is_filled = spot.piece == piece and hexes.has(spot.hex) and not (old @marks).has(spot)
      @marks.get(spot) == if is_filled { some(mark) } else { (old @marks).get(spot) }
    }
  }

  for hex in hexes {
    if @mark(piece, hex) is none { @write(Spot { piece, hex }, mark) }
  }
}

pub fn Sheet.turbines(self, given: Puzzle) -> Layout {
  claim every hex: Hex {
    result[hex] == (given.land.hexes.has(hex) and @says(Spot { piece: :turbine, hex }) == true)
  }

  power.layout_of(given.land.hexes.filter(hex => @mark(:turbine, hex) == Mark.here))
}

pub fn Sheet.perch(self, given: Puzzle, day: Int) -> Hex? {
  claim every hex: Hex {
    (result == hex)
      == (given.land.hexes.has(hex) and @says(Spot { piece: :wyvern(day), hex }) == true)
  }

  given.land.hexes.first_where(hex => @mark(:wyvern(day), hex) == Mark.here)
}

// What the marks say, leaving out the pencil notes.
pub fn Sheet.facts(self, given: Puzzle) -> List<Fact> {
  claim every fact: Fact {
    result.has(fact) == (fact.spot.is_in(given) and @says(fact.spot) == fact.is_there)
  }

  pieces = [Piece.turbine] + List.filled_by(given.days.size, day => Piece.wyvern(day))
  prove every day in 0..given.days.size { pieces[day + 1] == :wyvern(day) }
  spots = pieces.flat_map(piece => given.land.hexes.map(hex => Spot { piece, hex }))
  prove every spot: Spot {
    if spot.is_in(given) { pieces.has(spot.piece) }
  }

  prove every spot: Spot { spots.has(spot) == spot.is_in(given) }
  spots.filter_map(spot => match @marks.get(spot) {
    some(:here) => some(Fact { spot, is_there: true })
    some(:not_here) => some(Fact { spot, is_there: false })
    some(:maybe) | none => none
  })
}

// What each cable would read on that day, if the marks were right.
pub fn Sheet.totals(self, given: Puzzle, day: Int) -> List<Int> {
  require 0 <= day < given.days.size

  // A moor never counts as solved while a meter is short or over.
  claim if @solves(given) returns true {
    every cable in 0..given.land.cables.size { result[cable] == given.days[day].readings[cable] }
  }

  (turbines, perch) = (@turbines(given), @perch(given, day))
  given.land.cables.map(cable => power.total(turbines, perch, given.days[day].wind, cable.hexes))
}

// Returns none until there's a perch for every day.
pub fn Sheet.answer(self, given: Puzzle) -> Answer? {
  claim (result is none) == any day in 0..given.days.size { @perch(given, day) is none }
  claim if result is some(answer) {
    answer.turbines == @turbines(given)
      and answer.perches.size == given.days.size
      and every day, hex in answer.perches { @perch(given, day) == hex }
  }

  var perches = List<Hex>()
  for day in 0..given.days.size { perches.push(try @perch(given, day)) }
  Answer { turbines: @turbines(given), perches }
}

pub fn Sheet.solves(self, given: Puzzle) -> Bool {
  claim every answer: Answer {
    if given.has_only_solution(answer) { result == @shows(given, answer) }
  }

  @answer(given) is some(answer) and given.is_solved_by(answer)
}

// Sheets that differ only in their pencil notes give the same totals, and are solved or not alike.
pub proof fn pencil_notes_count_for_nothing(a: Sheet, b: Sheet, given: Puzzle, day: Int) {
  require every spot: Spot { a.says(spot) == b.says(spot) }
  require 0 <= day < given.days.size

  claim a.turbines(given) == b.turbines(given) and a.perch(given, day) == b.perch(given, day)
  claim a.totals(given, day) == b.totals(given, day)
  claim a.solves(given) == b.solves(given)

  // These make the search short.
  prove a.turbines(given) == b.turbines(given)
  prove every any_day: Int { a.perch(given, any_day) == b.perch(given, any_day) }
}
