// What some readings settle when their days share all of their turbines. Deduction and the ways go
// less far, since there the days share only the turbines on the cable.
part of knowledge

// Whether the clues settle any spot that's still open.
pub fn Knowledge.is_narrowed_by(self, clues: [Clue]) -> Bool {
  // A hex that bears on both days is decided early, since that's where they can clash.
  nearby = clues.flat_map(clue => clue.nearby())
  hexes = nearby.sorted_by(hex => -nearby.count(other => other == hex))
  for spot in @open_spots() {
    for is_there in [true, false] {
      if not @supposing(Fact { spot, is_there }).can_give_all(clues, hexes) { return true }
    }
  }

  false
}

// Whether one answer gives all of the readings. It decides the hexes that bear on them, in order.
fn Knowledge.can_give_all(self, clues: [Clue], hexes: [Hex]) -> Bool {
  if not @can_meet(clues) { return false }
  if @perches.any(perch => not perch.hexes.any(hex => @possible[hex])) { return false }
  hex = @undecided(hexes).first() else return true
  spot = Spot { piece: :turbine, hex }
  @supposing(Fact { spot, is_there: false }).can_give_all(clues, hexes)
    or @supposing(Fact { spot, is_there: true }).can_give_all(clues, hexes)
}

fn Knowledge.open_spots(self) -> List<Spot> {
  var spots = List<Spot>()
  for hex in 0..moor.hex_count {
    if not @possible[hex] { continue }
    if not @sure[hex] { spots.push(Spot { piece: :turbine, hex }) }
    for day, perch in @perches {
      if not perch.is_found and perch.hexes.has(hex) {
        spots.push(Spot { piece: :wyvern(day), hex })
      }
    }
  }

  spots
}
