import random
import ./book
import ./knowledge { Piece, Spot }
import ./sheet { Mark }

test "hints lead to the solution from any muddle of marks" {
  set_time_limit(120s)
  id = book.find(each("croft-2", "glen-5", "fell-1", "summit-1")) else panic("it's in the book")
  farm = id.farm()
  for muddle in 0..8 {
    var rng = random.new(muddle), marked = Sheet()
    for _ in 0..muddle * 6 {
      piece = if rng.chance(0.6) {
        Piece.turbine
      } else {
        Piece.wyvern(rng.below(farm.given.days.size))
      }

      marked.write(
        Spot { piece, hex: rng.sample(farm.given.land.hexes, 1)[0] },
        Mark.all[rng.below(3)],
      )
    }

    for _ in 0..150 {
      hint = find(farm, marked) else break
      hint.apply(edit marked)
    }

    expect marked.answer(farm.given) == farm.answer and find(farm, marked) is none
  }
}
