// A rival is a wrong layout that's easily mistaken for the real one. The setter uses them to choose
// each day's wind.
import ./moor { Hex, Moor, Wind, letter_of, number_of }
import ./power { Layout }
import ./puzzle { Day }

// The layouts in which one turbine has slid along a cable, or two have traded cables. A trade
// leaves every cable with as many turbines as it had, so it takes the wind or the wyvern to spot
// it.
pub fn rivals_of(land: Moor, turbines: Layout) -> List<Layout> {
  built = land.hexes.filter(hex => turbines[hex])
  free = land.hexes.filter(hex => not turbines[hex])
  var rivals = List<Layout>()
  for at, hex in built {
    for to in free {
      if share_a_cable(hex, to) { rivals.push(moved(turbines, hex, to)) }
    }

    for other in built[..at] {
      (to, other_to) = (corner(hex, other), corner(other, hex))
      if free.has(to) and free.has(other_to) {
        rivals.push(moved(moved(turbines, hex, to), other, other_to))
      }
    }
  }

  rivals
}

fn share_a_cable(a: Hex, b: Hex) -> Bool {
  letter_of(a) == letter_of(b) or number_of(a) == number_of(b)
}

// Where the lettered cable of one hex crosses the numbered cable of another.
fn corner(a: Hex, b: Hex) -> Hex {
  moor.crossing(letter_of(a), number_of(b)) else panic("all cables cross")
}

fn moved(take turbines: Layout, from: Hex, to: Hex) -> Layout {
  turbines.swap(from, to)
  turbines
}

// The rivals that would give the day's readings too, with the wyvern on some turbine of theirs.
pub fn survivors(rivals: [Layout], land: Moor, day: Day) -> List<Layout> {
  rivals.filter(rival => land.hexes.any(perch => day.is_explained_by(land, rival, perch)))
}

// The day whose wind leaves the fewest rivals standing. A tie goes to the earlier wind.
pub fn most_telling_day(
  rivals: [Layout],
  land: Moor,
  turbines: Layout,
  perch: Hex,
  winds: [Wind],
) -> Day? {
  claim (result is none) == winds.is_empty()
  claim if result is some(day) {
    winds.has(day.wind) and day == puzzle.observe(land, turbines, perch, day.wind)
  }

  claim if result is some(day) {
    every wind in winds {
      survivors(rivals, land, day).size
        <= survivors(rivals, land, puzzle.observe(land, turbines, perch, wind)).size
    }
  }

  days = winds.map(wind => puzzle.observe(land, turbines, perch, wind))
  days.min_by(day => survivors(rivals, land, day).size)
}
