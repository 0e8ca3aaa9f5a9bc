import ./helpers { cable_called, farm_at, hexes_at, muddled, names_of, partly_marked }
import ./plain_ways { plain_ways }

fn ways_on(slug: Str, cable: Str, days: [Int], marked: Sheet = Sheet()) -> List<Way> {
  given = farm_at(slug).given
  find(given, marked, cable_called(given, cable), days)
}

fn listed(found: [Way]) -> Text { found.map(way => names_of(way.hexes)).join(", ") }

test "a reading's ways come with the fewest turbines first, and then by their names" {
  expect listed(ways_on("croft-1", "C", [1]))
    == "C1 C2 C3, C2 C3 C4, C3 C4 C5, C1 C2 C3 C4, C1 C2 C3 C5, C1 C3 C4 C5, C2 C3 C4 C5"
  expect listed(ways_on("croft-1", "A", [0, 1])) == ", A1, A2, A3"
  expect ways_on("summit-14", "4", [3]).size == 64
}

test "a cable that's marked in full has no way if its reading is out of reach" {
  var marked = Sheet()
  marked.fill_blanks(:turbine, hexes_at("C1 C2 C3 C4 C5"), :here)
  expect listed(ways_on("croft-1", "C", [0], marked: marked)) == "C1 C2 C3 C4 C5"
  expect ways_on("croft-1", "C", [1], marked: marked).is_empty()
}

test "a day that the marks leave no perch on has no ways, and the other days keep theirs" {
  var marked = Sheet()
  marked.fill_blanks(:wyvern(0), farm_at("croft-1").given.land.hexes, :not_here)
  expect ways_on("croft-1", "C", [0], marked: marked).is_empty()
  expect ways_on("croft-1", "C", [1], marked: marked).size == 7
}

fn expect_as_the_model(given: Puzzle, marked: Sheet, cable: Int, days: [Int]) {
  (found, model) = (find(given, marked, cable, days), plain_ways(given, marked, cable, days))
  expect found.map(way => way.hexes) == model.map(way => way.hexes)

  if days is [day] {
    made = Set.of(model.flat_map(way => way.fillings[0].map(it => it.sum)))
    expect sums_made(given, marked, cable, day) == made.keys().sorted().reversed()
  }

  open = given.land.hexes.filter(hex => {
    marked.mark(:turbine, hex) is none | some(:maybe)
      and not given.land.cables[cable].hexes.has(hex)
  })

  for at, way in found {
    expect way.fits.map(fit => fit.clue.day) == days
    for nth, fit in way.fits {
      fillings = model[at].fillings[nth]
      expect fit.perches == given.land.hexes.filter(hex => fillings.any(it => it.perch == hex))
      expect fit.built == open.filter(hex => fillings.all(it => it.turbines.has(hex)))
      expect fit.empty == open.filter(hex => fillings.all(it => it.empty.has(hex)))
    }
  }
}

test "the ways, their sums and all that they force match a plain model, with right or wrong marks" {
  set_time_limit(5m)
  farm = farm_at(each("croft-1", "croft-6", "glen-5", "glen-15", "fell-1", "summit-7"))
  given = farm.given
  for seed, share in [0.2, 0.4, 0.6, 0.9] {
    for slips in [0, 4, 16] {
      marked = muddled(farm, partly_marked(farm, share, seed), slips, seed)
      for cable in 0..given.land.cables.size {
        for days in deduction.single_days(given) + [[1, 0]] {
          expect_as_the_model(given, marked, cable, days)
        }
      }
    }
  }
}

test "while the marks are right, the real way is listed" {
  set_time_limit(2m)
  farm = farm_at(each("croft-2", "glen-5", "fell-1", "summit-14"))
  marked = partly_marked(farm, each(0.0, 0.5), 1)
  for at, cable in farm.given.land.cables {
    real = cable.hexes.filter(hex => farm.answer.turbines[hex])
    for days in deduction.pairs_of_days(farm.given) {
      expect find(farm.given, marked, at, days).any(way => way.hexes == real)
    }
  }
}
