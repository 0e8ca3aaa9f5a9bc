import random
import ./helpers { answer_at, hexes_at, sample_puzzle }
import ./moor { Moor, Wind }
import ./power

test "the sample is solved by its two days, and not by one" {
  var sample = sample_puzzle()
  expect solve(sample) == answer_at("B2 C3 C4 E3", "E3 B2")
  sample.days.truncate(1)
  expect solve(sample) is none
}

test "readings that nothing could give have no solution" {
  var sample = sample_puzzle()
  sample.days[0].readings[0] = 1
  expect solve(sample) is none
}

test "once every turbine is found, the other hexes are empty" {
  var known = Knowledge(sample_puzzle())
  known.learn_all(turbine_facts(hexes_at("B2 C3 C4 E3"), true))
  step = next_step(sample_puzzle(), known) else panic("there's no step")
  expect step.reason == :all_turbines_found
  expect step.facts.size == 15 and step.facts.all(fact => not fact.is_there)
}

fn combinations(hexes: [Hex], count: Int) -> List<List<Hex>> {
  if count == 0 { return [[]] }
  if hexes.size < count { return [] }
  combinations(hexes[1..], count - 1).map(rest => rest + [hexes[0]])
    + combinations(hexes[1..], count)
}

// A slow search for the solutions of a two-day puzzle, which shares nothing with deduction.
fn every_solution(given: Puzzle) -> List<Answer> {
  var solutions = List<Answer>()
  for hexes in combinations(given.land.hexes, given.turbine_count) {
    turbines = power.layout_of(hexes)
    for first in hexes {
      if not given.days[0].is_explained_by(given.land, turbines, first) { continue }
      for second in hexes {
        answer = Answer { turbines, perches: [first, second] }
        if given.is_solved_by(answer) { solutions.push(answer) }
      }
    }
  }

  solutions
}

test "whatever deduction solves, trying every layout finds just that answer" {
  var solved = 0
  for seed in 0..20 {
    var rng = random.new(seed), given = Puzzle { land: Moor(2), turbine_count: 4 }
    hexes = rng.sample(given.land.hexes, 4)
    for wind in rng.sample(Wind.all, 2) {
      given.days.push(puzzle.observe(given.land, power.layout_of(hexes), hexes[rng.below(4)], wind))
    }

    found = solve(given) else continue
    expect every_solution(given) == [found]
    solved += 1
  }

  expect solved >= 8
}
