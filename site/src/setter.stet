// Makes puzzles. The same seed always gives the same one.
import random { Rng }
import ./deduction
import ./moor { Moor, Wind }
import ./power
import ./puzzle { Answer, Puzzle }
import ./rivals

// A puzzle that has been set, with its answer.
pub type Farm { pub readonly given: Puzzle, pub readonly answer: Answer }
  claim @given.has_only_solution(@answer)
  claim deduction.never_sticks(@given, @answer)

// Whether deduction finishes on all of the days, and gets stuck on any shorter run from the first.
pub spec fn needs_every_day(given: Puzzle) -> Bool {
  deduction.solve(given) is not none
    and every count in 1..given.days.size { deduction.solve(given.first_days(count)) is none }
}

pub spec fn has_a_new_wind_each_day(given: Puzzle) -> Bool {
  every later in 0..given.days.size {
    every earlier in 0..later { given.days[earlier].wind != given.days[later].wind }
  }
}

// Tries one layout after another, until it finds one that takes just this many days to deduce.
pub fn set_farm(land: Moor, turbine_count: Size, day_count: Size, seed: Int) -> Farm {
  claim result.given.land == land and result.given.turbine_count == turbine_count
  claim result.given.days.size == day_count
  claim needs_every_day(result.given) and has_a_new_wind_each_day(result.given)

  var rng = random.new(seed)
  loop {
    farm = survey(land, turbine_count, day_count, edit rng) else continue
    if farm.given.days.size == day_count { return farm }
  }
}

// Scatters the turbines, and then adds days until deduction can finish. Each has a new wind.
fn survey(land: Moor, turbine_count: Size, most_days: Size, edit rng: Rng) -> Farm? {
  claim if result is some(farm) {
    farm.given.land == land and farm.given.turbine_count == turbine_count
  }

  claim if result is some(farm) {
    needs_every_day(farm.given) and has_a_new_wind_each_day(farm.given)
  }

  hexes = rng.sample(land.hexes, turbine_count)
  turbines = power.layout_of(hexes)
  var given = Puzzle { land, turbine_count }
  var standing = rivals.rivals_of(land, turbines)
  var winds = rng.sample(Wind.all, Wind.all.size)
  for perch in rng.sample(hexes, most_days) {
    day = try rivals.most_telling_day(standing, land, turbines, perch, winds)
    standing = rivals.survivors(standing, land, day)
    winds.retain(wind => wind != day.wind)
    given.days.push(day)
    if deduction.solve(given) is some(answer) { return Farm { given, answer } }
  }

  none
}
