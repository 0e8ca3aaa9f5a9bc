// Makes puzzles. The same seed always gives the same one.
import random { Rng }
import ./deduction
import ./moor { Hex, Moor, Wind }
import ./power
import ./puzzle { Answer, Puzzle }
import ./rivals

// A puzzle that has been set, with its answer.
pub type Farm { pub readonly given: Puzzle, pub readonly answer: Answer }
  claim @given.has_only_solution(@answer)
  claim deduction.never_sticks(@given, @answer)

// Whether deduction finishes on all of the days, and gets stuck on any shorter run from the first.
pub spec fn needs_every_day(given: Puzzle) -> Bool {
  deduction.solve(given) is not none
    and every count in 1..given.days.size { deduction.solve(given.first_days(count)) is none }
}

pub spec fn has_a_new_wind_each_day(given: Puzzle) -> Bool {
  every later in 0..given.days.size {
    every earlier in 0..later { given.days[earlier].wind != given.days[later].wind }
  }
}

// All that's left to chance in one try. The winds are in the order that breaks their ties.
data Draft { hexes: List<Hex>, winds: List<Wind>, perches: List<Hex> }

// Tries one layout after another, until it finds one that takes just this many days to deduce. It
// passes over the first `skipping` of them untried.
pub fn set_farm(
  land: Moor,
  turbine_count: Size,
  day_count: Size,
  seed: Int,
  skipping: Size = 0,
) -> Farm {
  claim result.given.land == land and result.given.turbine_count == turbine_count
  claim result.given.days.size == day_count
  claim needs_every_day(result.given) and has_a_new_wind_each_day(result.given)

  var rng = random.new(seed)
  for _ in 0..skipping { _ = draw(land, turbine_count, day_count, edit rng) }
  loop {
    draft = draw(land, turbine_count, day_count, edit rng)
    farm = survey(land, turbine_count, draft) else continue
    if farm.given.days.size == day_count { return farm }
  }
}

fn draw(land: Moor, turbine_count: Size, day_count: Size, edit rng: Rng) -> Draft {
  hexes = rng.sample(land.hexes, turbine_count)
  winds = rng.sample(Wind.all, Wind.all.size)
  perches = rng.sample(hexes, day_count)
  Draft { hexes, winds, perches }
}

// Adds days until deduction can finish, or the draft has no perch left. Each has a new wind.
fn survey(land: Moor, turbine_count: Size, draft: Draft) -> Farm? {
  claim if result is some(farm) {
    farm.given.land == land and farm.given.turbine_count == turbine_count
  }

  claim if result is some(farm) {
    needs_every_day(farm.given) and has_a_new_wind_each_day(farm.given)
  }

  turbines = power.layout_of(draft.hexes)
  var given = Puzzle { land, turbine_count }
  var standing = rivals.rivals_of(land, turbines)
  var winds = copy draft.winds
  for perch in draft.perches {
    day = try rivals.most_telling_day(standing, land, turbines, perch, winds)
    standing = rivals.survivors(standing, land, day)
    winds.retain(wind => wind != day.wind)
    given.days.push(day)
    if deduction.solve(given) is some(answer) { return Farm { given, answer } }
  }

  none
}
