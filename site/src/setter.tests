import ./book { Level }
import ./helpers { plain_total }

test "the setter stops adding days as soon as deduction can finish" (seed: Int) {
  set_time_limit(120s)
  farm = set_farm(Moor(2), 6, 3, seed)
  expect farm.given.days.size == 3
  expect farm.answer.turbines.count(is_built => is_built) == 6
  expect_no_day_to_spare(farm)
}

fn expect_no_day_to_spare(farm: Farm) {
  var given = copy farm.given
  expect Set.of(given.days.map(day => day.wind)).size == given.days.size
  expect deduction.solve(given) == farm.answer

  while given.days.pop() is not none { expect deduction.solve(given) is none }
}

test "no unused wind would have told more rivals apart" {
  expect_the_most_telling_winds(set_farm(Moor(3), 11, 3, each(0..5)))
}

fn expect_the_most_telling_winds(farm: Farm) {
  (land, turbines) = (farm.given.land, farm.answer.turbines)
  var standing = rivals.rivals_of(land, turbines)
  for at, day in farm.given.days {
    left = rivals.survivors(standing, land, day)
    for wind in Wind.all {
      if farm.given.days[..at].any(earlier => earlier.wind == wind) { continue }
      other_day = puzzle.observe(land, turbines, farm.answer.perches[at], wind)
      expect left.size <= rivals.survivors(standing, land, other_day).size
    }

    standing = left
  }
}

// With no rival left to tell apart, every later wind ties.
fn expect_no_rival_after_tuesday(farm: Farm) {
  var standing = rivals.rivals_of(farm.given.land, farm.answer.turbines)
  for day in farm.given.days[..2] { standing = rivals.survivors(standing, farm.given.land, day) }
  expect standing.is_empty()
}

fn expect_true_readings(farm: Farm) {
  built = farm.given.land.hexes.filter(hex => farm.answer.turbines[hex])
  for at, day in farm.given.days {
    turning = built.filter(hex => hex != farm.answer.perches[at]).map(hex => moor.hex_name(hex))
    expect turning.size == farm.given.turbine_count - 1
    expect day.readings
      == farm.given.land.cables.map(cable => plain_total(turning, day.wind, cable.name))
  }
}

test "every published moor has true readings, telling winds and no day to spare" {
  set_time_limit(5m)
  for id in Level.all[each(0..Level.all.size)].puzzles() {
    farm = id.farm()
    expect_true_readings(farm)
    expect_the_most_telling_winds(farm)
    expect_no_rival_after_tuesday(farm)
    expect_no_day_to_spare(farm)
    expect Set.of(farm.answer.perches).size == id.level.day_count
  }
}

// This is what keeps a moor quick to open. If the setter changes, it gives the book's new numbers.
test "the book skips just the layouts that the setter would throw away" {
  set_time_limit(5m)
  level = Level.all[each(0..Level.all.size)]
  land = Moor(level.radius)
  for id in level.puzzles() {
    var rng = random.new(id.seed()), rejected = 0
    loop {
      draft = draw(land, level.turbine_count, level.day_count, edit rng)
      if survey(land, level.turbine_count, draft) is some(farm)
          and farm.given.days.size == level.day_count {
        expect id.reject_count() == rejected
        expect id.farm() == farm
        break
      }

      rejected += 1
    }
  }
}
