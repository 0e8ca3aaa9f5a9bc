test "the setter stops adding days as soon as deduction can finish" (seed: Int) {
  set_time_limit(120s)
  farm = set_farm(Moor(2), 6, 3, seed)
  var given = copy farm.given
  expect given.days.size == 3 and Set.of(given.days.map(day => day.wind)).size == 3
  expect farm.answer.turbines.count(is_built => is_built) == 6
  expect deduction.solve(given) == farm.answer

  while given.days.pop() is not none { expect deduction.solve(given) is none }
}

test "no unused wind would have told more rivals apart" {
  farm = set_farm(Moor(3), 11, 3, each(0..5))
  (land, turbines) = (farm.given.land, farm.answer.turbines)
  var standing = rivals.rivals_of(land, turbines)
  for at, day in farm.given.days {
    left = rivals.survivors(standing, land, day)
    for wind in Wind.all {
      if farm.given.days[..at].any(earlier => earlier.wind == wind) { continue }
      other_day = puzzle.observe(land, turbines, farm.answer.perches[at], wind)
      expect left.size <= rivals.survivors(standing, land, other_day).size
    }

    standing = left
  }
}
