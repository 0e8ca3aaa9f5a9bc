import ./helpers { farm_at, muddled }

test "hints lead to the solution from any muddle of marks" {
  set_time_limit(120s)
  farm = farm_at(each("croft-2", "glen-5", "fell-1", "summit-1"))
  for seed in 0..8 {
    var marked = muddled(farm, Sheet(), seed * 6, seed)
    for _ in 0..150 {
      hint = find(farm, marked) else break
      hint.apply(edit marked)
    }

    expect marked.answer(farm.given) == farm.answer and find(farm, marked) is none
  }
}
