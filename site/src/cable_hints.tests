import ./helpers { cable_called, farm_at, muddled, partly_marked }
import ./knowledge { Fact, Spot }
import ./plain_ways { Filling, open_perches, plain_ways }

fn order_from(shown: Int) -> Text {
  choices = choices_of_days(farm_at("summit-7").given, shown)
  choices.map(days => days.map(day => ["Mo", "Tu", "We", "Th"][day]).join("")).join(" ")
}

test order_from {
  0 => "Mo Tu We Th MoTu MoWe MoTh TuWe TuTh WeTh"
  1 => "Tu Mo We Th MoTu TuWe TuTh MoWe MoTh WeTh"
  2 => "We Mo Tu Th MoWe TuWe WeTh MoTu MoTh TuTh"
  3 => "Th Mo Tu We MoTh TuTh WeTh MoTu MoWe TuWe"
}

// A slow model follows, from the rules for "Hint on this cable" in README.md. These are the days in
// the order that those give.
fn plain_order(day_count: Int, shown: Int) -> List<List<Int>> {
  singles: List<List<Int>> = [[0], [1], [2], [3]]
  pairs: List<List<Int>> = [[0, 1], [0, 2], [0, 3], [1, 2], [1, 3], [2, 3]]
  [singles, pairs]
    .flat_map(all => all.filter(days => days.has(shown)) + all.filter(days => not days.has(shown)))
    .filter(days => days.all(day => day < day_count))
}

// All that could be said of the turbines and these days' perches, and that the marks don't say.
fn unmarked_facts(given: Puzzle, marked: Sheet, days: [Int]) -> List<Fact> {
  spots = given.land.hexes.map(hex => Spot { piece: :turbine, hex }) + days.flat_map(day => {
    open_perches(given, marked, day).map(hex => Spot { piece: :wyvern(day), hex })
  })

  spots
    .filter(spot => marked.mark(spot.piece, spot.hex) is none | some(:maybe))
    .flat_map(spot => [Fact { spot, is_there: true }, Fact { spot, is_there: false }])
}

// Whether a day that's filled in like this leaves no doubt of the fact.
fn bears_out(filling: Filling, day: Int, fact: Fact) -> Bool {
  hex = fact.spot.hex
  if fact.spot.piece == :wyvern(day) { return (filling.perch == hex) == fact.is_there }
  if fact.is_there {
    fact.spot.piece == :turbine and filling.turbines.has(hex)
  } else {
    filling.empty.has(hex)
  }
}

fn settled_by_the_ways(given: Puzzle, marked: Sheet, cable: Int, days: [Int]) -> List<Fact> {
  model = plain_ways(given, marked, cable, days)
  unmarked_facts(given, marked, days).filter(fact => {
    model.all(way => any at, day in days {
      way.fillings[at].all(filling => bears_out(filling, day, fact))
    })
  })
}

fn with_facts(take marked: Sheet, facts: [Fact]) -> Sheet {
  for fact in facts {
    marked.write(fact.spot, if fact.is_there { :here } else { :not_here })
  }

  marked
}

// Whether one layout could be behind all of these days, with the fact false.
fn can_deny(given: Puzzle, marked: Sheet, days: [Int], fillings: [Filling], fact: Fact) -> Bool {
  if any at, day in days { bears_out(fillings[at], day, fact) } { return false }
  var empty = fillings.flat_map(filling => filling.empty)
  if fact.is_there and fact.spot.piece == :turbine { empty.push(fact.spot.hex) }
  fillings.all(filling => not filling.turbines.any(hex => empty.has(hex)))
    and every day in 0..given.days.size {
      open_perches(given, marked, day).any(hex => not empty.has(hex))
    }
}

fn settles_anything(given: Puzzle, marked: Sheet, cable: Int, days: [Int]) -> Bool {
  model = plain_ways(given, marked, cable, days)
  unmarked_facts(given, marked, days).any(fact => not model.any(way => {
    way.fillings[0].any(first => match way.fillings.get(1) {
      some(seconds) => seconds.any(second => can_deny(given, marked, days, [first, second], fact))
      none => can_deny(given, marked, days, [first], fact)
    })
  }))
}

// Returns the reply that's given from Monday.
fn expect_as_the_model(farm: Farm, marked: Sheet, cable: Int) -> Reply {
  given = farm.given
  choices = plain_order(given.days.size, 0)
  settled = Map.of(choices, days => (days, settled_by_the_ways(given, marked, cable, days)))
  has_hint = settled.any((_, facts) => not facts.is_empty())
  subtle = choices.filter(days => not has_hint and settles_anything(given, marked, cable, days))
  for shown in 0..given.days.size {
    (reply, order) = (find(farm, marked, cable, shown), plain_order(given.days.size, shown))
    if order.first_where(days => not settled[days].is_empty()) is some(days) {
      :hint(:step(step)) = reply else panic("cable {cable} has a hint to give")
      expect step.reason == :readings(cable, days)
      expect with_facts(marked, step.facts) == with_facts(marked, settled[days])
    } else if order.first_where(days => subtle.has(days)) is some(days) {
      expect reply == :too_subtle(days)
    } else {
      expect reply == :nothing_more
    }
  }

  find(farm, marked, cable, 0)
}

test "a cable's hint takes the days that a plain model does, and concludes all that they settle" {
  set_time_limit(5m)
  farm = farm_at(each("croft-1", "croft-6", "glen-1", "glen-5", "fell-1", "summit-7"))
  for seed, share in [0.2, 0.4, 0.6, 0.9] {
    marked = partly_marked(farm, share, seed)
    for cable in 0..farm.given.land.cables.size { _ = expect_as_the_model(farm, marked, cable) }
  }
}

// A wyvern with few places left needs a turbine on one of them, which can clash with another day.
test "the replies match the model when the marks are mostly about where the wyvern wasn't" {
  set_time_limit(5m)
  farm = farm_at(each("croft-2", "glen-1", "glen-9"))
  for seed in 0..6 {
    facts = partly_marked(farm, 0.85, seed).facts(farm.given)
    marked =
      with_facts(Sheet(), facts.filter(fact => fact.spot.piece != :turbine and not fact.is_there))
    for cable in 0..farm.given.land.cables.size { _ = expect_as_the_model(farm, marked, cable) }
  }
}

// On Fell 1, cable A has two ways, and one of them says that the days disagree.
test "a cable isn't said to have nothing more while its days settle something together" {
  set_time_limit(5m)
  (slug, hints_taken, name) = each(("croft-1", 0, "3"), ("fell-1", 10, "A"), ("summit-4", 10, "6"))
  farm = farm_at(slug)
  var marked = Sheet()
  for _ in 0..hints_taken {
    (hints.find(farm, marked) else panic("the hints ran out")).apply(edit marked)
  }

  expect expect_as_the_model(farm, marked, cable_called(farm.given, name)) == :too_subtle([0, 1])
}

test "any cable points out the wrong mark that Hint would, and builds nothing on it" {
  farm = farm_at(each("croft-1", "summit-7"))
  var wrong_sheets = 0
  for seed in 0..12 {
    marked = muddled(farm, Sheet(), 3, seed)
    some(:mistake(fact)) = hints.find(farm, marked) else continue
    wrong_sheets += 1
    for cable in 0..farm.given.land.cables.size {
      expect find(farm, marked, cable, 1) == :hint(:mistake(fact))
    }
  }

  expect wrong_sheets >= 4
}
