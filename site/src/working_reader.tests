// Reads a hint's working as a player would. Each clause has to hold in every way that the plain
// model finds, and together with the marks they have to lead to just the hint's conclusion.
import ./firm_marks
import ./helpers { cable_called, hex_at }
import ./hint_reader { Beliefs, Mention, beliefs, cut_at, day_called }
import ./moor { Hex, hex_name }
import ./plain_ways { Filling, plain_ways, shelters_of }
import ./puzzle { Puzzle }
import ./setter { Farm }
import ./sheet { Sheet }
import ./way_reader { hexes_in, turbines_in }
import ./way_words
import ./ways

// What some words say of one day. The wyvern is on one of `perches`, and no turbine in `quiet`
// turns.
data Statement {
  day: Int,
  perches: List<Hex>,
  built: List<Hex> = [],
  empty: List<Hex> = [],
  quiet: List<Hex> = [],
  // If there are any, one of these turbines has to be turning.
  sheltered: List<Hex> = [],
}

fn Statement.holds_in(self, filling: Filling) -> Bool {
  @perches.has(filling.perch)
    and @built.all(hex => filling.turbines.has(hex))
    and @empty.all(hex => filling.empty.has(hex))
    and @quiet.all(hex => filling.empty.has(hex) or filling.perch == hex)
    and (@sheltered.is_empty()
      or @sheltered.any(hex => filling.turbines.has(hex) and filling.perch != hex))
}

fn shelter_all(given: Puzzle, day: Int, upwind: [Hex], turbines: [Hex]) -> Bool {
  upwind.all(hex => turbines.any(turbine => shelters_of(given, day, turbine).has(hex)))
}

fn read_statement(given: Puzzle, cable: [Hex], day: Int, text: Str) -> Statement {
  everywhere = given.land.hexes
  anything = Statement { day, perches: everywhere }
  if text == "the wyvern is on the cable" { return Statement { day, perches: cable } }
  if text == "the wyvern is off the cable" { return anything.barring(cable) }
  if text.strip_prefix("the wyvern isn't on ") is some(list) {
    return anything.barring(hexes_in(list, "or"))
  }

  if text.strip_prefix("the wyvern is on ") is some(rest) {
    (list, cause) = rest.cut_text(", as ")
    perches = hexes_in(list, "or")
    built = if perches.size == 1 { perches } else { [] }
    (spared, shelter) = cut_at(cause else return Statement { day, perches, built }, " can't have ")
    expect shelter == if perches.size == 1 { "its shelter" } else { "all of that shelter" }
    expect shelter_all(given, day, perches, hexes_in(spared, "or"))
    return Statement { day, perches, built, sheltered: hexes_in(spared, "or") }
  }

  if text.cut_text(" needs shelter from ") is (name, some(source)) {
    built = turbines_in(source, "turbine") else panic("“{source}” is no shelter")
    expect shelter_all(given, day, built, [hex_at(name)])
    return Statement { ..anything.barring(built), built, sheltered: [hex_at(name)] }
  }

  if text.cut_text(" can't have shelter from ") is (name, some(source)) {
    list = source.strip_suffix(", where the wyvern can't be")
    quiet = hexes_in(list else source, "or")
    expect shelter_all(given, day, quiet, [hex_at(name)])
    said = Statement { ..anything, quiet, sheltered: [hex_at(name)] }
    return if list is none { said } else { said.barring(quiet) }
  }

  for verb in [
    "is turning", "are turning", "has a turbine", "have turbines", "is empty", "are empty",
  ] {
    hexes = hexes_in(text.strip_suffix(" {verb}") else continue, "and")
    expect (hexes.size == 1) == (verb.starts_with("is") or verb.starts_with("has"))
    if verb.ends_with("empty") { return Statement { ..anything, empty: hexes } }
    said = Statement { ..anything, built: hexes }
    return if verb.ends_with("turning") { said.barring(hexes) } else { said }
  }

  panic("“{text}” is no clause")
}

fn Statement.barring(self, hexes: [Hex]) -> Statement {
  Statement { ..self, perches: @perches.filter(hex => not hexes.has(hex)) }
}

// Each of the clause's lists has to have a statement that holds.
fn read_clause(given: Puzzle, cable: [Hex], days: [Int], clause: Str) -> List<List<Statement>> {
  if clause.strip_suffix(" on both days") is some(rest) {
    expect days.size == 2
    return days.map(day => [read_statement(given, cable, day, rest)])
  }

  if clause.strip_prefix("on ") is some(dated) {
    (weekday, rest) = cut_at(dated, " ")
    expect days.size == 2 and days.has(day_called(weekday))
    return read_clause(given, cable, [day_called(weekday)], rest)
  }

  options = (clause.strip_prefix("either ") else clause).split_text(", or ").list()
  expect clause.starts_with("either ") == (options.size > 1)
  [
    options.map(option => match option.strip_prefix("on ") {
      some(dated) =>
        read_statement(given, cable, day_called(cut_at(dated, " ").0), cut_at(dated, " ").1)
      none => {
        // With two days, only what's true on any day can go without a date.
        expect days.size == 1 or not (option.contains("wyvern") or option.contains("shelter"))
        expect days.size == 1 or not option.contains("turning")
        read_statement(given, cable, days[0], option)
      }
    }),
  ]
}

const counts: List<Text> = [
  "the only way", "both ways", "all three ways", "all four ways", "all five ways", "all six ways",
  "all seven ways", "all eight ways", "all nine ways", "all ten ways",
]

fn clauses_of(working: Str, way_count: Int) -> List<Text> {
  all = counts.get(way_count - 1) else "all {way_count} ways"
  var text = Text(working.strip_suffix(".") else panic("it has no full stop"))
  if text.strip_prefix("In {all}, ") is some(rest) {
    text = Text(rest)
  } else {
    (first, rest) = cut_at(text, " in {all}")
    text = first + rest.replace(if way_count == 1 { ". In it, " } else { ". In each, " }, "; ")
  }

  text.replace("; and ", "; ").split_text("; ").list().map(clause => Text(clause))
}

fn Beliefs.given(self, said: Statement) -> Beliefs {
  var now = copy self
  now.perches[said.day].retain(name => said.perches.has(hex_at(name)))
  unperched = said.quiet.filter(hex => not now.perches[said.day].has(hex_name(hex)))
  now.built.extend(said.built.map(hex_name))
  now.empty.extend((said.empty + unperched).map(hex_name))
  for edit left in now.perches { left.retain(name => not now.empty.has(name)) }
  now
}

// What's so whichever of the two is.
fn Beliefs.or_else(self, other: Beliefs) -> Beliefs {
  Beliefs {
    built: @built.filter(name => other.built.has(name)),
    empty: @empty.filter(name => other.empty.has(name)),
    perches: List.filled_by(@perches.size, day => @perches[day] + other.perches[day]),
  }
}

// A day's last perch has a turbine under it.
fn Beliefs.tidied(self) -> Beliefs {
  perches = @perches.map(left => Set.of(left).keys().sorted())
  built = @built + perches.filter(left => left.size == 1).flatten()
  Beliefs { built: Set.of(built).keys().sorted(), empty: Set.of(@empty).keys().sorted(), perches }
}

pub fn check_working(farm: Farm, marked: Sheet, mentions: [Mention], working: Str, told: Beliefs) {
  given = farm.given
  (cable, days) = (cable_called(given, mentions[0].cable), mentions.map(it => it.day))
  model = plain_ways(given, marked, cable, days)

  // These are the ways that the hint lists.
  (found, known) = (ways.find(given, marked, cable, days), firm_marks.known_from(given, marked))
  expect found.map(way => way.hexes) == model.map(way => way.hexes)
  for at, way in found {
    way_reader.check_lines(given, marked, cable, days, model[at], way_words.lines(known, way))
  }

  var reasoned = beliefs(farm, marked)
  for clause in clauses_of(working, model.size) {
    for options in read_clause(given, given.land.cables[cable].hexes, days, clause) {
      is_true = every way in model {
        any at, day in days {
          way.fillings[at].all(filling => options.any(it => it.day == day and it.holds_in(filling)))
        }
      }

      if not is_true { panic("“{clause}” is false in “{working}”") }
      var either = reasoned.given(options[0])
      for other in options[1..] { either = either.or_else(reasoned.given(other)) }
      reasoned = either
    }
  }

  expect (working, reasoned.tidied()) == (working, told.tidied())
}
