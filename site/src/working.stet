// Says why a step about a cable follows, in terms of what's true in all of its ways.
import ./deduction { Step }
import ./knowledge { Knowledge }
import ./moor { Hex, hex_name }
import ./power
import ./puzzle { day_name }
import ./way_words { turbines_on }
import ./ways { Fit, Way }
import ./wording { names }

// One thing that can settle a hex off the cable. A `turbine` is on the cable, downwind of that hex.
type Ground =
  | wyvern_on_cable
  | wyvern_on(Hex)
  | needs_shelter(turbine: Hex)
  | refuses_shelter(turbine: Hex)
  | wyvern_spares(turbine: Hex, perch: Hex)

data DayGround { day: Int, ground: Ground }

// A step, with the marks that it was found for and the ways that fit its readings.
data Working { step: Step, marks: Knowledge, days: List<Int>, cable: List<Hex>, found: List<Way> }

pub fn show(step: Step, marks: Knowledge, found: [Way]) -> Text {
  fits = found[0].fits
  days = fits.map(fit => fit.clue.day)
  working = Working { step, marks, days, cable: fits[0].clue.hexes, found }
  (along, rest) = (working.about_cable(), working.about_wyvern() + working.about_upwind())

  all = all_of(found.size)
  [first, ..] = along else return "In {all}, {joined(rest)}."
  others = along[1..] + rest
  if others.is_empty() { return "{first} in {all}." }
  "{first} in {all}. In {if found.size == 1 { "it" } else { "each" }}, {joined(others)}."
}

const small_numbers: List<Text> = ["three", "four", "five", "six", "seven", "eight", "nine", "ten"]

fn all_of(count: Size) -> Text {
  match count {
    1 => "the only way"
    2 => "both ways"
    else => "all {small_numbers.get(count - 3) else "{count}"} ways"
  }
}

// Two conclusions may rest on the same thing, which is only said once.
fn joined(clauses: [Text]) -> Text {
  said = Set.of(clauses).keys()
  if said.size == 1 { return said[0] }
  "{said[..said.size - 1].join("; ")}; and {said[said.size - 1]}"
}

fn subject(hexes: [Hex], one: Str, several: Str) -> Text {
  "{names(hexes, "and")} {if hexes.size == 1 { one } else { several }}"
}

fn Working.dated(self, day: Int, clause: Str) -> Text {
  if @days.size == 1 { clause } else { "on {day_name(day)} {clause}" }
}

// Wherever the wyvern is that day in any way.
fn Working.perches(self, day: Int) -> List<Hex> {
  Set.of(@found.flat_map(way => way.on(day).perches)).keys().sorted()
}

fn Working.is_on_cable(self, day: Int) -> Bool { @found.all(way => way.on(day).is_on_cable()) }

// The turbines that the step builds on the cable, and that the wyvern is never on.
fn Working.turning(self) -> List<Hex> {
  @step.hexes(:turbine, true).filter(hex => {
    @cable.has(hex) and @days.all(day => not @perches(day).has(hex))
  })
}

fn Working.about_cable(self) -> List<Text> {
  turning = @turning()
  standing = @step.hexes(:turbine, true).filter(hex => @cable.has(hex) and not turning.has(hex))
  empty = @step.hexes(:turbine, false).filter(hex => @cable.has(hex))
  when = if @days.size == 1 { "" } else { " on both days" }

  var clauses = List<Text>()
  if not turning.is_empty() {
    clauses.push("{subject(turning, "is", "are")} turning{when}")
  }

  if not standing.is_empty() {
    clauses.push(subject(standing, "has a turbine", "have turbines"))
  }

  if not empty.is_empty() { clauses.push("{subject(empty, "is", "are")} empty") }
  clauses
}

// The hexes that the step rules the wyvern out of, apart from those that it leaves empty.
fn Working.ruled_out(self, day: Int) -> List<Hex> {
  empty = @step.hexes(:turbine, false)
  @step.hexes(:wyvern(day), false).filter(hex => not empty.has(hex))
}

fn Working.about_wyvern(self) -> List<Text> {
  turning = @turning()
  @days.filter_map(day => {
    perches = @perches(day)
    if @marks.has_last_perch_to_place(day) {
      return @dated(day, "the wyvern is on {names(perches, "or")}")
    }

    barred = @ruled_out(day).filter(hex => @cable.has(hex) and not turning.has(hex))
    is_news = @marks.possible_perches(day).any(hex => not @cable.has(hex))
    place = if @is_on_cable(day) and (is_news or not barred.is_empty()) {
      if barred.is_empty() and perches.size > 1 {
        "is on the cable"
      } else {
        "is on {names(perches, "or")}"
      }
    } else if barred.is_empty() {
      return none
    } else if perches.any(hex => @cable.has(hex)) {
      "isn't on {names(barred, "or")}"
    } else {
      "is off the cable"
    }

    @dated(day, "the wyvern {place}")
  })
}

// Hexes that are settled on the same grounds share a clause.
fn Working.about_upwind(self) -> List<Text> {
  var settled = Map<List<DayGround>, Set<Hex>>()
  for fact in @step.facts {
    hex = fact.spot.hex
    if @cable.has(hex) { continue }
    grounds = match fact.spot.piece {
      :turbine => @why_built_or_empty(hex, fact.is_there)
      :wyvern(day) if fact.is_there => @why_perched(day, hex)
      :wyvern(day) if @goes_without_saying(day, hex) => continue
      :wyvern(day) => @found.flat_map(way => why_not_perched(way, day, hex))
    }

    if grounds.is_empty() { continue }
    settled.get_or_insert(Set.of(grounds).keys(), Set()).add(hex)
  }

  settled.map((grounds, hexes) => @about_grounds(grounds, hexes.keys().sorted()))
}

// Whether another clause keeps the wyvern off this hex already.
fn Working.goes_without_saying(self, day: Int, hex: Hex) -> Bool {
  if @is_on_cable(day) or not @ruled_out(day).has(hex) { return true }
  @step.hexes(:turbine, true).has(hex)
    and @why_built_or_empty(hex, true).all(it => it.day == day and it.ground is :needs_shelter(_))
}

// It keeps to one day if that day settles the hex in every way.
fn Working.why_built_or_empty(self, hex: Hex, is_built: Bool) -> List<DayGround> {
  days = @days.sorted_by(day => not @found.all(way => way.on(day).settles(hex, is_built)))
  @found.flat_map(way => {
    day = days.first_where(day => way.on(day).settles(hex, is_built)) else panic("it's forced")
    fit = way.on(day)
    var grounds = List<Ground>()
    if not is_built { grounds.push(:refuses_shelter(downwind(way, fit, hex))) }
    if is_built and fit.perches != [hex] { grounds.push(:needs_shelter(downwind(way, fit, hex))) }
    if fit.perches.has(hex) { grounds.push(:wyvern_on(hex)) }
    grounds.map(ground => DayGround { day, ground })
  })
}

// A perch that spares no turbine its shelter is only the last one left, which needs no more words.
fn Working.why_perched(self, day: Int, hex: Hex) -> List<DayGround> {
  if not @found.all(way => has_too_much_shelter(way, way.on(day))) { return [] }
  @found.map(way => DayGround { day, ground: :wyvern_spares(downwind(way, way.on(day), hex), hex) })
}

fn why_not_perched(way: Way, day: Int, hex: Hex) -> List<DayGround> {
  fit = way.on(day)
  if fit.perches.has(hex) {
    other = way.fits.first_where(it => it.empty.has(hex)) else panic("the other day rules it out")
    return [DayGround { day: other.clue.day, ground: :refuses_shelter(downwind(way, other, hex)) }]
  }

  is_overshadowed = has_too_much_shelter(way, fit)
  fit.perches.map(perch => DayGround {
    day,
    ground: if fit.clue.hexes.has(perch) {
      :wyvern_on_cable
    } else if is_overshadowed {
      :wyvern_spares(downwind(way, fit, perch), perch)
    } else {
      :needs_shelter(downwind(way, fit, hex))
    },
  })
}

// Whether the turbines that are marked upwind would leave the cable short, if they all turned.
fn has_too_much_shelter(way: Way, fit: Fit) -> Bool {
  power.total(way.known.sure, none, fit.clue.wind, fit.clue.hexes) < fit.clue.reading
}

// The way's turbine that a turbine on this hex would shelter.
fn downwind(way: Way, fit: Fit, hex: Hex) -> Hex {
  way.hexes.first_where(turbine => moor.upwind(turbine, fit.clue.wind).has(hex))
    else panic("a hex off the cable only matters by its shelter")
}

fn Working.about_grounds(self, grounds: [DayGround], hexes: [Hex]) -> Text {
  days = @days.filter(day => grounds.any(it => it.day == day))
  if days is [day] { return @dated(day, either(@options_on(day, grounds, hexes))) }
  either(days.flat_map(day => @options_on(day, grounds, hexes).map(text => @dated(day, text))))
}

fn either(options: [Text]) -> Text {
  if options.size == 1 { options[0] } else { "either {options.join(", or ")}" }
}

// All the perches that spare a turbine go into one option.
fn Working.options_on(self, day: Int, grounds: [DayGround], hexes: [Hex]) -> List<Text> {
  var options = List<Text>(), spared = Set<Hex>(), perches = Set<Hex>()
  for it in grounds.filter(it => it.day == day) {
    match it.ground {
      :wyvern_on_cable => options.push("the wyvern is on the cable")
      :wyvern_on(perch) => options.push("the wyvern is on {hex_name(perch)}")
      :needs_shelter(turbine) =>
        options.push("{hex_name(turbine)} needs shelter from {turbines_on(hexes, "turbine")}")
      :refuses_shelter(turbine) => options.push(@about_refusal(day, turbine, hexes))
      :wyvern_spares(turbine, perch) => {
        spared.add(turbine)
        perches.add(perch)
      }
    }
  }

  if perches.size > 0 {
    options.push(about_sparing(spared.keys().sorted(), perches.keys().sorted()))
  }

  options
}

// A turbine under the wyvern would give no shelter, so that has to be ruled out too.
fn Working.about_refusal(self, day: Int, turbine: Hex, hexes: [Hex]) -> Text {
  refusal = "{hex_name(turbine)} can't have shelter from {names(hexes, "or")}"
  is_open = @marks.possible_perches(day).any(hex => hexes.has(hex)) and not @is_on_cable(day)
  if is_open { "{refusal}, where the wyvern can't be" } else { refusal }
}

fn about_sparing(turbines: [Hex], perches: [Hex]) -> Text {
  shelter = if perches.size == 1 { "its shelter" } else { "all of that shelter" }
  "the wyvern is on {names(perches, "or")}, as {names(turbines, "or")} can't have {shelter}"
}
