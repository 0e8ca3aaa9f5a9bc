// Reads a hint as a player would, from its words alone, and holds each sentence to the answer.
// It shares no wording with the page, and a sentence that it doesn't know fails the test.
import ./explain { Explanation }
import ./helpers { cable_called, hex_at, plain_output, plain_total }
import ./knowledge { Piece, Spot }
import ./moor { hex_name }
import ./plain_ways { plain_ways }
import ./setter { Farm }
import ./sheet { Mark, Sheet }
import ./working_reader { check_working }

const weekdays: List<Text> = ["Monday", "Tuesday", "Wednesday", "Thursday"]

// What some marks tell a player, by the hexes' names. Each day has a list of the perches left.
pub data Beliefs { built: List<Text>, empty: List<Text>, perches: List<List<Text>> }

pub fn beliefs(farm: Farm, marked: Sheet) -> Beliefs {
  hexes = farm.given.land.hexes
  perches = List.filled_by(farm.given.days.size, day => {
    placed = hexes.filter(hex => marked.mark(:wyvern(day), hex) == Mark.here)
    left = hexes.filter(hex => {
      marked.mark(:turbine, hex) != Mark.not_here
        and marked.mark(:wyvern(day), hex) != Mark.not_here
    })

    (if placed.is_empty() { left } else { placed }).map(hex_name)
  })

  Beliefs {
    built: hexes.filter(hex => marked.mark(:turbine, hex) == Mark.here).map(hex_name),
    empty: hexes.filter(hex => marked.mark(:turbine, hex) == Mark.not_here).map(hex_name),
    perches,
  }
}

pub fn day_called(name: Str) -> Int { weekdays.find(name) else panic("{name} isn't a day") }

pub fn cut_at(text: Str, words: Str) -> (Text, Text) {
  (before, some(after)) = text.cut_text(words) else panic("“{text}” lacks “{words}”")
  (before, after)
}

// The items of "A1, A2 or A3", which have to be joined by this conjunction.
fn items(text: Str, conjunction: Str) -> List<Text> {
  (before, last) = text.cut_text(" {conjunction} ")
  var found: List<Text> = before.split_text(", ").list().map(item => Text(item))
  if last is some(item) { found.push(item) } else { expect found.size == 1 }
  found
}

pub fn names(text: Str, conjunction: Str) -> List<Text> {
  found = items(text, conjunction)
  expect found.all(name => name.size == 2)
  found
}

fn perch_on(farm: Farm, day: Int) -> Text { hex_name(farm.answer.perches[day]) }

fn turning_on(farm: Farm, day: Int) -> List<Text> {
  built = farm.given.land.hexes.filter(hex => farm.answer.turbines[hex])
  built.map(hex_name).filter(name => name != perch_on(farm, day))
}

// One reading that a nudge spoke of.
pub data Mention { day: Int, cable: Text, reading: Int }

// Checks "Monday cable C read 8, which is 4+4 or 3+3+2".
fn check_reading(farm: Farm, marked: Sheet, text: Str) -> Mention {
  (figures, meaning) = cut_at(text, ", ")
  [weekday, "cable", cable, "read", number] =
    figures.words().list() else panic("“{text}” is no reading")
  day = day_called(weekday)
  (turning, wind) = (turning_on(farm, day), farm.given.days[day].wind)
  reading = plain_total(turning, wind, cable)
  expect number == "{reading}"

  made = turning.filter(name => name.contains(cable)).map(name => plain_output(turning, wind, name))
  if meaning.strip_prefix("which is ") is some(sums) {
    real_sum = made.sorted().reversed().map(term => "{term}").join("+")
    expect items(sums, "or").has(if made.size == 1 { "a single turbine" } else { real_sum })

    model = plain_ways(farm.given, marked, cable_called(farm.given, cable), [day])
    possible = Set.of(model.flat_map(way => way.fillings[0].map(it => it.sum))).keys()
    expect items(sums, "or") == possible.sorted().reversed().map(sum => {
      if sum.size == 1 { "a single turbine" } else { sum.map(term => "{term}").join("+") }
    })
  } else {
    expect meaning == "so nothing on it was turning" and made.is_empty()
  }

  Mention { day, cable, reading }
}

pub fn check_nudge(farm: Farm, marked: Sheet, nudge: Str) -> List<Mention> {
  (marks, count) = (beliefs(farm, marked), farm.given.turbine_count)
  var mentions = List<Mention>()
  for sentence in (nudge.strip_suffix(".") else panic("it has no full stop")).split_text(". ") {
    if sentence.strip_prefix("On ") is some(rest) {
      mentions.push(check_reading(farm, marked, rest))
    } else if sentence == "The wind blew along it" {
      last = mentions[mentions.size - 1]
      along = if last.cable[0].is_digit() {
        "north-west south-east"
      } else {
        "north-east south-west"
      }

      expect along.words().list().has(farm.given.days[last.day].wind.label)
    } else if sentence == "The wyvern was elsewhere" {
      last = mentions[mentions.size - 1]
      expect not perch_on(farm, last.day).contains(last.cable)
    } else if sentence.strip_prefix("Your marks leave the wyvern just one place on ") is some(day) {
      expect marks.perches[day_called(day)].size == 1
    } else if sentence == "You've found all {count} turbines" {
      expect marks.built.size == count
    } else {
      expect sentence == "There are only just enough hexes left for {count} turbines"
      expect farm.given.land.hexes.size - marks.empty.size == count
    }
  }

  mentions
}

// The dip has to be a day on which fewer of the cable's turbines were turning.
fn check_dip(farm: Farm, mentions: [Mention]) {
  [first, second] = mentions else panic("a dip takes two readings")
  (low, high) = if first.reading < second.reading { (first, second) } else { (second, first) }
  expect low.reading < high.reading and perch_on(farm, low.day).contains(low.cable)
  expect not perch_on(farm, high.day).contains(high.cable)
}

// Checks a step's words, and returns what a player who acted on them would believe.
pub fn follow_words(farm: Farm, marked: Sheet, words: Explanation) -> Beliefs {
  mentions = check_nudge(farm, marked, words.nudge)
  text = words.conclusion.strip_suffix(".") else panic("it has no full stop")
  clauses = text.strip_prefix("So ") else panic("“{text}” has no opening")

  var marks = beliefs(farm, marked)
  for clause in clauses.split_text(", and ") { marks.act_on(clause) }
  expect words.named == clauses.split_text(", and ").list().flat_map(it => spots_in(farm, it))

  expect marks.built.all(name => farm.answer.turbines[hex_at(name)])
  expect marks.empty.all(name => not farm.answer.turbines[hex_at(name)])
  for day, left in marks.perches { expect left.has(perch_on(farm, day)) }
  told = Beliefs { ..marks, built: marks.built.sorted(), empty: marks.empty.sorted() }

  after_dip = words.working.strip_prefix("Shelter alone can't explain the dip. ")
  if after_dip is not none { check_dip(farm, mentions) }
  if mentions.is_empty() {
    expect words.working == ""
  } else {
    check_working(farm, marked, mentions, after_dip else words.working, told)
  }

  told
}

// The spots that a clause names, one by one or as a cable.
fn spots_in(farm: Farm, clause: Str) -> List<Spot> {
  words = clause.replace(",", "").words().list().map(word => Text(word))
  piece = if words[0] == "on" { Piece.wyvern(day_called(words[1])) } else { Piece.turbine }
  cable = clause.cut_text("on cable ").1
  farm.given.land.hexes
    .filter(
      hex => words.has(hex_name(hex)) or (cable is some(name) and hex_name(hex).contains(name))
    )
    .map(hex => Spot { piece, hex })
}

fn Beliefs.act_on(edit self, clause: Str) {
  if clause.strip_prefix("there's a turbine on ") is some(name) {
    expect name.size == 2
    @built.push(name)
  } else if clause.strip_prefix("there are turbines on ") is some(list) {
    expect list.size > 2
    @built.extend(names(list, "and"))
  } else if clause.strip_prefix("there's no turbine on ") is some(list) {
    bare = names(list, "or")
    @empty.extend(bare)
    for edit left in @perches { left.retain(name => not bare.has(name)) }
  } else {
    (weekday, place) = cut_at(cut_at(clause, "on ").1, " the wyvern ")
    edit left = @perches[day_called(weekday)]
    if place.strip_prefix("was somewhere on cable ") is some(cable) {
      left.retain(name => name.contains(cable))
    } else if place.strip_prefix("can only have been on ") is some(only) {
      left.retain(name => name == only)
    } else if place.strip_prefix("wasn't on ") is some(list) {
      left.retain(name => not names(list, "or").has(name))
    } else {
      left = names(place.strip_prefix("was on ") else panic("“{clause}” is no clause"), "or")
      if left.size == 1 and not @built.has(left[0]) { @built.push(left[0]) }
    }
  }
}
